// A set of seconds, such as those in which a bridge stops traffic or a link is down. It's kept as
// spans in order, so that one is quick to find.

// From the second `start` until just before the second `end`.
pub data Span { start: Int, end: Int }

// Spans that overlap or touch are joined, so the `end` of each is outside the set.
pub type SpanSet { pub readonly spans: List<Span> = [] }
  claim every span in @spans { span.start < span.end }
  claim every j in 0..@spans.size {
    every i in 0..j { @spans[i].end < @spans[j].start }
  }

pub fn SpanSet.new() -> SpanSet {
  claim result.spans.size == 0

  SpanSet {}
}

pub spec fn SpanSet.covers(self, time: Int) -> Bool {
  any span in @spans { span.start <= time < span.end }
}

pub fn SpanSet.has(self, time: Int) -> Bool {
  claim result == @covers(time)

  @spans.get(@spans.partition_point(span => span.end <= time)) is some(next) and next.start <= time
}

pub fn SpanSet.add(edit self, start: Int, end: Int) {
  claim every time: Int {
    @covers(time) == ((old self).covers(time) or start <= time < end)
  }

  if end <= start { return }
  first = @spans.partition_point(span => span.end < start)
  after = @spans.partition_point(span => span.start <= end)
  joined = if first < after {
    Span { start: min(start, @spans[first].start), end: max(end, @spans[after - 1].end) }
  } else {
    Span { start, end }
  }

  @spans.remove_range(first, after)
  @spans.insert(first, joined)
}

// A set of seconds, such as those in which a bridge stops traffic or a link is down. It's kept as
// spans in order, so that one is quick to find.

// From the second `start` until just before the second `end`.
pub data Span { start: Int, end: Int }

// Spans that overlap or touch are joined, so the `end` of each is outside the set.
pub type SpanSet { pub readonly spans: List<Span> = [] }
  claim every span in @spans { span.start < span.end }
  claim every j in 0..@spans.size {
    every i in 0..j { @spans[i].end < @spans[j].start }
  }

pub fn SpanSet.new() -> SpanSet {
  claim result.spans.size == 0

  SpanSet {}
}

pub fn SpanSet.of(start: Int, end: Int) -> SpanSet {
  claim every time: Int { result.covers(time) == (start <= time < end) }

  var set = SpanSet.new()
  set.add(start, end)
  set
}

pub spec fn SpanSet.covers(self, time: Int) -> Bool {
  any span in @spans { span.start <= time < span.end }
}

pub fn SpanSet.has(self, time: Int) -> Bool {
  claim result == @covers(time)

  @first_from(time) == time
}

// The first second in the set that isn't before `time`.
pub fn SpanSet.first_from(self, time: Int) -> Int? {
  claim if result is some(first) { first >= time and @covers(first) }
  claim every second: Int {
    if second >= time and @covers(second) { result is some(first) and first <= second }
  }

  next = try @spans.get(@spans.partition_point(span => span.end <= time))
  max(next.start, time)
}

pub fn SpanSet.add(edit self, start: Int, end: Int) {
  claim every time: Int {
    @covers(time) == ((old self).covers(time) or start <= time < end)
  }

  if end <= start { return }
  first = @spans.partition_point(span => span.end < start)
  after = @spans.partition_point(span => span.start <= end)
  joined = if first < after {
    Span { start: min(start, @spans[first].start), end: max(end, @spans[after - 1].end) }
  } else {
    Span { start, end }
  }

  @spans.remove_range(first, after)
  @spans.insert(first, joined)
}

pub fn SpanSet.add_all(edit self, other: SpanSet) {
  claim every time: Int {
    @covers(time) == ((old self).covers(time) or other.covers(time))
  }

  // Guide.is_stale asks only whether there's a span, and a notice mustn't make a stale guide fresh.
  claim if (old @spans).size > 0 { @spans.size > 0 }

  for span in other.spans { @add(span.start, span.end) }
}

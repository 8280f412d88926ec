// What one node knows about a bridge's openings, and when a driver can cross.
import ./spans { SpanSet }
import ./times { Time, clock_limit, end_of_time }

// A planned opening stops traffic from the second `start` until just before the second `end`.
// `revision` counts the changes that its bridge has made to it since announcing it. As an Int, it
// would make every message larger, and a slow network holds millions.
pub type Opening = planned(start: Time, end: Time, revision: u32) | canceled

// A canceled opening is kept, since its announcement may still be on the way.
pub type Schedule {
  pub readonly openings: Map<Text, Opening> = Map(),
  closures: SpanSet = SpanSet.new(),
}
  claim every time: Int { @closures.covers(time) == @stops_traffic(time) }

// The seconds in which traffic may cross, including both ends.
pub data Gap { first: Int, last: Int }

// A cancellation wins, and otherwise the later revision, so news can be combined in any order, any
// number of times. The times only break a tie, which a bridge's own notices never have.
pub fn combined(known: Opening, news: Opening) -> Opening {
  match (known, news) {
    (:planned(start, end, revision), :planned(new_start, new_end, new_revision)) => {
      is_newer = (new_revision, new_start, new_end) > (revision, start, end)
      if is_newer { news } else { known }
    }
    (:canceled, _) | (_, :canceled) => :canceled
  }
}

pub proof fn order_of_news_is_ignored(a: Opening, b: Opening, c: Opening) {
  claim combined(a, b) == combined(b, a)
  claim combined(combined(a, b), c) == combined(a, combined(b, c))
  claim combined(a, a) == a
}

// `known` is no older than `news`: it's canceled, or else both are planned and `news` isn't later.
pub spec fn supersedes(known: Opening, news: Opening) -> Bool {
  :planned(start, end, revision) = known else return true
  news is :planned(old_start, old_end, old_revision)
    and (old_revision, old_start, old_end) <= (revision, start, end)
}

pub fn Schedule.new() -> Schedule { Schedule {} }

pub spec fn Schedule.is_canceled(self, name: Text) -> Bool {
  @openings.get(name) is some(:canceled)
}

pub spec fn Schedule.includes(self, name: Text, news: Opening) -> Bool {
  @openings.get(name) is some(known) and supersedes(known, news)
}

// No opening has been dropped, put back to an older revision or brought back since `earlier`.
pub spec fn Schedule.remembers(self, earlier: Schedule) -> Bool {
  every name: Text {
    if earlier.openings.get(name) is some(opening) { @includes(name, opening) }
  }
}

// Returns whether the news changed anything.
pub fn Schedule.learn(edit self, name: Text, news: Opening) -> Bool {
  claim if news is :canceled { @is_canceled(name) }
  claim every other: Text {
    other == name or @openings.get(other) == (old @openings).get(other)
  }

  claim @includes(name, news) and @remembers(old self)
  claim result == not (old self).includes(name, news)
  claim result or identical(self, old self)
  claim every time: Int {
    if (old self).is_clear_of(name, news, time) {
      @crossing_time(time) == (old self).crossing_time(time)
    }
  }

  known = @openings.get(name)
  updated = combined(known else news, news)
  if known == updated { return false }
  @openings[name] = updated
  if updated is :planned(start, end, _) and lies_within(known, start, end) {
    @closures.add(start, end)
  } else {
    // Other openings may overlap the seconds that this one has given up.
    @closures = closures_of(@openings)
  }

  true
}

// Whether it stops no traffic before `start`, or from `end` on.
fn lies_within(opening: Opening?, start: Time, end: Time) -> Bool {
  some(:planned(own_start, own_end, _)) = opening else return true
  start <= own_start and own_end <= end
}

fn closures_of(openings: Map<Text, Opening>) -> SpanSet {
  claim every time: Int {
    result.covers(time)
      == any _, opening in openings { opening is :planned(start, end, _) and start <= time < end }
  }

  var closures = SpanSet.new()
  for _, opening in openings {
    if opening is :planned(start, end, _) { closures.add(start, end) }
  }

  closures
}

pub spec fn Schedule.stops_traffic(self, time: Int) -> Bool {
  any _, opening in @openings { opening is :planned(start, end, _) and start <= time < end }
}

pub spec fn Schedule.another_stops_traffic(self, name: Text, time: Int) -> Bool {
  any other, opening in @openings {
    other != name and opening is :planned(start, end, _) and start <= time < end
  }
}

// When a driver who reaches the bridge at `time` gets across, by waiting a second at a time.
pub spec fn Schedule.crossing_time(self, time: Int) -> Int {
  decreases clock_limit - time
  claim result >= time and not @stops_traffic(result)
  claim every second in time..result { @stops_traffic(second) }

  if @stops_traffic(time) { @crossing_time(time + 1) } else { time }
}

// The first gap for a driver who reaches the bridge at `time`. Openings may overlap or touch.
pub fn Schedule.next_gap(self, time: Int) -> Gap {
  claim result.first == @crossing_time(time)
  claim every second in result.first..result.last + 1 { not @stops_traffic(second) }
  claim result.last >= min(result.first, end_of_time)

  // Tables and readings ask this all the time, so it has to be quick even on a busy bridge.
  spans = @closures.spans
  var next = spans.partition_point(span => span.end <= time), first = time
  if spans.get(next) is some(span) and span.start <= time {
    first = span.end
    next += 1
  }

  Gap { first, last: if spans.get(next) is some(span) { span.start - 1 } else { end_of_time } }
}

// Drivers who reach the bridge before this second are across before `time`.
pub fn Schedule.first_held_until(self, time: Int) -> Int {
  claim every second: Int { second >= result or @crossing_time(second) < time }

  spans = @closures.spans
  span = spans.get(spans.partition_point(span => span.end < time)) else return time
  min(span.start, time)
}

// The seconds of reaching the bridge for which this news could change the time of crossing.
pub fn Schedule.affected_by(self, name: Text, news: Opening) -> SpanSet {
  claim every time: Int { result.covers(time) or @is_clear_of(name, news, time) }

  var affected = SpanSet.new()
  if @openings.get(name) is some(:planned(start, end, _)) {
    affected.add(@first_held_until(start), end)
  }

  if news is :planned(start, end, _) { affected.add(@first_held_until(start), end) }
  affected
}

// A driver who reaches the bridge at `time` meets neither the known plan for the opening nor
// `news`.
pub spec fn Schedule.is_clear_of(self, name: Text, news: Opening, time: Int) -> Bool {
  @misses(news, time) and @misses(@openings.get(name) else news, time)
}

spec fn Schedule.misses(self, opening: Opening, time: Int) -> Bool {
  :planned(start, end, _) = opening else return true
  @crossing_time(time) < start or time >= end
}

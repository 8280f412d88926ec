// A junction's table for one destination: arrival time against departure time.
import ./spans { SpanSet }
import ./times { end_of_time }

// One step of a route: the road to take, and the junction at its far end.
pub data Hop { road: Int, to: Int }

// The departures from `first` to `last` all take one route. A driver who leaves at `first` arrives
// at `earliest`. So do later ones while a bridge would hold them up, and after that the arrival
// moves second for second with the departure. Every copy of a row shares its route, and two rows
// that share one are quick to compare.
pub data Row { first: Int, last: Int, driving: Int, earliest: Int, route: Frozen<List<Hop>> }

pub fn Row.arrival(self, departure: Int) -> Int { max(departure + @driving, @earliest) }

// Whether this row, if it lasted long enough, would say just what `later` says of its departures.
fn Row.runs_into(self, later: Row) -> Bool {
  @driving == later.driving and @arrival(later.first) == later.earliest and @route == later.route
}

// A departure that comes before a row's `first`, and after the row above, waits for that row.
pub type Table { pub readonly rows: List<Row> = [] }
  claim every row in @rows { is_sound(row) }
  claim every j in 0..@rows.size {
    every i in 0..j { comes_before(@rows[i], @rows[j]) }
  }

pub spec fn is_sound(row: Row) -> Bool {
  0 <= row.first <= row.last
    and row.driving >= 0
    and row.first + row.driving <= row.earliest <= end_of_time
    and row.last + row.driving <= end_of_time
}

// Everyone in the early row both leaves before, and arrives no later than, anyone in the late one.
pub spec fn comes_before(early: Row, late: Row) -> Bool {
  early.last < late.first and max(early.last + early.driving, early.earliest) <= late.earliest
}

pub fn Table.new() -> Table {
  claim result.rows.size == 0

  Table {}
}

// The destination's own table, in which a driver has arrived on leaving.
pub fn Table.at_destination() -> Table {
  claim result.has_arrived(0)

  Table {
    rows: [Row { first: 0, last: end_of_time, driving: 0, earliest: 0, route: Frozen.of([]) }],
  }
}

pub spec fn Table.position(self, departure: Int) -> Int? {
  @rows.find_where(row => row.last >= departure)
}

// With no route, the arrival is later than any real one.
pub spec fn Table.arrival(self, departure: Int) -> Int {
  at = @position(departure) else return end_of_time + 1
  max(departure + @rows[at].driving, @rows[at].earliest)
}

pub spec fn Table.route(self, departure: Int) -> [Hop] {
  at = @position(departure) else return []
  @rows[at].route.value
}

pub spec fn Table.driving(self, departure: Int) -> Int {
  at = @position(departure) else return 0
  @rows[at].driving
}

pub spec fn Table.agrees_with(self, other: Table, departure: Int) -> Bool {
  @arrival(departure) == other.arrival(departure)
    and @route(departure) == other.route(departure)
    and @driving(departure) == other.driving(departure)
}

// For each of the row's departures, the table says what the row says.
pub spec fn Table.agrees_with_row(self, row: Row) -> Bool {
  every time in row.first..row.last + 1 {
    @arrival(time) == max(time + row.driving, row.earliest)
      and @route(time) == row.route.value
      and @driving(time) == row.driving
  }
}

pub spec fn Table.has_route_of(self, row: Row) -> Bool {
  any own in @rows {
    own.route.value == row.route.value and own.driving == row.driving
  }
}

pub spec fn Table.has_arrived(self, now: Int) -> Bool {
  every time in now..end_of_time + 1 {
    @arrival(time) == time and @route(time).size == 0 and @driving(time) == 0
  }
}

pub proof fn leaving_later_is_never_earlier(arrivals: Table, early: Int, late: Int) {
  require early <= late
  claim arrivals.arrival(early) <= arrivals.arrival(late)
}

pub fn Table.row_for(self, departure: Int) -> read Row? {
  claim (result is none) == (@position(departure) is none)
  claim if result is some(row) { @position(departure) is some(at) and row == @rows[at] }

  @rows.get(@rows.partition_point(row => row.last < departure))
}

// The rows around this departure, in which a new row looks for a route to share. Any reach gives
// the same answers. A short one keeps that search quick in a table of thousands of rows, and in a
// large city 16 saves nearly nine tenths of the memory that searching them all would.
pub fn Table.rows_near(self, departure: Int) -> [Row] {
  reach = 16
  at = @rows.partition_point(row => row.last < departure)
  @rows[max(at - reach, 0)..min(at + reach, @rows.size)]
}

// Adds the next departures. They join the last row if it already says the same about them, so that
// two tables which give the same answers have the same rows.
pub fn Table.add(edit self, take row: Row) {
  proved require is_sound(row)
  proved require if @rows.last() is some(above) { comes_before(above, row) }
  claim @rows.last() is some(added) and added.last == row.last
  claim every each in @rows {
    (old self).has_route_of(each)
      or (each.route.value == row.route.value and each.driving == row.driving)
  }

  claim @agrees_with_row(row)
  claim if (old @rows).last() is some(above) {
    every time in 0..above.last + 1 { @agrees_with(old self, time) }
  }

  if edit @rows.last() is some(above) and above.last + 1 == row.first and above.runs_into(row) {
    above.last = row.last
  } else {
    @rows.push(row)
  }
}

// Adds what `other` says of the departures from `first` to `last`.
pub fn Table.add_from(edit self, other: Table, first: Int, last: Int) {
  proved require first >= 0
  proved require if @rows.last() is some(above) {
    above.last == first - 1 and (first > last or @arrival(above.last) <= other.arrival(first))
  }

  claim every time in first..last + 1 { @agrees_with(other, time) }
  claim if (old @rows).size > 0 {
    every time in 0..first { @agrees_with(old self, time) }
  }

  claim every row in @rows { row.last <= max(last, first - 1) }
  claim if first > last { @rows == old @rows }
  claim if first <= last and other.arrival(last) <= end_of_time { @rows.last()?.last == last }
  claim every row in @rows { (old self).has_route_of(row) or other.has_route_of(row) }

  if first > last { return }
  start = other.rows.partition_point(row => row.last < first)
  @rows.reserve(other.rows.size - start)
  var next = first
  for at in start..other.rows.size {
    invariant first <= next <= last
    invariant every position, each in other.rows { (position < at) == (each.last < next) }
    invariant if @rows.last() is some(above) {
      above.last == next - 1 and @arrival(above.last) <= other.arrival(next)
    } else {
      next == first and (old @rows).size == 0
    }

    invariant every time in first..next { @agrees_with(other, time) }
    invariant if (old @rows).size > 0 {
      every time in 0..first { @agrees_with(old self, time) }
    }

    row = other.rows[at]
    @add(Row { ..row, first: next, last: min(row.last, last), earliest: row.arrival(next) })
    if row.last >= last { return }
    next = row.last + 1
  }
}

// Whether the table already says all that the row does.
pub fn Table.includes(self, row: Row) -> Bool {
  claim if result { @agrees_with_row(row) }

  @row_for(row.first) is some(own) and own.last >= row.last and own.runs_into(row)
}

pub spec fn passes(route: [Hop], junction: Int) -> Bool { route.any(hop => hop.to == junction) }

pub spec fn Table.is_usable_part(self, whole: Table, junction: Int) -> Bool {
  @rows == whole.rows.filter(row => not passes(row.route.value, junction))
}

// The rows that `junction` can use. A route that comes back to it is never its best, and leaving
// those out stops an old route from going round in circles after bad news. Neighbors can still try
// many outdated routes, each longer than the last, before the news has reached them all.
//
// Routes are long, so it doesn't search one that `known` has for the same departure.
pub fn Table.avoiding(self, junction: Int, known: Table) -> Table {
  proved require every row in known.rows { not passes(row.route.value, junction) }
  claim result.is_usable_part(self, junction)

  var rows = List<Row>(), at: Size = 0
  rows.reserve(@rows.size)
  for row in @rows {
    while known.rows.get(at) is some(earlier) and earlier.last < row.last { at += 1 }
    is_known = known.rows.get(at) is some(twin) and twin.route == row.route
    if is_known or not row.route.any(hop => hop.to == junction) { rows.push(row) }
  }

  Table { rows }
}

// The departures for which the two tables give different answers.
pub fn Table.differences(self, other: Table) -> SpanSet {
  claim every time: Int { time < 0 or result.covers(time) or @agrees_with(other, time) }

  var found = SpanSet.new(), start = 0, own_at: Size = 0, other_at: Size = 0
  while @rows.get(own_at) is some(own) and other.rows.get(other_at) is some(rival) {
    invariant every time in 0..start { found.covers(time) or @agrees_with(other, time) }
    invariant every at, row in @rows { (at < own_at) == (row.last < start) }
    invariant every at, row in other.rows { (at < other_at) == (row.last < start) }

    end = min(own.last, rival.last) + 1
    if own.driving != rival.driving or own.route != rival.route {
      found.add(start, end)
    } else if own.arrival(start) != rival.arrival(start) {
      // They agree again once the longer wait is over.
      found.add(start, min(end, max(own.earliest, rival.earliest) - own.driving))
    }

    if own.last < end { own_at += 1 }
    if rival.last < end { other_at += 1 }
    start = end
  }

  // One of them may go on after the other has ended.
  if @rows.last() is some(row) { found.add(start, row.last + 1) }
  if other.rows.last() is some(row) { found.add(start, row.last + 1) }
  found
}

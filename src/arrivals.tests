const over_bridge: List<Hop> = [Hop { road: 0, to: 1 }]
const around: List<Hop> = [Hop { road: 1, to: 2 }, Hop { road: 2, to: 1 }]

// A minute over the bridge, or three around it. The bridge is open from 100 to 400.
fn sample() -> Table {
  var arrivals = Table.new()
  arrivals.add(Row { first: 0, last: 99, driving: 60, earliest: 60, route: Frozen.of(over_bridge) })
  arrivals.add(Row { first: 100, last: 279, driving: 180, earliest: 280, route: Frozen.of(around) })
  arrivals.add(Row {
    first: 280,
    last: 999,
    driving: 60,
    earliest: 460,
    route: Frozen.of(over_bridge),
  })

  arrivals
}

fn arrival_by(arrivals: Table, departure: Int) -> Int? {
  arrivals.row_for(departure).map(row => row.arrival(departure))
}

test "a table gives the arrival for each departure" {
  (departure, arrival) =
    each((0, 60), (99, 159), (100, 280), (279, 459), (280, 460), (400, 460), (401, 461))
  expect arrival_by(sample(), departure) == arrival
}

expect arrival_by(sample(), 1000) is none
expect arrival_by(Table.new(), 0) is none
expect arrival_by(Table.at_destination(), 500) == 500

test "a row that says nothing new joins the one above" {
  var arrivals = sample()
  arrivals.add(Row {
    first: 1000,
    last: 1999,
    driving: 60,
    earliest: 1060,
    route: Frozen.of(over_bridge),
  })

  expect arrivals.rows.map(row => row.last) == [99, 279, 1999]

  arrivals.add(Row {
    first: 2000,
    last: 2999,
    driving: 60,
    earliest: 2061,
    route: Frozen.of(over_bridge),
  })

  expect arrivals.rows.size == 4
}

test "without a row, its departures wait for the next one" {
  arrivals = sample().avoiding(2, known: Table.new())
  expect sample().avoiding(2, known: arrivals) == arrivals
  expect arrivals.rows.size == 2
  expect arrival_by(arrivals, 100) == 460
}

test "dropping the past leaves the future alone" {
  now = each(0, 50, 100, 300, 450, 1000)
  var trimmed = Table.new()
  trimmed.add_from(sample(), now, end_of_time)
  expect trimmed.rows.all(row => row.first >= now)
  for departure in now..1001 {
    expect arrival_by(trimmed, departure) == arrival_by(sample(), departure)
  }
}

type Few = Int where 0 <= it <= 5
data Stretch { seconds: Few, wait: Few, goes_around: Bool }

fn table_of(stretches: [Stretch]) -> Table {
  var arrivals = Table.new(), first = 0, latest = 0
  for stretch in stretches {
    driving = if stretch.goes_around { 3 } else { 1 }
    row = Row {
      first,
      last: first + stretch.seconds,
      driving,
      earliest: max(first + driving + stretch.wait, latest),
      route: Frozen.of(if stretch.goes_around { around } else { over_bridge }),
    }

    first = row.last + 1
    latest = row.arrival(row.last)
    arrivals.add(row)
  }

  arrivals
}

fn Table.answer(self, departure: Int) -> (Int, List<Hop>)? {
  row = try @row_for(departure)
  (row.arrival(departure), row.route.value)
}

test "two tables' differences are just the departures that they answer differently" (
  own: List<Stretch>,
  other: List<Stretch>,
  has_gaps: Bool,
) {
  a = table_of(own)
  b = if has_gaps { table_of(other).avoiding(2, known: Table.new()) } else { table_of(other) }
  found = a.differences(b)
  expect b.differences(a) == found
  for departure in 0..100 {
    expect found.has(departure) == (a.answer(departure) != b.answer(departure))
  }
}

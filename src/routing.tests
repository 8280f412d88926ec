import ./times { Seconds, Time }

fn exit_with(number: Size, approach: Seconds, beyond: Seconds, openings: [(Time, Time)]) -> Exit {
  var schedule = Schedule.new()
  for at, (start, end) in openings { _ = schedule.learn("boat {at}", :planned(start, end, 0)) }
  Exit { number, road: Road { from: 0, to: 1, approach, beyond }, schedule }
}

// Each row's first departure, the arrival then, and the road to take.
fn outline(arrivals: Table) -> List<(Int, Int, Int)> {
  arrivals.rows.map(row => (row.first, row.earliest, row.route[0].road))
}

fn build_table(exits: [Exit], onward: [Table], now: Int) -> Table {
  revise_table(Table.new(), SpanSet.of(0, end_of_time + 1), exits, onward, now) else Table.new()
}

fn table_beside_destination(exits: [Exit]) -> Table {
  build_table(exits, List.filled(exits.size, Table.at_destination()), 0)
}

test "drivers go around only while that beats waiting, and wait on a tie" {
  exits = [exit_with(0, 180, 0, []), exit_with(1, 20, 40, [(120, 420)])]
  expect outline(table_beside_destination(exits)) == [(0, 60, 1), (100, 280, 0), (280, 460, 1)]
}

test "with no way around, everyone waits" {
  exits = [exit_with(0, 20, 40, [(120, 420)])]
  expect outline(table_beside_destination(exits)) == [(0, 60, 0), (100, 460, 0)]
}

test "a neighbor's wait shows up earlier by the time that it takes to get there" {
  neighbor = table_beside_destination([exit_with(0, 20, 40, [(120, 420)])])
  expect outline(build_table([exit_with(7, 30, 0, [])], [neighbor], 10))
    == [(10, 100, 7), (70, 460, 7)]
}

test "there's no route until a neighbor has one" {
  expect build_table([exit_with(0, 30, 0, [])], [Table.new()], 0).rows.is_empty()
  expect build_table([], [], 0).rows.is_empty()
}

type Short = Int where 1 <= it <= 12
type Early = Int where 0 <= it <= 40
data Street { approach: Short, beyond: Short, openings: List<(Early, Short)> }

test "a table agrees with trying each exit at each second" (streets: List<Street>) {
  var exits = List<Exit>()
  for at, street in streets {
    openings = street.openings.map(((start, length)) => (Time(start), Time(start + length)))
    exits.push(exit_with(at, street.approach, street.beyond, openings))
  }

  arrivals = table_beside_destination(exits)
  for departure in 0..60 {
    var tries = List<(Int, Int, Int)>()
    for at, street in streets {
      var time = departure + street.approach
      while street.openings.any(((start, length)) => start <= time < start + length) { time += 1 }
      tries.push((time + street.beyond, street.approach + street.beyond, at))
    }

    found = arrivals.row_for(departure)
    expect found.map(row => (row.arrival(departure), row.driving, row.route[0].road)) == tries.min()
  }
}

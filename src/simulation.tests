// Most of these tests read tables, which also speak of departures that are still to come. Only
// those that call `by_sign` check what a driver sees.
import random
import ./advice { Advice, Verdict, table_advice }
import ./arrivals { Row, Table }
import ./bridge { Order }
import ./city { City }
import ./model { Directions, Model, quiet_time, random_city, random_faults, random_scenario }
import ./network { Delay, Outage }
import ./routing { revise_table }
import ./scenario { parse }
import ./spans { SpanSet }
import ./times { Time, end_of_time, hour }

// Even at 60% loss, no random day comes near this.
const patience = 5000

const perfect_network = Faults { loss: 0, duplicates: 0, max_delay: 1, seed: 1 }

// With so many copies and such delays, old news often comes after the news that replaced it.
fn bad_network(seed: Int, max_delay: Delay) -> Faults {
  Faults { loss: 20, duplicates: 50, max_delay, seed }
}

fn Simulation.row(self, junction: Int, guide: Int, departure: Int) -> Row? {
  @junctions[junction].guides[guide].arrivals.row_for(departure)
}

fn Simulation.by_table(self, junction: Int, guide: Int, departure: Int) -> Directions? {
  directions_of(try table_advice(@junctions[junction].guides[guide].arrivals, departure))
}

fn Simulation.by_sign(self, junction: Size, guide: Size) -> Directions? {
  @read_sign(junction, guide).map(directions_of)
}

fn directions_of(advice: Advice) -> Directions {
  roads = advice.route.map(hop => hop.road)
  Directions { verdict: advice.verdict, roads, driving: advice.driving, arrival: advice.arrival }
}

// When a driver arrives who takes just the first road from each junction's table.
fn Simulation.follow_tables(self, model: Model, start: Int, guide: Int, departure: Int) -> Int? {
  var at = start, time = departure
  while (try @row(at, guide, time)).route.first() is some(hop) {
    time = model.drive([hop.road], time)
    at = hop.to
  }

  time
}

fn expect_exact(simulation: Simulation, scenario: Scenario, now: Int) {
  model = Model.new(scenario, now)
  for junction in 0..scenario.city.junctions.size {
    for guide, destination in scenario.city.destinations {
      for departure in now..now + 100 {
        best = model.earliest(junction, destination, departure)
        expect simulation.row(junction, guide, departure).map(row => row.arrival(departure)) == best
        expect simulation.follow_tables(model, junction, guide, departure) == best
        expect simulation.by_table(junction, guide, departure)
          == model.directions(junction, destination, departure)
      }
    }
  }
}

test "whenever news has settled, every table is exact, and it does settle" (seed: u32) {
  var rng = random.new(seed)
  scenario = random_scenario(edit rng)
  var simulation = Simulation.new(scenario, random_faults(edit rng))
  if rng.chance(0.7) { simulation.warm_up() }

  var was_settled = false
  for now in 0..patience {
    simulation.run_through(now)
    is_settled = simulation.is_settled()
    if is_settled and not was_settled { expect_exact(simulation, scenario, now) }
    if is_settled and now >= quiet_time { break }
    was_settled = is_settled
  }

  expect simulation.is_settled()
}

fn future_of(arrivals: Table, now: Int) -> Table {
  var future = Table.new()
  future.add_from(arrivals, now, end_of_time)
  future
}

// Each new table is sent, so one that said nothing new would change the counts of messages.
test "a table is as if built from nothing, and is replaced only if it says something new" (
  seed: u32,
) {
  var rng = random.new(seed)
  var simulation = Simulation.new(random_scenario(edit rng), random_faults(edit rng))
  for now in 0..quiet_time {
    before = simulation.junctions
    simulation.run_through(now)
    for number, junction in simulation.junctions {
      for at, guide in junction.guides {
        if guide.destination == number { continue }
        all = SpanSet.of(0, end_of_time + 1)
        built = revise_table(Table.new(), all, junction.exits, guide.onward, now) else Table.new()
        expect future_of(guide.arrivals, now) == built

        previous = before[number].guides[at].arrivals
        expect (guide.arrivals == previous) == (future_of(previous, now) == built)
      }
    }
  }
}

fn expect_simple_route(city: City, start: Int, destination: Int, row: Row) {
  stops = [start] + row.route.map(hop => hop.to)
  expect stops.last() == destination and Set.of(stops).size == stops.size
  expect row.driving == row.route.sum(hop => city.roads[hop.road].seconds())
  for at, hop in row.route {
    expect city.roads[hop.road].from == stops[at] and city.roads[hop.road].to == hop.to
  }
}

test "while news spreads, every route is a real one that passes no junction twice" (seed: u32) {
  var rng = random.new(seed)
  scenario = random_scenario(edit rng)
  var simulation = Simulation.new(scenario, random_faults(edit rng))
  for now in 0..quiet_time {
    simulation.run_through(now)
    for junction in simulation.junctions {
      for guide in junction.guides {
        for row in guide.arrivals.rows {
          expect_simple_route(scenario.city, junction.number, guide.destination, row)
        }
      }
    }
  }
}

test "while news spreads, tables and signs say detour just when there's a shorter route" (
  seed: u32,
) {
  var rng = random.new(seed)
  scenario = random_scenario(edit rng)
  model = Model.new(scenario, 0)
  var simulation = Simulation.new(scenario, random_faults(edit rng))
  simulation.warm_up()
  for now in 0..quiet_time {
    simulation.run_through(now)
    for junction in 0..scenario.city.junctions.size {
      for guide, destination in scenario.city.destinations {
        answers = [simulation.by_table(junction, guide, now), simulation.by_sign(junction, guide)]
        for answer in answers {
          if answer is some(said) {
            expect (said.verdict is :detour) == model.is_detour(junction, destination, said.roads)
          } else {
            expect model.earliest(junction, destination, now) is none
          }
        }
      }
    }
  }
}

// The bridges are the quick ways across, each has a long opening, and many junctions are cut off.
fn random_bad_day(edit rng: random.Rng) -> Scenario {
  var scenario = random_scenario(edit rng)
  for edit road in scenario.city.roads {
    if road.bridge is none and rng.chance(0.5) { road.beyond += 20 }
  }

  for bridge in 0..scenario.city.bridges.size {
    time = rng.below(150)
    scenario.events.push(Event {
      time,
      bridge,
      opening: "long",
      order: :announce(time, time + 150),
    })
  }

  scenario.events.sort_by(event => event.time)
  for junction in 0..scenario.city.junctions.size {
    start = rng.below(200)
    if rng.chance(0.4) {
      scenario.outages.push(Outage { node: :junction(junction), start, end: start + 120 })
    }
  }

  scenario
}

test "a sign goes by land just when its table is later, and shows no wait there" (seed: u32) {
  var rng = random.new(seed)
  scenario = random_bad_day(edit rng)
  city = scenario.city
  model = Model.new(scenario, 0)
  var simulation = Simulation.new(scenario, random_faults(edit rng))
  simulation.warm_up()
  by_land = List.filled_by(city.junctions.size, junction => {
    city.destinations.map(destination => model.directions_by_land(junction, destination, 0))
  })

  for now in 0..quiet_time {
    simulation.run_through(now)
    for junction in 0..city.junctions.size {
      for guide in 0..city.destinations.size {
        var expected = simulation.by_table(junction, guide, now)
        if by_land[junction][guide] is some(land)
            and now + land.driving < (expected?.arrival else Int.max_value()) {
          expected = Directions { ..land, arrival: now + land.driving }
        }

        shown = simulation.by_sign(junction, guide)
        expect shown == expected
        if shown is some(sign) and sign.roads.all(road => city.roads[road].bridge is none) {
          expect sign.arrival == now + model.driving(sign.roads)
        }
      }
    }
  }
}

// The roads that each table gives for a departure at each of these times.
fn Simulation.table_roads(self, departures: [Int]) -> List<(Int, List<Int>?)> {
  var all = List<(Int, List<Int>?)>()
  for junction in @junctions {
    for guide in junction.guides {
      for departure in departures {
        roads = guide.arrivals.row_for(departure).map(row => row.route.map(hop => hop.road))
        all.push((departure, roads))
      }
    }
  }

  all
}

// This second comes after every random day has settled.
const later = 2000

fn order_at(time: Time, order: Order) -> Event { Event { time, bridge: 0, opening: "late", order } }

test "news of an opening never changes a table's route for a driver it wouldn't delay" (seed: u32) {
  var rng = random.new(seed)
  var scenario = random_scenario(edit rng)

  // Some other openings are still to come when the news breaks.
  for boat in 0..rng.below(4) {
    start = later + 100 + rng.below(40)
    order: Order = :announce(start, start + rng.between(1, 15))
    bridge = rng.below(scenario.city.bridges.size)
    scenario.events.push(Event { time: quiet_time, bridge, opening: "other{boat}", order })
  }

  start = later + 100 + rng.below(30)
  scenario.events.push(order_at(later, :announce(start, start + rng.between(1, 25))))
  before = Model.new(scenario, later - 1)
  after = Model.new(scenario, later)

  var simulation = Simulation.new(scenario, random_faults(edit rng))
  simulation.run_through(later - 1)
  expect simulation.is_settled()
  departures = List.filled_by(70, second => later + 80 + second)
  old_roads = simulation.table_roads(departures)
  for now in later..later + 80 by 4 {
    simulation.run_through(now)
    for at, (departure, new_roads) in simulation.table_roads(departures) {
      if old_roads[at].1 is some(roads)
          and after.drive(roads, departure) == before.drive(roads, departure) {
        expect new_roads == roads
      }
    }
  }
}

// While news is on its way, each node's idea of the openings lies somewhere between these two.
data Bounds { lightest: Model, heaviest: Model }

// `since` is the last second in which news had settled.
fn Bounds.new(scenario: Scenario, since: Int, now: Int) -> Bounds {
  settled = Model.new(scenario, since)
  var bounds = Bounds { lightest: settled, heaviest: settled }
  for event in scenario.events.filter(event => since < event.time <= now) {
    plans = Model.new(scenario, event.time)
    bounds.lightest = bounds.lightest.intersection(plans)
    bounds.heaviest = bounds.heaviest.union(plans)
  }

  bounds
}

// Whether an opening in the news delays these roads, or did delay better ones until it was
// shortened or canceled.
fn Bounds.concerns(self, from: Int, to: Int, departure: Int, roads: [Int]) -> Bool {
  @heaviest.drive(roads, departure) > @lightest.drive(roads, departure)
    or @lightest.best_route(from, to, departure) != roads
}

fn expect_only_delayed_drivers_affected(
  before: Junction,
  after: Junction,
  bounds: Bounds,
  now: Int,
) {
  for at, guide in after.guides {
    old_table = before.guides[at].arrivals
    if guide.arrivals == old_table { continue }
    for departure in now..quiet_time {
      advice = table_advice(old_table, departure)
      if table_advice(guide.arrivals, departure) != advice {
        roads = (advice else panic("openings don't make new routes")).route.map(hop => hop.road)
        expect bounds.concerns(after.number, guide.destination, departure, roads)
      }
    }
  }
}

test "overlapping news of every kind changes tables only for drivers it delays" (seed: u32) {
  var rng = random.new(seed)
  scenario = random_scenario(edit rng)
  var simulation = Simulation.new(scenario, random_faults(edit rng))
  simulation.warm_up()
  var settled = simulation.junctions, settled_at = -1
  for now in 0..quiet_time {
    previous = simulation.junctions
    simulation.run_through(now)
    for at, junction in simulation.junctions {
      if junction.guides == previous[at].guides { continue }
      bounds = Bounds.new(scenario, settled_at, now)
      expect_only_delayed_drivers_affected(settled[at], junction, bounds, now)
    }

    if simulation.is_settled() {
      settled = simulation.junctions
      settled_at = now
    }
  }
}

test "a canceled opening leaves no trace, however late its announcement comes" (seed: u32) {
  var rng = random.new(seed)
  events = [order_at(10, :announce(3000, 3100)), order_at(20, :extend(3200)), order_at(30, :cancel)]
  scenario = Scenario { city: random_city(edit rng), events }
  var simulation = Simulation.new(scenario, bad_network(seed, max_delay: 90))
  simulation.warm_up()
  usual = simulation.table_roads([2990, 3050, 3150])

  var informed = Set<Int>()
  for now in 0..later {
    simulation.run_through(now)
    for junction in simulation.junctions {
      for exit in junction.exits {
        is_canceled = exit.schedule.openings.get("late") is some(:canceled)
        expect is_canceled or not informed.has(exit.number)
        if is_canceled { informed.add(exit.number) }
      }
    }
  }

  expect simulation.is_settled() and not informed.is_empty()
  expect simulation.table_roads([2990, 3050, 3150]) == usual
  expect_exact(simulation, scenario, 2990)
}

// The proofs show that a junction remembers a cancellation. But its table also goes by its
// neighbors' tables, and those may still allow for the opening, or only now begin to.
test "no late table brings an opening back to a junction that knows it's canceled" (seed: u32) {
  var rng = random.new(seed)
  events = [order_at(10, :announce(3000, 3030)), order_at(rng.between(10, 60), :cancel)]
  scenario = Scenario { city: random_city(edit rng), events }
  usual = Model.new(scenario, 0)
  var simulation = Simulation.new(scenario, bad_network(seed, max_delay: 40))
  simulation.warm_up()
  departure = rng.between(2980, 3030)
  for now in 0..quiet_time {
    simulation.run_through(now)
    for junction in simulation.junctions {
      if junction.exits.any(exit => exit.schedule.openings.get("late") is some(:canceled)) {
        for guide, destination in scenario.city.destinations {
          expect simulation.by_table(junction.number, guide, departure)
            == usual.directions(junction.number, destination, departure)
        }
      }
    }
  }
}

// The junctions beyond the bridge's end hear of the opening and its cancellation only from tables.
test "a late table never brings a canceled opening back to a distant junction" (seed: u32) {
  scenario = parse("""
    bridge Lock Near Quay 1s 1s
    road Middle Near 1s
    road Far Middle 1s
    destination Quay
    00:00:00 announce Lock barge 01:00 01:10
    00:01:00 cancel Lock barge
    """)
  var simulation = Simulation.new(scenario, bad_network(seed, max_delay: 90))
  simulation.warm_up()

  var stories = List.filled(scenario.city.junctions.size, List<Verdict>())
  for now in 0..later {
    simulation.run_through(now)
    for junction, edit story in stories {
      if simulation.by_table(junction, 0, 3600) is some(said) and story.last() != said.verdict {
        story.push(said.verdict)
      }
    }
  }

  for story in stories { expect story is [:clear] | [:clear, :wait, :clear] }
}

// What each table says of a few departures around 3000. With no route, the arrival is never.
fn Simulation.table_arrivals(self) -> List<Int> {
  var all = List<Int>()
  for junction in @junctions {
    for guide in junction.guides {
      for departure in 2985..3030 by 7 {
        all.push(table_advice(guide.arrivals, departure)?.arrival else Int.max_value())
      }
    }
  }

  all
}

// Gives the order as soon as all the scenario's news has settled, while old copies are still in
// flight. No arrival may get later while the order spreads.
fn Simulation.spread_good_news(edit self, order: Order) {
  @run_through(@events.last()?.time else 0)
  while not @is_settled() { @run_through(@now() + 1) }

  @events.push(order_at(@now() + 1, order))
  for _ in 0..later {
    previous = @table_arrivals()
    @run_through(@now() + 1)
    for at, arrival in @table_arrivals() { expect arrival <= previous[at] }
    if @is_settled() { break }
  }
}

// Here tables come by several ways. Until every junction has heard of the opening, a neighbor that
// hasn't can bring an arrival forward and later take that back, with no cancellation at all.
test "in any city, no table's arrival slips back while a cancellation spreads" (seed: u32) {
  var rng = random.new(seed)
  events = [order_at(0, :announce(3000, 3010)), order_at(10, :extend(3030))]
  scenario = Scenario { city: random_city(edit rng), events }
  var simulation = Simulation.new(scenario, bad_network(seed, max_delay: 40))
  simulation.warm_up()
  usual = simulation.table_arrivals()
  simulation.spread_good_news(:cancel)
  expect simulation.table_arrivals() == usual
}

// Canceling the opening and announcing a shorter one would let a table fall below the new arrival.
test "while a shortening spreads, each table's arrival only moves toward the new one" (seed: u32) {
  var rng = random.new(seed)
  scenario = Scenario { city: random_city(edit rng), events: [order_at(0, :announce(3000, 3030))] }
  var simulation = Simulation.new(scenario, bad_network(seed, max_delay: 40))
  simulation.warm_up()
  simulation.spread_good_news(:shorten(rng.between(3001, 3029)))
  expect_exact(simulation, Scenario { ..scenario, events: simulation.events }, 2985)
}

test "once news has settled, the copies still in flight change nothing" (seed: u32) {
  var rng = random.new(seed)
  scenario = random_scenario(edit rng)
  var simulation = Simulation.new(scenario, random_faults(edit rng))
  simulation.warm_up()
  for now in 0..quiet_time {
    was_settled = simulation.is_settled()
    before = simulation.junctions
    simulation.run_through(now)
    if was_settled and not scenario.events.any(event => event.time == now) {
      expect simulation.is_settled()
      for at, junction in simulation.junctions {
        expect junction.exits == before[at].exits and junction.guides == before[at].guides
      }
    }
  }
}

// A node that gave up after some number of tries would leave these tables wrong, or unsettled.
test "news settles after hours in which no message gets through" {
  node = each("Lock", "Near", "Far")
  scenario = parse("""
    bridge Lock Near Quay 1s 1s
    road Far Near 1s
    destination Quay
    outage {node} 00:00 06:00
    00:00:10 announce Lock barge 06:01 06:02
    """)
  var simulation = Simulation.new(scenario, perfect_network)
  simulation.warm_up()
  simulation.run_through(6 * hour - 1)
  expect not simulation.is_settled()
  simulation.run_through(6 * hour + 15)
  expect simulation.is_settled()
  expect_exact(simulation, scenario, 6 * hour + 15)
}

// Neighbors that believed each other's old routes would take a message for every second of the
// wait.
test "a long closure with no way around settles in a few messages" {
  scenario = parse("""
    road A B 1s
    road B C 1s
    road C A 1s
    bridge Lock A Island 1s 0s
    destination Island
    00:00:10 announce Lock repair 00:01 20:00
    """)
  var simulation = Simulation.new(scenario, perfect_network)
  simulation.warm_up()
  simulation.run_through(20)
  expect simulation.is_settled()
  expect simulation.row(1, 0, 100).map(row => row.arrival(100)) == 72_000
}

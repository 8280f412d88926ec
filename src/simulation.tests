import random
import ./arrivals { Row }
import ./city { City }
import ./model { Model, quiet_time, random_faults, random_scenario }

// Even at 60% loss, no random day comes near this.
const patience = 5000

fn Simulation.row(self, junction: Int, guide: Int, departure: Int) -> Row? {
  @junctions[junction].guides[guide].arrivals.row_for(departure)
}

// When a driver arrives who takes just the first road from each junction's table.
fn Simulation.follow_signs(self, model: Model, start: Int, guide: Int, departure: Int) -> Int? {
  var at = start, time = departure
  while (try @row(at, guide, time)).route.first() is some(hop) {
    time = model.drive([hop.road], time)
    at = hop.to
  }

  time
}

fn expect_exact(simulation: Simulation, scenario: Scenario, now: Int) {
  model = Model.new(scenario, now)
  for junction in 0..scenario.city.junctions.size {
    for guide, destination in scenario.city.destinations {
      for departure in now..now + 100 {
        best = model.earliest(junction, destination, departure)
        expect simulation.row(junction, guide, departure).map(row => row.arrival(departure)) == best
        expect simulation.follow_signs(model, junction, guide, departure) == best
      }
    }
  }
}

test "whenever news has settled, every table is exact, and it does settle" (seed: u32) {
  var rng = random.new(seed)
  scenario = random_scenario(edit rng)
  var simulation = Simulation.new(scenario, random_faults(edit rng))
  if rng.chance(0.7) { simulation.warm_up() }

  var was_settled = false
  for now in 0..patience {
    simulation.run_through(now)
    is_settled = simulation.is_settled()
    if is_settled and not was_settled { expect_exact(simulation, scenario, now) }
    if is_settled and now >= quiet_time { break }
    was_settled = is_settled
  }

  expect simulation.is_settled()
}

fn expect_simple_route(city: City, start: Int, destination: Int, row: Row) {
  stops = [start] + row.route.map(hop => hop.to)
  expect stops.last() == destination and Set.of(stops).size == stops.size
  expect row.driving == row.route.sum(hop => city.roads[hop.road].seconds())
  for at, hop in row.route {
    expect city.roads[hop.road].from == stops[at] and city.roads[hop.road].to == hop.to
  }
}

test "while news spreads, every route is a real one that passes no junction twice" (seed: u32) {
  var rng = random.new(seed)
  scenario = random_scenario(edit rng)
  var simulation = Simulation.new(scenario, random_faults(edit rng))
  for now in 0..quiet_time {
    simulation.run_through(now)
    for junction in simulation.junctions {
      for guide in junction.guides {
        for row in guide.arrivals.rows {
          expect_simple_route(scenario.city, junction.number, guide.destination, row)
        }
      }
    }
  }
}

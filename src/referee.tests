import random
import ./model { Model, quiet_time, random_faults, random_scenario }
import ./scenario { parse }
import ./simulation { Simulation }

test "the search agrees with trying every route" (seed: u32) {
  var rng = random.new(seed)
  scenario = random_scenario(edit rng)
  now = rng.below(150)
  var simulation = Simulation.new(scenario, random_faults(edit rng))
  simulation.run_through(now)

  referee = Referee.new(scenario.city)
  model = Model.new(scenario, now)
  for from in 0..scenario.city.junctions.size {
    for departure in now..quiet_time by 3 {
      found = referee.best_trip(simulation.bridges, Journey { from, guide: 0 }, departure)
      expect found.map(trip => trip.arrival) == model.earliest(from, 0, departure)
      if found is some(trip) {
        expect model.drive(trip.route.map(hop => hop.road), departure) == trip.arrival
      }
    }
  }
}

// What a route costs a driver: first the arrival, and then the driving.
fn cost(model: Model, roads: [Int], departure: Int) -> (Int, Int) {
  (model.drive(roads, departure), model.driving(roads))
}

test "any route is passed if none beats it, and otherwise is shown the best" (seed: u32) {
  var rng = random.new(seed)
  scenario = random_scenario(edit rng)
  now = rng.below(150)
  var simulation = Simulation.new(scenario, random_faults(edit rng))
  simulation.run_through(now)

  referee = Referee.new(scenario.city)
  model = Model.new(scenario, now)
  from = rng.below(scenario.city.junctions.size)
  for departure in now..now + 100 by 7 {
    best = cost(model, model.best_route(from, 0, departure) else return, departure)
    for roads in model.routes(from, 0) {
      (arrival, driving) = cost(model, roads, departure)
      route = roads.map(road => Hop { road, to: scenario.city.roads[road].to })
      advice = Advice { verdict: :clear, route: Frozen.of(route), driving, arrival }
      found = referee.judge(simulation.bridges, Journey { from, guide: 0 }, departure, advice)
      if (arrival, driving) == best {
        expect found == Finding { grade: :exact }
      } else {
        expect found.grade == if arrival > best.0 { Grade.slower } else { Grade.longer }
        expect found.seconds == if arrival > best.0 { arrival - best.0 } else { driving - best.1 }
        expect cost(model, found.better.map(hop => hop.road), departure) == best
      }
    }
  }
}

const over_bridge: List<Hop> = [Hop { road: 0, to: 1 }]
const around: List<Hop> = [Hop { road: 1, to: 1 }]

// A minute over the bridge, or three around it. The bridge is open from 100 to 400. A driver from
// either junction is bound for the other.
fn finding(from: Size, now: Int, advice: Advice?) -> Finding {
  city =
    parse("bridge Lock A B 0s 1m oneway\nroad A B 3m oneway\ndestination B\ndestination A").city
  var bridge = Bridge.new(0, [])
  bridge.carry_out("barge", :announce(100, 400), 0)
  Referee.new(city).judge([bridge], Journey { from, guide: from }, now, advice)
}

fn promise(route: [Hop], arrival: Int) -> Advice {
  Advice { verdict: :clear, route: Frozen.of(route), driving: 0, arrival }
}

test "advice is exact only with a best route and its true arrival" {
  expect finding(0, 99, promise(over_bridge, 159)) == Finding { grade: :exact }
  expect finding(0, 279, promise(around, 459)) == Finding { grade: :exact }
  expect finding(0, 280, promise(around, 460))
    == Finding { grade: :longer, seconds: 120, better: over_bridge }
  expect finding(0, 300, promise(over_bridge, 360)) == Finding { grade: :too_hopeful, seconds: 100 }
  expect finding(0, 400, promise(over_bridge, 461)) == Finding { grade: :too_gloomy, seconds: 1 }
  expect finding(0, 100, promise(over_bridge, 160))
    == Finding { grade: :slower, seconds: 180, better: around }
  expect finding(0, 281, promise(around, 461))
    == Finding { grade: :slower, seconds: 1, better: over_bridge }
}

test "having no route is right only if there's none" {
  expect finding(1, 0, none) == Finding { grade: :exact }
  expect finding(0, 0, none) == Finding { grade: :unaware, better: over_bridge }
}

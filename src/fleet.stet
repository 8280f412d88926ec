// Sends a scenario's drivers through the city while it's simulated. They only read the simulation,
// so it runs the same with them as without.
import ./bridge { Bridge }
import ./city { City }
import ./driver { Driver, Leg }
import ./hindsight { real_bridges }
import ./referee { Journey, Referee }
import ./scenario { Scenario }
import ./simulation { Simulation }
import ./times { Time }

// One driver's three trip lengths. `legs` is the trip with signs, or empty if routes aren't kept.
pub data Outcome { departure: Int, with_signs: Int, no_signs: Int, hindsight: Int, legs: List<Leg> }
  where hindsight <= with_signs and hindsight <= no_signs

// The drivers of one scenario line, in order of departure.
pub data FlowLog { journey: Journey, outcomes: List<Outcome> = [] }

data Car { flow: Size, departure: Int, no_signs: Int, driver: Driver, legs: List<Leg> = [] }

fn Car.drive_on(edit self, city: City, bridges: [Bridge], keeps_route: Bool) {
  leg = @driver.drive_on(city, bridges)
  if keeps_route { @legs.push(leg) }
}

pub type Fleet {
  city: City,
  bridges: List<Bridge>,
  signs: Set<Size>,
  keeps_routes: Bool,  // A route can be very long, if signs send a driver back and forth.
  logs: List<FlowLog> = [],
  cars: List<Car> = [],
  due: Map<Int, List<Size>> = Map(),  // the cars under way, by when they reach their next junction
}

// The drivers who leave from `start` until just before `end`. The simulation has to be warmed up
// and not yet run, since that's when its signs show the usual routes.
pub fn Fleet.new(
  scenario: Scenario,
  simulation: Simulation,
  start: Time,
  end: Time,
  keeps_routes: Bool,
) -> Fleet {
  var fleet = Fleet {
    city: scenario.city,
    bridges: real_bridges(scenario),
    signs: Set.of(scenario.signs),
    keeps_routes,
  }

  for number, flow in scenario.flows {
    usual = simulation.read_sign(flow.journey.from, flow.journey.guide)
      else panic("a scenario only has drivers who have a route")
    route = Frozen.of(usual.route)
    fleet.logs.push(FlowLog { journey: flow.journey })
    for departure in flow.departures(start, end) {
      driver = Driver.new(flow.journey.from, departure, route)
      no_signs = driver.arrival(fleet.city, fleet.bridges) - departure
      fleet.due.get_or_insert(departure, []).push(fleet.cars.size)
      fleet.cars.push(Car { flow: number, departure, no_signs, driver })
    }
  }

  fleet
}

// Call this after each second of the simulation. Each driver who is at a junction then reads its
// sign, if it has one, and sets off for the next.
pub fn Fleet.pass_junctions(edit self, simulation: Simulation) {
  numbers = @due.swap_remove(simulation.now()) else return
  for number in numbers {
    edit car = @cars[number]
    if @signs.has(car.driver.junction) {
      car.driver.follow(simulation.read_sign(car.driver.junction, @logs[car.flow].journey.guide))
    }

    car.drive_on(@city, @bridges, @keeps_routes)
    if not car.driver.has_arrived() { @due.get_or_insert(car.driver.time, []).push(number) }
  }
}

// The signs go dark, and each driver finishes the route that they have.
pub fn Fleet.finish(take self, referee: Referee) -> List<FlowLog> {
  var logs = take @logs
  for edit car in @cars {
    while not car.driver.has_arrived() { car.drive_on(@city, @bridges, @keeps_routes) }

    edit log = logs[car.flow]
    best = referee.best_of(@bridges, log.journey, car.departure)
    log.outcomes.push(Outcome {
      departure: car.departure,
      with_signs: car.driver.time - car.departure,
      no_signs: car.no_signs,
      hindsight: best.arrival - car.departure,
      legs: replace(edit car.legs, []),
    })
  }

  logs
}

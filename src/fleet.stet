// Sends a scenario's drivers through the city while it's simulated. They only read the simulation,
// so it runs the same with them as without.
import ./bridge { Bridge }
import ./city { City, Journey }
import ./driver { Driver, Leg }
import ./hindsight { real_bridges }
import ./referee { Referee }
import ./routes { is_simple_route }
import ./scenario { Scenario }
import ./simulation { Simulation }
import ./times { Time }
import ./trips { Stop, is_real_trip }

// One driver's three trip lengths. `legs` is the trip with signs, or empty if routes aren't kept.
pub data Outcome { departure: Int, with_signs: Int, no_signs: Int, hindsight: Int, legs: List<Leg> }
  where hindsight <= with_signs and hindsight <= no_signs

// The drivers of one scenario line, in order of departure.
pub data FlowLog { journey: Journey, outcomes: List<Outcome> = [] }

// Each length with signs is that of a real trip to the destination. If routes are kept, it's the
// one that's listed.
pub spec fn FlowLog.has_real_trips(
  self,
  city: City,
  bridges: [Bridge],
  keeps_routes: Bool,
) -> Bool {
  every outcome in @outcomes { outcome.is_real(city, bridges, @journey, keeps_routes) }
}

spec data Trail { legs: List<Leg> }

spec fn Outcome.is_real(
  self,
  city: City,
  bridges: [Bridge],
  journey: Journey,
  keeps_route: Bool,
) -> Bool {
  destination = city.destinations.get(journey.guide) else return false
  start = Stop { junction: journey.from, time: @departure }
  end = Stop { junction: destination, time: @departure + @with_signs }
  any driven: Trail {
    is_real_trip(city, bridges, start, driven.legs, end)
      and (driven.legs == @legs or not keeps_route)
  }
}

data Car {
  flow: Size,
  departure: Int,
  no_signs: Int,
  driver: Driver,
  legs: List<Leg> = [],
  driven: ProofOnly<Trail> = proof_only(Trail { legs: [] }),  // the legs, even if they aren't kept
}

// It got where it is by a real trip, and the rest of its route leads to its destination.
spec fn Car.is_on_course(
  self,
  city: City,
  bridges: [Bridge],
  journey: Journey,
  keeps_route: Bool,
) -> Bool {
  destination = city.destinations.get(journey.guide) else return false
  start = Stop { junction: journey.from, time: @departure }
  here = Stop { junction: @driver.junction, time: @driver.time }
  is_real_trip(city, bridges, start, @driven.legs, here)
    and is_simple_route(city, @driver.junction, @driver.ahead(), destination)
    and (@driven.legs == @legs or not keeps_route)
}

fn Car.drive_on(edit self, city: City, bridges: [Bridge], keeps_route: Bool) {
  claim @flow == old @flow
  claim every journey: Journey {
    if (old self).is_on_course(city, bridges, journey, keeps_route) {
      @is_on_course(city, bridges, journey, keeps_route)
    }
  }

  leg = @driver.drive_on(city, bridges)
  @driven = proof_only(Trail { legs: @driven.legs + [leg] })
  if keeps_route { @legs.push(leg) }
}

fn Car.finish(
  take self,
  city: City,
  bridges: [Bridge],
  keeps_route: Bool,
  hindsight: Int,
) -> Outcome {
  claim every journey: Journey {
    if (old self).is_on_course(city, bridges, journey, keeps_route) {
      result.is_real(city, bridges, journey, keeps_route)
    }
  }

  while not @driver.has_arrived() {
    invariant every journey: Journey {
      if (old self).is_on_course(city, bridges, journey, keeps_route) {
        @is_on_course(city, bridges, journey, keeps_route)
      }
    }

    @drive_on(city, bridges, keeps_route)
  }

  with_signs = @driver.time - @departure
  Outcome { departure: @departure, with_signs, no_signs: @no_signs, hindsight, legs: take @legs }
}

pub type Fleet {
  pub readonly city: City,
  pub readonly bridges: List<Bridge>,
  pub readonly keeps_routes: Bool,  // A route can be very long, if two signs point at each other.
  signs: Set<Size>,
  logs: List<FlowLog> = [],
  cars: List<Car> = [],
  due: Map<Int, List<Size>> = Map(),  // the cars under way, by when they reach their next junction
}
  claim every log in @logs { log.outcomes.size == 0 }
  claim every car in @cars {
    car.flow < @logs.size
      and car.is_on_course(@city, @bridges, @logs[car.flow].journey, @keeps_routes)
  }

// The drivers who leave from `start` until just before `end`. The simulation has to be warmed up
// and not yet run, since that's when its signs show the usual routes.
pub fn Fleet.new(
  scenario: Scenario,
  simulation: Simulation,
  start: Time,
  end: Time,
  keeps_routes: Bool,
) -> Fleet {
  proved require simulation.city == scenario.city
  claim result.city == scenario.city and result.keeps_routes == keeps_routes
  claim identical(result.bridges, real_bridges(scenario))

  var fleet = Fleet {
    city: scenario.city,
    bridges: real_bridges(scenario),
    signs: Set.of(scenario.signs),
    keeps_routes,
  }

  for number, flow in scenario.flows {
    usual = simulation.read_sign(flow.journey.from, flow.journey.guide)
      else panic("a scenario only has drivers who have a route")
    fleet.logs.push(FlowLog { journey: flow.journey })
    for departure in flow.departures(start, end) {
      driver = Driver.new(flow.journey.from, departure, usual.route)
      no_signs = driver.arrival(fleet.city, fleet.bridges) - departure
      fleet.due.get_or_insert(departure, []).push(fleet.cars.size)
      fleet.cars.push(Car { flow: number, departure, no_signs, driver })
    }
  }

  fleet
}

// Call this after each second of the simulation. Each driver who is at a junction then reads its
// sign, if it has one, and sets off for the next.
pub fn Fleet.pass_junctions(edit self, simulation: Simulation) {
  proved require simulation.city == @city

  numbers = @due.swap_remove(simulation.now()) else return
  for number in numbers {
    edit car = @cars[number]
    if @signs.has(car.driver.junction) {
      car.driver.follow(simulation.read_sign(car.driver.junction, @logs[car.flow].journey.guide))
    }

    car.drive_on(@city, @bridges, @keeps_routes)
    if not car.driver.has_arrived() { @due.get_or_insert(car.driver.time, []).push(number) }
  }
}

// The signs go dark, and each driver finishes the route that they have.
pub fn Fleet.finish(take self, referee: Referee) -> List<FlowLog> {
  claim every log in result {
    log.has_real_trips(old @city, old @bridges, old @keeps_routes)
  }

  var logs = take @logs
  for car in take @cars {
    edit log = logs[car.flow]
    hindsight = referee.best_of(@bridges, log.journey, car.departure).arrival - car.departure
    log.outcomes.push(car.finish(@city, @bridges, @keeps_routes, hindsight))
  }

  logs
}

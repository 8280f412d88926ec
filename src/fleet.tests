import random
import ./advice { Advice }
import ./arrivals { Hop }
import ./model { Model, quiet_time, random_faults, random_scenario }
import ./network { Faults }
import ./scenario { Event, Flow }
import ./survey { Survey, Window, run }

// What every sign shows in one second, by junction and then by destination.
data Snapshot { signs: List<List<Advice?>>, is_settled: Bool }

// A random day, with the bridges' plans and the signs recorded for each of its seconds.
data Day {
  scenario: Scenario,
  faults: Faults,
  window: Window,
  plans: List<Model>,
  snapshots: List<Snapshot>,
}

fn random_day(seed: u32) -> Day {
  var rng = random.new(seed)
  var scenario = random_scenario(edit rng)
  plans = List.filled_by(quiet_time, now => Model.new(scenario, now))
  for from in 0..scenario.city.junctions.size {
    if rng.chance(0.7) { scenario.signs.push(from) }
    for guide, to in scenario.city.destinations {
      if from == to or plans[0].routes(from, to).is_empty() { continue }
      first = rng.below(60)
      last = first + rng.below(quiet_time)
      scenario.flows.push(Flow {
        journey: Journey { from, guide },
        first,
        last,
        gap: rng.between(1, 7),
      })
    }
  }

  faults = random_faults(edit rng)
  window = Window {
    start: rng.below(40),
    end: rng.between(40, quiet_time),
    step: rng.between(1, 50),
  }

  Day { scenario, faults, window, plans, snapshots: record_signs(scenario, faults, window.end) }
}

fn record_signs(scenario: Scenario, faults: Faults, end: Time) -> List<Snapshot> {
  var simulation = Simulation.new(scenario, faults), snapshots = List<Snapshot>()
  simulation.warm_up()
  for now in 0..end {
    simulation.run_through(now)
    signs = List.filled_by(scenario.city.junctions.size, junction => {
      List.filled_by(
        scenario.city.destinations.size,
        guide => simulation.read_sign(junction, guide),
      )
    })

    snapshots.push(Snapshot { signs, is_settled: simulation.is_settled() })
  }

  snapshots
}

fn Day.survey(self) -> Survey { run(@scenario, @faults, @window, keeps_routes: true) }

fn Day.is_open(self, bridge: Size?, time: Int) -> Bool {
  bridge is some(number) and time < quiet_time and @plans[time].is_open(number, time)
}

// Returns none if there's no sign, or it's dark, or it shows no route.
fn Day.sign(self, junction: Int, guide: Int, time: Int) -> Advice? {
  if not @scenario.signs.has(junction) { return none }
  (try @snapshots.get(time)).signs[junction][guide]
}

// Drives one road, waiting a second at a time.
fn Day.drive(self, number: Int, edit time: Int) -> Leg {
  road = @scenario.city.roads[number]
  var wait = 0
  while @is_open(road.bridge, time + road.approach + wait) { wait += 1 }
  time += road.approach + wait + road.beyond
  Leg { hop: Hop { road: number, to: road.to }, wait }
}

fn Day.trip_length(self, roads: [Int], departure: Int) -> Int {
  var time = departure
  for road in roads { _ = @drive(road, edit time) }
  time - departure
}

fn Day.outcome(self, journey: Journey, departure: Int) -> Outcome {
  to = @scenario.city.destinations[journey.guide]
  no_openings = Model.new(Scenario { city: @scenario.city }, 0)
  usual = no_openings.best_route(journey.from, to, 0) else panic("a flow has a route")
  var roads = copy usual, at: Int = journey.from, time = departure, legs = List<Leg>()
  while at != to {
    if @sign(at, journey.guide, time) is some(advice) { roads = advice.route.map(hop => hop.road) }
    leg = @drive(roads.remove(0), edit time)
    at = leg.hop.to
    legs.push(leg)
  }

  lengths = no_openings.routes(journey.from, to).map(route => @trip_length(route, departure))
  Outcome {
    departure,
    with_signs: time - departure,
    no_signs: @trip_length(usual, departure),
    hindsight: lengths.sorted()[0],
    legs,
  }
}

test "every trip agrees with a model that tries every route" (seed: u32) {
  day = random_day(seed)
  expect day.survey().flows == day.scenario.flows.map(flow => {
    var log = FlowLog { journey: flow.journey }
    for time in day.window.start..day.window.end {
      if flow.first <= time <= flow.last and (time - flow.first) % flow.gap == 0 {
        log.outcomes.push(day.outcome(flow.journey, time))
      }
    }

    log
  })
}

test "drivers change nothing else, and keeping their routes changes no length" (seed: u32) {
  day = random_day(seed)
  var expected = day.survey()
  expect run(Scenario { ..day.scenario, flows: [] }, day.faults, day.window)
    == Survey { ..expected, flows: [] }

  for edit log in expected.flows {
    for edit outcome in log.outcomes { outcome.legs.clear() }
  }

  expect run(day.scenario, day.faults, day.window) == expected
}

test "a driver arrives when a settled sign said, unless there's more news" (seed: u32) {
  day = random_day(seed)
  for log in day.survey().flows {
    for outcome in log.outcomes {
      arrival = outcome.departure + outcome.with_signs
      var at: Int = log.journey.from, time = outcome.departure
      for leg in outcome.legs {
        if day.sign(at, log.journey.guide, time) is some(advice)
            and day.snapshots[time].is_settled
            and not day.scenario.events.any(
              event => time < event.time <= min(arrival, advice.arrival)
            ) {
          expect arrival == advice.arrival
        }

        at = leg.hop.to
        time += day.scenario.city.roads[leg.hop.road].seconds() + leg.wait
      }
    }
  }
}

// Whether the opening reaches this second, which has been put back if it was ever taken off.
fn Day.still_reaches(self, announced: Event, second: Int) -> Bool {
  var reaches = false
  for event in @scenario.events {
    if event.bridge != announced.bridge or event.opening != announced.opening { continue }
    match event.order {
      :announce(_, end) | :extend(end) => if second < end { reaches = true }
      :shorten(end) => if second >= end { reaches = false }
      :cancel => if second >= event.time { reaches = false }
    }
  }

  reaches
}

test "no driver waits for the part of an opening that was taken off" (seed: u32) {
  day = random_day(seed)
  for outcome in day.survey().flows.flat_map(log => log.outcomes) {
    var time = outcome.departure
    for leg in outcome.legs {
      road = day.scenario.city.roads[leg.hop.road]
      for second in time + road.approach..time + road.approach + leg.wait {
        expect day.scenario.events.any(event => {
          event.bridge == road.bridge
            and event.order is :announce(start, _)
            and start <= second
            and day.still_reaches(event, second)
        })
      }

      time += road.seconds() + leg.wait
    }
  }
}

// Small random cities, and a slow model of driving through them that shares no logic with the
// nodes.
import random
import ./city { City, Road }
import ./network { Faults, Outage }
import ./scenario { Event, Scenario }

// Every random opening is over, and every outage too, before this second.
pub const quiet_time = 260

// Lengths are short so that ties are common. Some junctions may be cut off, and some streets
// parallel.
pub fn random_city(edit rng: random.Rng) -> City {
  size = rng.between(2, 6)
  var city = City {
    junctions: List.filled_by(size, number => "J{number}"),
    bridges: [],
    roads: [],
    destinations: [0, size - 1],
  }

  for street in 0..rng.between(size, 2 * size) {
    from = rng.below(size)
    to = (from + rng.between(1, size - 1)) % size
    approach = rng.below(6)
    beyond = rng.between(if approach == 0 { 1 } else { 0 }, 5)
    bridge: Size? = if street == 0 or rng.chance(0.4) { city.bridges.size } else { none }
    if bridge is not none { city.bridges.push("B{street}") }
    city.roads.push(Road { from, to, approach, beyond, bridge })
    if rng.chance(0.8) {
      city.roads.push(Road { from: to, to: from, approach: beyond, beyond: approach, bridge })
    }
  }

  city
}

pub fn random_scenario(edit rng: random.Rng) -> Scenario {
  city = random_city(edit rng)
  var events = List<Event>()
  for boat in 0..rng.between(1, 8) {
    time = rng.below(120)
    start = time + rng.below(60)
    end = start + rng.between(1, 40)
    announced = Event {
      time,
      bridge: rng.below(city.bridges.size),
      opening: "boat{boat}",
      order: :announce(start, end),
    }

    events.push(announced)

    changed = rng.between(time, end)
    if rng.chance(0.4) {
      events.push(Event { ..announced, time: changed, order: :extend(end + rng.between(1, 40)) })
    }

    if rng.chance(0.4) {
      events.push(Event { ..announced, time: rng.between(changed, end), order: :cancel })
    }
  }

  start = rng.below(200)
  outage = Outage {
    node: :junction(rng.below(city.junctions.size)),
    start,
    end: start + rng.between(1, 50),
  }

  Scenario { city, events: events.sorted_by(event => event.time), outages: [outage] }
}

pub fn random_faults(edit rng: random.Rng) -> Faults {
  Faults {
    loss: [0, 10, 30, 60][rng.below(4)],
    duplicates: rng.below(50),
    max_delay: [1, 2, 6, 40][rng.below(4)],
    seed: rng.below(1000),
  }
}

data Closure { bridge: Int, name: Text, start: Int, end: Int }

pub type Model { city: City, closures: List<Closure> }

// The city with all that has been announced by `now`.
pub fn Model.new(scenario: Scenario, now: Int) -> Model {
  var closures = List<Closure>()
  for event in scenario.events.filter(event => event.time <= now) {
    match event.order {
      :announce(start, end) =>
        closures.push(Closure { bridge: event.bridge, name: event.opening, start, end })
      :extend(end) => for edit closure in closures {
        if closure.name == event.opening { closure.end = end }
      }
      :cancel => closures.retain(closure => closure.name != event.opening)
    }
  }

  Model { city: scenario.city, closures }
}

pub fn Model.drive(self, roads: [Int], departure: Int) -> Int {
  var time = departure
  for number in roads {
    road = @city.roads[number]
    time += road.approach
    while @closures.any(each => road.bridge == each.bridge and each.start <= time < each.end) {
      time += 1
    }

    time += road.beyond
  }

  time
}

// Tries every route that passes no junction twice.
pub fn Model.earliest(self, from: Int, to: Int, departure: Int, passed: [Int] = []) -> Int? {
  if from == to { return departure }
  var arrivals = List<Int>()
  for number, road in @city.roads {
    if road.from != from or passed.has(road.to) { continue }
    if @earliest(road.to, to, @drive([number], departure), passed + [from]) is some(arrival) {
      arrivals.push(arrival)
    }
  }

  arrivals.min()
}

// Small random cities, and a slow model of driving through them that shares no logic with the
// nodes.
import random
import ./advice { Verdict }
import ./bridge { Order }
import ./city { City, Road }
import ./messages { Node }
import ./network { Faults, Outage }
import ./scenario { Event, Scenario }

// Every random opening is over, and every outage too, before this second.
pub const quiet_time = 340

// Lengths are short so that ties are common. Some junctions may be cut off, and some streets
// parallel.
pub fn random_city(edit rng: random.Rng) -> City {
  size = rng.between(2, 6)
  var city = City {
    junctions: List.filled_by(size, number => "J{number}"),
    bridges: [],
    roads: [],
    destinations: [0, size - 1],
  }

  for street in 0..rng.between(size, 2 * size) {
    from = rng.below(size)
    to = (from + rng.between(1, size - 1)) % size
    approach = rng.below(6)
    beyond = rng.between(if approach == 0 { 1 } else { 0 }, 5)
    bridge: Size? = if street == 0 or rng.chance(0.4) { city.bridges.size } else { none }
    if bridge is not none { city.bridges.push("B{street}") }
    city.roads.push(Road { from, to, approach, beyond, bridge })
    if rng.chance(0.8) {
      city.roads.push(Road { from: to, to: from, approach: beyond, beyond: approach, bridge })
    }
  }

  city
}

pub fn random_scenario(edit rng: random.Rng) -> Scenario {
  city = random_city(edit rng)
  var events = List<Event>(), boats = List.filled(city.bridges.size, 0)
  for _ in 0..rng.between(1, 8) {
    // Each bridge counts its own boats, so different bridges use the same names.
    bridge = rng.below(city.bridges.size)
    boats[bridge] += 1
    events.append(random_opening(edit rng, bridge, "boat{boats[bridge]}"))
  }

  var outages = List<Outage>()
  for _ in 0..rng.between(1, 3) { outages.push(random_outage(edit rng, city)) }
  Scenario { city, events: events.sorted_by(event => event.time), outages }
}

// An announcement, up to three extensions and perhaps a cancellation, in order of time. Any number
// of shortenings may follow the announcement and each extension.
fn random_opening(edit rng: random.Rng, bridge: Size, name: Text) -> List<Event> {
  var time = rng.below(120)
  start = time + rng.below(60)
  var end = start + rng.between(1, 40)
  announced = Event { time, bridge, opening: name, order: :announce(start, end) }
  var events: List<Event> = [announced]
  for extensions in 0..=3 {
    while end > max(time, start + 1) and rng.chance(0.35) {
      time = random_change_time(edit rng, time, end - 1)
      soonest = max(time, start + 1)
      end = if rng.chance(0.3) { soonest } else { rng.between(soonest, end - 1) }
      events.push(Event { ..announced, time, order: :shorten(end) })
    }

    if extensions == 3 or not rng.chance(0.4) { break }
    time = random_change_time(edit rng, time, end)
    end += rng.between(1, 40)
    events.push(Event { ..announced, time, order: :extend(end) })
  }

  if rng.chance(0.4) {
    events.push(Event {
      ..announced,
      time: random_change_time(edit rng, time, end),
      order: :cancel,
    })
  }

  events
}

// Many changes come so soon after the last one that the two race through the network.
fn random_change_time(edit rng: random.Rng, last_change: Int, end: Int) -> Int {
  rng.between(last_change, if rng.chance(0.4) { min(last_change + 3, end) } else { end })
}

fn random_outage(edit rng: random.Rng, city: City) -> Outage {
  node: Node = if rng.chance(0.5) {
    :bridge(rng.below(city.bridges.size))
  } else {
    :junction(rng.below(city.junctions.size))
  }

  start = rng.below(200)
  Outage { node, start, end: start + rng.between(1, 50) }
}

test "random days have bridge outages, second extensions, and one name on two bridges" {
  var rng = random.new(1), days = List<Scenario>()
  for _ in 0..20 { days.push(random_scenario(edit rng)) }

  expect days.any(day => day.outages.any(outage => outage.node is :bridge(_)))
  expect days.any(day => day.events.any(event => {
    day.events.count(other => {
      other.order is :extend(_) and other.bridge == event.bridge and other.opening == event.opening
    }) >= 2
  }))

  expect days.any(day => day.events.any(event => {
    day.events.any(other => other.opening == event.opening and other.bridge != event.bridge)
  }))
}

test "a random shortening may be at once, and may race with each kind of change after it" {
  var rng = random.new(1), is_at_once = false, rivals = List<Order>()
  for _ in 0..100 {
    events = random_opening(edit rng, 0, "boat")
    for at, event in events {
      :shorten(end) = event.order else continue
      if end == event.time { is_at_once = true }
      if events.get(at + 1) is some(next) and next.time - event.time <= 3 {
        rivals.push(next.order)
      }
    }
  }

  expect is_at_once and rivals.has(:cancel)
  expect rivals.any(order => order is :extend(_)) and rivals.any(order => order is :shorten(_))
}

pub fn random_faults(edit rng: random.Rng) -> Faults {
  Faults {
    loss: [0, 10, 30, 60][rng.below(4)],
    duplicates: rng.below(50),
    max_delay: [1, 2, 6, 40][rng.below(4)],
    seed: rng.below(1000),
  }
}

data Closure { bridge: Int, name: Text, start: Int, end: Int }

fn Closure.is_subject_of(self, event: Event) -> Bool {
  @bridge == event.bridge and @name == event.opening
}

pub type Model { city: City, closures: List<Closure> }

// The city with all that has been announced by `now`.
pub fn Model.new(scenario: Scenario, now: Int) -> Model {
  var closures = List<Closure>()
  for event in scenario.events.filter(event => event.time <= now) {
    match event.order {
      :announce(start, end) =>
        closures.push(Closure { bridge: event.bridge, name: event.opening, start, end })
      :extend(end) | :shorten(end) => for edit closure in closures {
        if closure.is_subject_of(event) { closure.end = end }
      }
      :cancel => closures.retain(closure => not closure.is_subject_of(event))
    }
  }

  Model { city: scenario.city, closures }
}

// A bridge is open to boats whenever it is in either model.
pub fn Model.union(self, other: Model) -> Model {
  Model { city: @city, closures: @closures + other.closures }
}

// Each opening lasts only as long as it does in both models.
pub fn Model.intersection(self, other: Model) -> Model {
  closures = @closures.filter_map(own => {
    same =
      try other.closures.first_where(each => each.bridge == own.bridge and each.name == own.name)
    Closure { ..own, end: min(own.end, same.end) }
  })

  Model { city: @city, closures }
}

pub fn Model.is_open(self, bridge: Int, time: Int) -> Bool {
  @closures.any(each => each.bridge == bridge and each.start <= time < each.end)
}

pub fn Model.drive(self, roads: [Int], departure: Int) -> Int {
  var time = departure
  for number in roads {
    road = @city.roads[number]
    time += road.approach
    while road.bridge is some(bridge) and @is_open(bridge, time) { time += 1 }
    time += road.beyond
  }

  time
}

// Every route that passes no junction twice.
pub fn Model.routes(self, from: Int, to: Int, passed: [Int] = []) -> List<List<Int>> {
  if from == to { return [[]] }
  var routes = List<List<Int>>()
  for number, road in @city.roads {
    if road.from != from or passed.has(road.to) { continue }
    for rest in @routes(road.to, to, passed + [from]) { routes.push([number] + rest) }
  }

  routes
}

pub fn Model.driving(self, roads: [Int]) -> Int { roads.sum(road => @city.roads[road].seconds()) }

// A tie goes to less driving, and then to the street that's first in the file.
pub fn Model.best_route(self, from: Int, to: Int, departure: Int) -> List<Int>? {
  tries = @routes(from, to).map(roads => (@drive(roads, departure), @driving(roads), roads))
  (try tries.min()).2
}

pub fn Model.earliest(self, from: Int, to: Int, departure: Int) -> Int? {
  @routes(from, to).map(roads => @drive(roads, departure)).min()
}

pub fn Model.is_detour(self, from: Int, to: Int, roads: [Int]) -> Bool {
  @routes(from, to).any(other => @driving(other) < @driving(roads))
}

// All that a sign tells a driver.
pub data Directions { verdict: Verdict, roads: List<Int>, driving: Int, arrival: Int }

pub fn Model.directions(self, from: Int, to: Int, departure: Int) -> Directions? {
  @directions_by(try @best_route(from, to, departure), from, to, departure)
}

// The quickest route with no bridge. A tie goes to the street that's first in the file.
pub fn Model.directions_by_land(self, from: Int, to: Int, departure: Int) -> Directions? {
  routes = @routes(from, to).filter(roads => roads.all(road => @city.roads[road].bridge is none))
  (_, quickest) = try routes.map(roads => (@driving(roads), roads)).min()
  @directions_by(quickest, from, to, departure)
}

fn Model.directions_by(self, roads: [Int], from: Int, to: Int, departure: Int) -> Directions {
  arrival = @drive(roads, departure)
  driving = @driving(roads)
  verdict: Verdict = if @is_detour(from, to, roads) {
    :detour
  } else if arrival - departure == driving {
    :clear
  } else {
    :wait
  }

  Directions { verdict, roads, driving, arrival }
}

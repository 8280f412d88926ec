// Runs every bridge and junction of a scenario, a second at a time, on the simulated network.
import ./advice { Advice, sign_advice }
import ./bridge { Bridge }
import ./city { City }
import ./junction { Junction }
import ./land { LandRoutes }
import ./messages { Message, Outbox }
import ./network { Faults, Network }
import ./scenario { Event, Scenario }

pub type Simulation {
  pub readonly junctions: List<Junction>,
  pub readonly bridges: List<Bridge>,
  pub readonly network: Network,
  pub readonly land: List<LandRoutes>,  // in the order of City.destinations
  events: List<Event>,
  next_event: Size = 0,
  next_second: Size = 0,
  pub readonly city: ProofOnly<City>,
}
  claim @city.is_well_formed()
  claim @junctions.size == @city.junctions.size and @bridges.size == @city.bridges.size
  claim every number, junction in @junctions {
    junction.number == number and junction.city == @city and junction.is_good_from(@now())
  }

  claim every number, bridge in @bridges {
    bridge.outbox.owner == :bridge(number)
      and every road in @city.roads { road.bridge != number or bridge.listeners.has(road.from) }
  }

  claim @land.size == @city.destinations.size
  claim every guide, routes in @land {
    routes.city == @city and routes.destination == @city.destinations[guide]
  }

  // A node receives only what another node has sent to it.
  claim every message in @network.accepted { was_sent(message, @junctions, @bridges) }
  claim every junction in @junctions { has_own_mail(junction.outbox, @junctions, @bridges) }
  claim every bridge in @bridges { has_own_mail(bridge.outbox, @junctions, @bridges) }

pub spec fn was_sent(message: Message, junctions: [Junction], bridges: [Bridge]) -> Bool {
  match message.from {
    :junction(number) => number < junctions.size and junctions[number].outbox.sent.has(message)
    :bridge(number) => number < bridges.size and bridges[number].outbox.sent.has(message)
  }
}

pub spec fn has_own_mail(outbox: Outbox, junctions: [Junction], bridges: [Bridge]) -> Bool {
  every message in outbox.received {
    message.to == outbox.owner and was_sent(message, junctions, bridges)
  }
}

// The last second that has been run, or midnight at first.
pub fn Simulation.now(self) -> Int { max(@next_second - 1, 0) }

// The junctions start with empty tables.
pub fn Simulation.new(scenario: Scenario, faults: Faults) -> Simulation {
  require scenario.city.is_well_formed()
  claim result.city == scenario.city

  city = scenario.city
  Simulation {
    junctions: List.filled_by(city.junctions.size, number => Junction.new(number, city)),
    bridges: List.filled_by(
      city.bridges.size,
      number => Bridge.new(number, city.starts_of(road => road.bridge == number)),
    ),
    network: Network.new(faults, scenario.outages),
    land: city.destinations.map(destination => LandRoutes.new(city, destination)),
    events: scenario.events,
    city: proof_only(city),
  }
}

// Gives the junctions the tables that they'd have had from the night before, by letting them talk
// with no faults and no time passing.
pub fn Simulation.warm_up(edit self) {
  while not @is_settled() {
    for message in @tick_all() { @hand_over(message) }
  }
}

// Runs each second that hasn't been run yet, up to and including `time`.
pub fn Simulation.run_through(edit self, time: Int) {
  claim @now() == max((old self).now(), time) and @city == old @city

  while @next_second <= time {
    now = @next_second
    @next_second += 1
    @give_orders(now)
    for message in @network.deliver(now) { @hand_over(message) }
    for message in @tick_all() { @network.send(message, now) }
  }
}

// Whether all news so far has been acknowledged and worked in. Old copies may still be in flight.
pub fn Simulation.is_settled(self) -> Bool {
  @bridges.all(bridge => bridge.is_settled()) and @junctions.all(junction => junction.is_settled())
}

// What a junction's sign says now, for the destination that has the position `guide`.
pub fn Simulation.read_sign(self, junction: Size, guide: Size) -> Advice? {
  require junction < @junctions.size and guide < @junctions[junction].guides.size
  claim never panics
  claim terminates

  sign_advice(@junctions[junction].guides[guide].arrivals, @land[guide], junction, @now())
}

fn Simulation.give_orders(edit self, now: Int) {
  while @events.get(@next_event) is some(event) and event.time <= now {
    @bridges[event.bridge].carry_out(event.opening, event.order, now) catch _ {
      panic("a scenario only has orders that its bridges accept")
    }

    @next_event += 1
  }
}

fn Simulation.hand_over(edit self, message: Message) {
  proved require was_sent(message, @junctions, @bridges)
  claim every other: Message {
    was_sent(other, @junctions, @bridges) == was_sent(other, old @junctions, old @bridges)
  }

  match message.to {
    :junction(number) => @junctions[number].receive(message)
    :bridge(number) => @bridges[number].receive(message)
  }
}

fn Simulation.tick_all(edit self) -> List<Message> {
  claim every message in result { was_sent(message, @junctions, @bridges) }

  now = @now()
  var messages = List<Message>()
  for edit bridge in @bridges { messages.append(bridge.tick(now)) }
  for edit junction in @junctions { messages.append(junction.tick(now)) }
  messages
}

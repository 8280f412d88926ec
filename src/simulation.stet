// Runs every bridge and junction of a scenario, a second at a time, on the simulated network.
import ./bridge { Bridge }
import ./junction { Junction }
import ./messages { Message }
import ./network { Faults, Network }
import ./scenario { Event, Scenario }

pub type Simulation {
  pub readonly junctions: List<Junction>,
  pub readonly bridges: List<Bridge>,
  pub readonly network: Network,
  events: List<Event>,
  next_event: Size = 0,
  next_second: Size = 0,
}

// The junctions start with empty tables.
pub fn Simulation.new(scenario: Scenario, faults: Faults) -> Simulation {
  city = scenario.city
  Simulation {
    junctions: List.filled_by(city.junctions.size, number => Junction.new(number, city)),
    bridges: List.filled_by(
      city.bridges.size,
      number => Bridge.new(number, city.starts_of(road => road.bridge == number)),
    ),
    network: Network.new(faults, scenario.outages),
    events: scenario.events,
  }
}

// Gives the junctions the tables that they'd have had from the night before, by letting them talk
// with no faults and no time passing.
pub fn Simulation.warm_up(edit self) {
  while not @is_settled() {
    for message in @tick_all() { @hand_over(message) }
  }
}

// Runs each second that hasn't been run yet, up to and including `time`.
pub fn Simulation.run_through(edit self, time: Int) {
  while @next_second <= time {
    now = @next_second
    @give_orders(now)
    for message in @network.deliver(now) { @hand_over(message) }
    for message in @tick_all() { @network.send(message, now) }
    @next_second += 1
  }
}

// Whether all news so far has been acknowledged and worked in. Old copies may still be in flight.
pub fn Simulation.is_settled(self) -> Bool {
  @bridges.all(bridge => bridge.is_settled()) and @junctions.all(junction => junction.is_settled())
}

fn Simulation.give_orders(edit self, now: Int) {
  while @events.get(@next_event) is some(event) and event.time <= now {
    @bridges[event.bridge].carry_out(event.opening, event.order, now) catch _ {
      panic("a scenario only has orders that its bridges accept")
    }

    @next_event += 1
  }
}

fn Simulation.hand_over(edit self, message: Message) {
  match message.to {
    :junction(number) => @junctions[number].receive(message)
    :bridge(number) => @bridges[number].receive(message)
  }
}

fn Simulation.tick_all(edit self) -> List<Message> {
  var messages = List<Message>()
  for edit bridge in @bridges { messages.append(bridge.tick(@next_second)) }
  for edit junction in @junctions { messages.append(junction.tick(@next_second)) }
  messages
}

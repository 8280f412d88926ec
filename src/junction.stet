// The rules that a junction follows. It knows only its own roads, and what it's told by their
// bridges and by the junctions at their far ends.
part proofs/junction

import ./arrivals { Table }
import ./city { City }
import ./guide { Guide, was_told }
import ./knowledge { known_opening }
import ./messages { Message, Node, Outbox, last_about }
import ./openings { Opening, Schedule, combined }
import ./routes { has_simple_routes, is_simple_route, length }
import ./routing { Exit }
import ./spans { SpanSet }

pub type Junction {
  pub readonly number: Size,
  pub readonly exits: List<Exit>,
  pub readonly guides: List<Guide>,  // in the order of City.destinations
  pub readonly feeders: List<Size>,  // the junctions that have a road to this one
  pub readonly outbox: Outbox,
  pub readonly city: ProofOnly<City>,  // only for proofs
}
  claim every guide in @guides { guide.is_current(@number, @exits) }
  claim @outbox.owner == :junction(@number)
  claim are_exits_of(@exits, @number, @city)
  claim every road in @city.roads { road.to != @number or @feeders.has(road.from) }
  claim @guides.size == @city.destinations.size
    and every at, guide in @guides { guide.destination == @city.destinations[at] }

  // It holds the newest of all that it has received, and has passed on its own newest tables.
  claim every exit in @exits { knows_openings(exit, @outbox.received) }
  claim every at, guide in @guides { guide.holds_newest(at, @number, @exits, @outbox.received) }
  claim every at, guide in @guides { guide.is_published(at, @feeders, @outbox.posted) }

  // Every route that it shows, sends or has been sent is real and has no circle.
  claim every guide in @guides {
    has_simple_routes(@city, @number, guide.arrivals, guide.destination)
  }

  claim every message in @outbox.posted { carries_simple_routes(@city, message) }
  claim every message in @outbox.received { carries_simple_routes(@city, message) }

pub fn Junction.new(number: Size, city: City) -> Junction {
  claim result.number == number and result.city == city and result.is_good_from(0)
  claim result.outbox.sent.size == 0 and result.outbox.received.size == 0

  var exits = List<Exit>()
  for at, road in city.roads {
    if road.from == number {
      exits.push(Exit { number: at, road, schedule: Schedule.new() })
    }
  }

  guides = city.destinations.map(destination => Guide.new(destination, exits.size))
  feeders = city.starts_of(road => road.to == number)
  Junction {
    number,
    exits,
    guides,
    feeders,
    outbox: Outbox.new(:junction(number)),
    city: proof_only(city),
  }
}

pub fn Junction.receive(edit self, message: Message) {
  proved require carries_simple_routes(@city, message)
  claim @number == old @number and @city == old @city and @outbox.sent == (old @outbox).sent
  claim @outbox.received == (old @outbox).received + [message]
  claim every at, guide in old @guides { @guides.get(at)?.refreshed_at == guide.refreshed_at }

  // A table is taken, unless it's a repeat or has been overtaken, and then it changes no guide.
  claim if message.body is :arrivals(_, _) { @is_overtaken(message) }
  claim if (old self).is_overtaken(message) { @guides == old @guides }

  // No message undoes a cancellation, or a change that the bridge made after sending it.
  claim keeps_cancellations(old @exits, @exits) and keeps_openings(old @exits, @exits)
  claim if message.from is :bridge(bridge) and message.body is :notice(name, :canceled) {
    every exit in @exits {
      if exit.road.bridge == bridge { exit.schedule.is_canceled(name) }
    }
  }

  @outbox.acknowledge(message)
  match (message.from, message.body) {
    (:bridge(bridge), :notice(name, opening)) => {
      affected = hear_notice(edit @exits, bridge, name, opening)
      for edit guide in @guides { guide.stale.add_all(affected) }
    }
    (:junction(neighbor), :arrivals(guide, arrivals)) =>
      @guides[guide].hear_table(@number, @exits, neighbor, message.serial, arrivals)
    (_, :receipt) => {}
    else => panic("only bridges send notices, and only junctions send tables")
  }
}

// Returns the departures that the notice may have changed.
fn hear_notice(edit exits: [Exit], bridge: Size, name: Text, opening: Opening) -> SpanSet {
  claim keeps_openings(old exits, exits)
  claim every at, exit in old exits {
    every time: Int {
      result.covers(time) or exits[at].far_end(time) == exit.far_end(time)
    }
  }

  claim every at, exit in old exits {
    every other: Text {
      exits[at].schedule.openings.get(other)
        == if exit.road.bridge == bridge and other == name {
          combined(exit.schedule.openings.get(name) else opening, opening)
        } else {
          exit.schedule.openings.get(other)
        }
    }
  }

  var affected = SpanSet.new()
  for edit exit in exits {
    invariant keeps_openings(old exits, exits)

    if exit.road.bridge == bridge { affected.add_all(exit.learn(name, opening)) }
  }

  affected
}

// Works in this second's news, and returns the messages to send.
pub fn Junction.tick(edit self, now: Int) -> List<Message> {
  require now >= 0
  proved require @is_good_from(now)
  claim identical(@exits, old @exits)
  claim @number == old @number and @city == old @city
  claim @outbox.received == (old @outbox).received and @outbox.sent == (old @outbox).sent + result
  claim @is_good_from(now)
  claim every guide in @guides { not guide.is_stale() }

  for at, edit guide in @guides {
    invariant every other, each in @guides {
      each.holds_newest(other, @number, @exits, @outbox.received)
    }

    invariant every each in @guides {
      has_simple_routes(@city, @number, each.arrivals, each.destination)
    }

    invariant every message in @outbox.posted { carries_simple_routes(@city, message) }

    proof new_routes_are_simple(@city, @number, @exits, guide, at, @outbox.received)
    if guide.is_stale() and guide.refresh(@number, @exits, now) {
      publish(edit @outbox, @feeders, at, guide.arrivals, now)
    }
  }

  @outbox.take_due(now)
}

fn publish(edit outbox: Outbox, feeders: [Size], guide: Size, arrivals: Table, now: Int) {
  claim outbox.owner == (old outbox).owner
  claim outbox.sent == (old outbox).sent and outbox.received == (old outbox).received
  claim every feeder in feeders { was_told(outbox.posted, feeder, guide, arrivals) }
  claim keeps_other_guides((old outbox).posted, outbox.posted, guide)
  claim adds_only((old outbox).posted, outbox.posted, guide, arrivals)

  frozen = Frozen.of(arrivals)
  for feeder in feeders {
    outbox.post(:junction(feeder), :arrivals(guide, frozen), now)
  }
}

pub fn Junction.is_settled(self) -> Bool {
  @outbox.is_empty() and not @guides.any(guide => guide.is_stale())
}

// The rest are terms for the claims above.

pub spec fn carries_simple_routes(city: City, message: Message) -> Bool {
  :junction(sender) = message.from else return true
  :arrivals(guide, arrivals) = message.body else return true
  city.destinations.get(guide) is some(end) and has_simple_routes(city, sender, arrivals, end)
}

// They're all the roads out of the junction, in the order of the file.
pub spec fn are_exits_of(exits: [Exit], junction: Size, city: City) -> Bool {
  (every exit in exits {
    city.roads.get(exit.number) == exit.road and exit.road.from == junction
  })
    and (every j in 0..exits.size {
      every i in 0..j { exits[i].number < exits[j].number }
    })
    and every number, road in city.roads {
      road.from != junction or exits.any(exit => exit.number == number)
    }
}

// None of its tables has left out the departures from `now` on.
pub spec fn Junction.is_good_from(self, now: Int) -> Bool {
  every guide in @guides { guide.refreshed_at <= now }
}

pub spec fn knows_openings(exit: Exit, received: [Message]) -> Bool {
  every name: Text {
    exit.schedule.openings.get(name) == known_opening(received, exit.road.bridge, name)
  }
}

// Every opening that was known to be canceled still is.
pub spec fn keeps_cancellations(before: [Exit], after: [Exit]) -> Bool {
  after.size == before.size and every at in 0..before.size {
    every name: Text {
      if before[at].schedule.is_canceled(name) { after[at].schedule.is_canceled(name) }
    }
  }
}

// Late news hasn't undone a later change to an opening, whether a cancellation or any other.
pub spec fn keeps_openings(before: [Exit], after: [Exit]) -> Bool {
  after.size == before.size and every at in 0..before.size {
    after[at].number == before[at].number
      and after[at].road == before[at].road
      and after[at].schedule.remembers(before[at].schedule)
  }
}

// The junction already has this table from its sender, or a later one.
pub spec fn Junction.is_overtaken(self, message: Message) -> Bool {
  :arrivals(guide, _) = message.body else return false
  guide < @guides.size and every at, exit in @exits {
    if message.from == :junction(exit.road.to) {
      @guides[guide].serials.get(at) is some(seen) and message.serial <= seen
    }
  }
}

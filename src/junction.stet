// The rules that a junction follows. It knows only its own roads, and what it's told by their
// bridges and by the junctions at their far ends.
part proofs/junction

import ./arrivals { Hop, Table, passes }
import ./city { City }
import ./knowledge { known_opening, newest_table }
import ./messages { Message, Node, Outbox, last_about }
import ./openings { Opening, Schedule, combined }
import ./routes { has_simple_routes, is_simple_route, length }
import ./routing { Exit, is_best_except, is_made_from, revise_table }
import ./spans { SpanSet }
import ./times { end_of_time }

// What a junction keeps for one destination.
pub data Guide {
  destination: Size,
  arrivals: Table,
  onward: List<Table>,  // for each exit, the usable part of the table at its far end
  serials: List<Int>,   // for each exit, the message that its table came in
  stale: SpanSet,       // the departures for which `arrivals` may not allow for the news yet
  refreshed_at: Size = 0,
}

pub fn Guide.is_stale(self) -> Bool { not @stale.spans.is_empty() }

// Where it isn't stale, the table is the best that can be made of what the junction has heard.
pub spec fn Guide.is_current(self, junction: Size, exits: [Exit]) -> Bool {
  if @destination == junction {
    @is_stale() or @arrivals.has_arrived(@refreshed_at)
  } else {
    is_best_except(@arrivals, @stale, exits, @onward, @refreshed_at)
  }
}

// For each exit, the guide holds the newest table that has come from its far end.
pub spec fn Guide.holds_newest(
  self,
  position: Int,
  junction: Size,
  exits: [Exit],
  received: [Message],
) -> Bool {
  @onward.size == @serials.size == exits.size and every at, exit in exits {
    if newest_table(received, exit.road.to, position) is some(newest) {
      @serials[at] == newest.serial
        and newest.body is :arrivals(_, whole)
        and @onward[at].is_usable_part(whole, junction)
    } else {
      @serials[at] == 0 and @onward[at].rows.size == 0
    }
  }
}

// The last table that the feeder was sent for this guide is `arrivals`.
pub spec fn was_told(posted: [Message], feeder: Size, guide: Size, arrivals: Table) -> Bool {
  last = last_about(posted, :junction(feeder), :guide(guide)) else return arrivals.rows.size == 0
  last.body is :arrivals(_, whole) and whole.rows == arrivals.rows
}

pub spec fn Guide.is_published(self, position: Size, feeders: [Size], posted: [Message]) -> Bool {
  every feeder in feeders { was_told(posted, feeder, position, @arrivals) }
}

pub type Junction {
  pub readonly number: Size,
  pub readonly exits: List<Exit>,
  pub readonly guides: List<Guide>,  // in the order of City.destinations
  pub readonly feeders: List<Size>,  // the junctions that have a road to this one
  pub readonly outbox: Outbox,
  pub readonly city: ProofOnly<City>,  // only for proofs
}
  claim every guide in @guides { guide.is_current(@number, @exits) }
  claim @outbox.owner == :junction(@number)
  claim are_exits_of(@exits, @number, @city)
  claim every road in @city.roads { road.to != @number or @feeders.has(road.from) }
  claim @guides.size == @city.destinations.size
    and every at, guide in @guides { guide.destination == @city.destinations[at] }

  // It holds the newest of all that it has received, and has passed on its own newest tables.
  claim every exit in @exits { knows_openings(exit, @outbox.received) }
  claim every at, guide in @guides { guide.holds_newest(at, @number, @exits, @outbox.received) }
  claim every at, guide in @guides { guide.is_published(at, @feeders, @outbox.posted) }

  // Every route that it shows, sends or has been sent is real and has no circle.
  claim every guide in @guides {
    has_simple_routes(@city, @number, guide.arrivals, guide.destination)
  }

  claim every message in @outbox.posted { carries_simple_routes(@city, message) }
  claim every message in @outbox.received { carries_simple_routes(@city, message) }

pub spec fn carries_simple_routes(city: City, message: Message) -> Bool {
  :junction(sender) = message.from else return true
  :arrivals(guide, arrivals) = message.body else return true
  city.destinations.get(guide) is some(end) and has_simple_routes(city, sender, arrivals, end)
}

// They're all the roads out of the junction, in the order of the file.
pub spec fn are_exits_of(exits: [Exit], junction: Size, city: City) -> Bool {
  (every exit in exits {
    city.roads.get(exit.number) == exit.road and exit.road.from == junction
  })
    and (every j in 0..exits.size {
      every i in 0..j { exits[i].number < exits[j].number }
    })
    and every number, road in city.roads {
      road.from != junction or exits.any(exit => exit.number == number)
    }
}

// None of its tables has left out the departures from `now` on.
pub spec fn Junction.is_good_from(self, now: Int) -> Bool {
  every guide in @guides { guide.refreshed_at <= now }
}

pub spec fn knows_openings(exit: Exit, received: [Message]) -> Bool {
  every name: Text {
    exit.schedule.openings.get(name) == known_opening(received, exit.road.bridge, name)
  }
}

// Every opening that was known to be canceled still is.
pub spec fn keeps_cancellations(before: [Exit], after: [Exit]) -> Bool {
  after.size == before.size and every at in 0..before.size {
    every name: Text {
      if before[at].schedule.is_canceled(name) { after[at].schedule.is_canceled(name) }
    }
  }
}

// In particular, late news hasn't undone a later change to an opening.
pub spec fn keeps_openings(before: [Exit], after: [Exit]) -> Bool {
  after.size == before.size and every at in 0..before.size {
    after[at].number == before[at].number
      and after[at].road == before[at].road
      and after[at].schedule.remembers(before[at].schedule)
  }
}

// The junction already has this table from its sender, or a later one.
pub spec fn Junction.is_overtaken(self, message: Message) -> Bool {
  :arrivals(guide, _) = message.body else return false
  guide < @guides.size and every at, exit in @exits {
    if message.from == :junction(exit.road.to) {
      @guides[guide].serials.get(at) is some(seen) and message.serial <= seen
    }
  }
}

pub fn Junction.new(number: Size, city: City) -> Junction {
  claim result.number == number and result.city == city and result.is_good_from(0)
  claim result.outbox.sent.size == 0 and result.outbox.received.size == 0

  var exits = List<Exit>()
  for at, road in city.roads {
    if road.from == number {
      exits.push(Exit { number: at, road, schedule: Schedule.new() })
    }
  }

  guides = city.destinations.map(destination => Guide {
    destination,
    arrivals: Table.new(),
    onward: List.filled(exits.size, Table.new()),
    serials: List.filled(exits.size, 0),
    stale: SpanSet.of(0, end_of_time + 1),
  })

  feeders = city.starts_of(road => road.to == number)
  Junction {
    number,
    exits,
    guides,
    feeders,
    outbox: Outbox.new(:junction(number)),
    city: proof_only(city),
  }
}

pub fn Junction.receive(edit self, message: Message) {
  proved require carries_simple_routes(@city, message)
  claim @number == old @number and @city == old @city and @outbox.sent == (old @outbox).sent
  claim @outbox.received == (old @outbox).received + [message]
  claim every at, guide in old @guides { @guides.get(at)?.refreshed_at == guide.refreshed_at }

  // A table is taken, unless it's a repeat or has been overtaken, and then it changes no guide.
  claim if message.body is :arrivals(_, _) { @is_overtaken(message) }
  claim if (old self).is_overtaken(message) { @guides == old @guides }

  // No message undoes a cancellation, or a change that the bridge made after sending it.
  claim keeps_cancellations(old @exits, @exits) and keeps_openings(old @exits, @exits)
  claim if message.from is :bridge(bridge) and message.body is :notice(name, :canceled) {
    every exit in @exits {
      if exit.road.bridge == bridge { exit.schedule.is_canceled(name) }
    }
  }

  @outbox.acknowledge(message)
  match (message.from, message.body) {
    (:bridge(bridge), :notice(name, opening)) => {
      affected = hear_notice(edit @exits, bridge, name, opening)
      for edit guide in @guides { guide.stale.add_all(affected) }
    }
    (:junction(neighbor), :arrivals(guide, arrivals)) =>
      @guides[guide].hear_table(@number, @exits, neighbor, message.serial, arrivals)
    (_, :receipt) => {}
    else => panic("only bridges send notices, and only junctions send tables")
  }
}

// Returns the departures that the notice may have changed.
fn hear_notice(edit exits: [Exit], bridge: Size, name: Text, opening: Opening) -> SpanSet {
  claim keeps_cancellations(old exits, exits) and keeps_openings(old exits, exits)
  claim every at, exit in old exits {
    every time: Int {
      result.covers(time) or exits[at].far_end(time) == exit.far_end(time)
    }
  }

  claim every at, exit in old exits {
    every other: Text {
      exits[at].schedule.openings.get(other)
        == if exit.road.bridge == bridge and other == name {
          combined(exit.schedule.openings.get(name) else opening, opening)
        } else {
          exit.schedule.openings.get(other)
        }
    }
  }

  var affected = SpanSet.new()
  for edit exit in exits {
    invariant keeps_cancellations(old exits, exits) and keeps_openings(old exits, exits)

    if exit.road.bridge == bridge { affected.add_all(exit.learn(name, opening)) }
  }

  affected
}

// A table that was overtaken is ignored, since it may allow for an opening that's been canceled.
fn Guide.hear_table(
  edit self,
  junction: Size,
  exits: [Exit],
  neighbor: Size,
  serial: Int,
  arrivals: Table,
) {
  proved require every part in @onward {
    every row in part.rows { not passes(row.route.value, junction) }
  }

  proved require @is_current(junction, exits)
  claim @is_current(junction, exits)
  claim @serials != old @serials or identical(self, old self)
  claim every at, seen in old @serials {
    if serial > seen and exits.get(at)?.road.to == neighbor {
      @serials.get(at) == serial
        and @onward.get(at) is some(part)
        and part.is_usable_part(arrivals, junction)
    } else {
      @serials.get(at) == seen and @onward.get(at) == (old @onward).get(at)
    }
  }

  for at, exit in exits {
    invariant @is_current(junction, exits)

    if exit.road.to != neighbor or serial <= @serials[at] { continue }
    @serials[at] = serial
    usable = arrivals.avoiding(junction, known: @onward[at])
    mark_stale(edit @stale, exit, usable.differences(@onward[at]))
    @onward[at] = usable
  }
}

// Adds the departures that would get to the exit's far end in one of the `changed` seconds.
fn mark_stale(edit stale: SpanSet, exit: Exit, changed: SpanSet) {
  claim every time: Int {
    if (old stale).covers(time) or changed.covers(exit.far_end(time)) { stale.covers(time) }
  }

  claim if (old stale).spans.size > 0 { stale.spans.size > 0 }

  for span in changed.spans {
    affected = exit.departures_reaching(span)
    stale.add(affected.start, affected.end)
  }
}

// Works in this second's news, and returns the messages to send.
pub fn Junction.tick(edit self, now: Int) -> List<Message> {
  require now >= 0
  proved require @is_good_from(now)
  claim identical(@exits, old @exits)
  claim @number == old @number and @city == old @city
  claim @outbox.received == (old @outbox).received and @outbox.sent == (old @outbox).sent + result
  claim @is_good_from(now)
  claim every guide in @guides { not guide.is_stale() }

  for at, edit guide in @guides {
    invariant every other, each in @guides {
      each.holds_newest(other, @number, @exits, @outbox.received)
    }

    invariant every each in @guides {
      has_simple_routes(@city, @number, each.arrivals, each.destination)
    }

    invariant every message in @outbox.posted { carries_simple_routes(@city, message) }

    proof new_routes_are_simple(@city, @number, @exits, guide, at, @outbox.received)
    if guide.is_stale() and guide.refresh(@number, @exits, now) {
      publish(edit @outbox, @feeders, at, guide.arrivals, now)
    }
  }

  @outbox.take_due(now)
}

fn publish(edit outbox: Outbox, feeders: [Size], guide: Size, arrivals: Table, now: Int) {
  claim outbox.owner == (old outbox).owner
  claim outbox.sent == (old outbox).sent and outbox.received == (old outbox).received
  claim every feeder in feeders { was_told(outbox.posted, feeder, guide, arrivals) }
  claim keeps_other_guides((old outbox).posted, outbox.posted, guide)
  claim adds_only((old outbox).posted, outbox.posted, guide, arrivals)

  frozen = Frozen.of(arrivals)
  for feeder in feeders {
    outbox.post(:junction(feeder), :arrivals(guide, frozen), now)
  }
}

// Returns whether anything changed for a driver who has yet to leave. If not, the news stops here.
fn Guide.refresh(edit self, junction: Size, exits: [Exit], now: Int) -> Bool {
  require now >= 0
  proved require @is_current(junction, exits) and @refreshed_at <= now
  claim not @is_stale() and @is_current(junction, exits)
  claim result or @arrivals == old @arrivals
  claim if result {
    every row in @arrivals.rows {
      if @destination == junction {
        row.route.value.size == 0 and row.driving == 0
      } else {
        (old @arrivals).has_route_of(row) or is_made_from(row, exits, @onward)
      }
    }
  }

  stale = replace(edit @stale, SpanSet.new())
  @refreshed_at = now
  if @destination == junction {
    if @arrivals == Table.at_destination() { return false }
    @arrivals = Table.at_destination()
  } else {
    @arrivals = revise_table(@arrivals, stale, exits, @onward, now) else return false
  }

  true
}

pub fn Junction.is_settled(self) -> Bool {
  @outbox.is_empty() and not @guides.any(guide => guide.is_stale())
}

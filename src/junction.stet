// The rules that a junction follows. It knows only its own roads, and what it's told by their
// bridges and by the junctions at their far ends.
import ./arrivals { Table }
import ./city { City }
import ./messages { Message, Outbox }
import ./openings { Opening, Schedule }
import ./routing { Exit, build_table, is_best_table }

// What a junction keeps for one destination.
pub data Guide {
  destination: Size,
  arrivals: Table,
  onward: List<Table>,  // for each exit, the usable part of the table at its far end
  serials: List<Int>,   // for each exit, the message that its table came in
  is_stale: Bool,       // whether there's news that `arrivals` doesn't allow for yet
  refreshed_at: Int = 0,
}

// The table is the best that can be made of what the junction has heard.
pub spec fn Guide.is_current(self, junction: Size, exits: [Exit]) -> Bool {
  if @destination == junction {
    @arrivals.has_arrived(@refreshed_at)
  } else {
    is_best_table(@arrivals, exits, @onward, @refreshed_at)
  }
}

pub type Junction {
  pub readonly number: Size,
  pub readonly exits: List<Exit>,
  pub readonly guides: List<Guide>,  // in the order of City.destinations
  feeders: List<Size>,               // the junctions that have a road to this one
  outbox: Outbox,
}
  claim every guide in @guides { guide.is_stale or guide.is_current(@number, @exits) }

// Every opening that was known to be canceled still is.
pub spec fn keeps_cancellations(before: [Exit], after: [Exit]) -> Bool {
  after.size == before.size and every at in 0..before.size {
    every name: Text {
      if before[at].schedule.is_canceled(name) { after[at].schedule.is_canceled(name) }
    }
  }
}

// In particular, a late announcement hasn't undone an extension.
pub spec fn keeps_openings(before: [Exit], after: [Exit]) -> Bool {
  after.size == before.size and every at in 0..before.size {
    after[at].number == before[at].number
      and after[at].road == before[at].road
      and after[at].schedule.remembers(before[at].schedule)
  }
}

// The junction already has this table from its sender, or a later one.
pub spec fn Junction.is_overtaken(self, message: Message) -> Bool {
  :arrivals(guide, _) = message.body else return false
  guide < @guides.size and every at, exit in @exits {
    if message.from == :junction(exit.road.to) {
      @guides[guide].serials.get(at) is some(seen) and message.serial <= seen
    }
  }
}

pub fn Junction.new(number: Size, city: City) -> Junction {
  var exits = List<Exit>()
  for at, road in city.roads {
    if road.from == number {
      exits.push(Exit { number: at, road, schedule: Schedule.new() })
    }
  }

  guides = city.destinations.map(destination => Guide {
    destination,
    arrivals: Table.new(),
    onward: List.filled(exits.size, Table.new()),
    serials: List.filled(exits.size, 0),
    is_stale: true,
  })

  feeders = city.starts_of(road => road.to == number)
  Junction { number, exits, guides, feeders, outbox: Outbox.new(:junction(number)) }
}

pub fn Junction.receive(edit self, message: Message) {
  claim keeps_cancellations(old @exits, @exits) and keeps_openings(old @exits, @exits)
  claim if message.body is :arrivals(_, _) { @is_overtaken(message) }
  claim if (old self).is_overtaken(message) { @guides == old @guides }
  claim if message.from is :bridge(bridge) and message.body is :notice(name, :canceled) {
    every exit in @exits {
      if exit.road.bridge == bridge { exit.schedule.is_canceled(name) }
    }
  }

  @outbox.acknowledge(message)
  match (message.from, message.body) {
    (:bridge(bridge), :notice(name, opening)) => @hear_notice(bridge, name, opening)
    (:junction(neighbor), :arrivals(guide, arrivals)) =>
      @guides[guide].hear_table(@exits, neighbor, message.serial, arrivals.avoiding(@number))
    (_, :receipt) => {}
    else => panic("only bridges send notices, and only junctions send tables")
  }
}

fn Junction.hear_notice(edit self, bridge: Size, name: Text, opening: Opening) {
  claim keeps_cancellations(old @exits, @exits) and keeps_openings(old @exits, @exits)
  claim if opening is :canceled {
    every exit in @exits {
      if exit.road.bridge == bridge { exit.schedule.is_canceled(name) }
    }
  }

  for edit exit in @exits {
    if exit.road.bridge == bridge and exit.schedule.learn(name, opening) {
      for edit guide in @guides { guide.is_stale = true }
    }
  }
}

// A table that was overtaken is ignored, since it may allow for an opening that's been canceled.
fn Guide.hear_table(edit self, exits: [Exit], neighbor: Size, serial: Int, arrivals: Table) {
  claim @is_stale or identical(self, Guide { ..old self, serials: @serials })
  claim every at, seen in old @serials {
    if serial > seen and exits.get(at)?.road.to == neighbor {
      @serials.get(at) == serial and @onward.get(at) == arrivals
    } else {
      @serials.get(at) == seen and @onward.get(at) == (old @onward).get(at)
    }
  }

  for at, exit in exits {
    if exit.road.to != neighbor or serial <= @serials[at] { continue }
    @serials[at] = serial
    if @onward[at] != arrivals {
      @onward[at] = arrivals
      @is_stale = true
    }
  }
}

// Works in this second's news, and returns the messages to send.
pub fn Junction.tick(edit self, now: Int) -> List<Message> {
  require now >= 0
  claim identical(@exits, old @exits)
  claim every guide in @guides { not guide.is_stale }

  for at, edit guide in @guides {
    if guide.is_stale and guide.refresh(@number, @exits, now) {
      arrivals = Frozen.of(guide.arrivals)
      for feeder in @feeders {
        @outbox.post(:junction(feeder), :arrivals(at, arrivals), now)
      }
    }
  }

  @outbox.take_due(now)
}

// Returns whether anything changed for a driver who has yet to leave. If not, the news stops here.
fn Guide.refresh(edit self, junction: Size, exits: [Exit], now: Int) -> Bool {
  require now >= 0
  claim not @is_stale and @is_current(junction, exits)

  fresh = if @destination == junction {
    Table.at_destination().starting_at(now)
  } else {
    build_table(exits, @onward, now)
  }

  @is_stale = false
  @refreshed_at = now
  if @arrivals.starting_at(now) == fresh { return false }
  @arrivals = fresh
  true
}

pub fn Junction.is_settled(self) -> Bool {
  @outbox.is_empty() and not @guides.any(guide => guide.is_stale)
}

// What a junction keeps for one destination: its own table, the neighbors' tables that it's made
// from, and the departures that news has put in doubt. Elsewhere, a number that's called `guide` is
// a position in Junction.guides, which is also the destination's in City.destinations.
import ./arrivals { Table, passes }
import ./knowledge { newest_table }
import ./messages { Message, last_about }
import ./routing { Exit, is_best_except, is_made_from, revise_table }
import ./spans { SpanSet }
import ./times { end_of_time }

pub data Guide {
  destination: Size,  // a junction
  arrivals: Table,
  onward: List<Table>,  // for each exit, the usable part of the table at its far end
  serials: List<Int>,   // for each exit, the message that its table came in
  stale: SpanSet,       // the departures for which `arrivals` may not allow for the news yet
  refreshed_at: Size = 0,
}

// It has heard nothing yet, and has every departure still to work out.
pub fn Guide.new(destination: Size, exit_count: Size) -> Guide {
  Guide {
    destination,
    arrivals: Table.new(),
    onward: List.filled(exit_count, Table.new()),
    serials: List.filled(exit_count, 0),
    stale: SpanSet.of(0, end_of_time + 1),
  }
}

pub fn Guide.is_stale(self) -> Bool { not @stale.spans.is_empty() }

// A table that was overtaken is ignored, since it may allow for an opening that's been canceled.
pub fn Guide.hear_table(
  edit self,
  junction: Size,
  exits: [Exit],
  neighbor: Size,
  serial: Int,
  arrivals: Table,
) {
  proved require every part in @onward {
    every row in part.rows { not passes(row.route.value, junction) }
  }

  proved require @is_current(junction, exits)
  claim @is_current(junction, exits)
  claim @serials != old @serials or identical(self, old self)
  claim every at, seen in old @serials {
    if serial > seen and exits.get(at)?.road.to == neighbor {
      @serials.get(at) == serial
        and @onward.get(at) is some(part)
        and part.is_usable_part(arrivals, junction)
    } else {
      @serials.get(at) == seen and @onward.get(at) == (old @onward).get(at)
    }
  }

  for at, exit in exits {
    invariant @is_current(junction, exits)

    if exit.road.to != neighbor or serial <= @serials[at] { continue }
    @serials[at] = serial
    usable = arrivals.avoiding(junction, known: @onward[at])
    mark_stale(edit @stale, exit, usable.differences(@onward[at]))
    @onward[at] = usable
  }
}

// Adds the departures that would get to the exit's far end in one of the `changed` seconds.
fn mark_stale(edit stale: SpanSet, exit: Exit, changed: SpanSet) {
  claim every time: Int {
    if (old stale).covers(time) or changed.covers(exit.far_end(time)) { stale.covers(time) }
  }

  // A stale guide stays stale, which is all that Guide.is_current knows of a destination's own
  // guide until it has its first table.
  claim if (old stale).spans.size > 0 { stale.spans.size > 0 }

  for span in changed.spans {
    affected = exit.departures_reaching(span)
    stale.add(affected.start, affected.end)
  }
}

// Returns whether anything changed for a driver who has yet to leave. If not, the news stops here.
pub fn Guide.refresh(edit self, junction: Size, exits: [Exit], now: Int) -> Bool {
  require now >= 0
  proved require @is_current(junction, exits) and @refreshed_at <= now
  claim not @is_stale() and @is_current(junction, exits)
  claim result or @arrivals == old @arrivals
  claim if result {
    every row in @arrivals.rows {
      if @destination == junction {
        row.route.value.size == 0 and row.driving == 0
      } else {
        (old @arrivals).has_route_of(row) or is_made_from(row, exits, @onward)
      }
    }
  }

  stale = replace(edit @stale, SpanSet.new())
  @refreshed_at = now
  if @destination == junction {
    if @arrivals == Table.at_destination() { return false }
    @arrivals = Table.at_destination()
  } else {
    @arrivals = revise_table(@arrivals, stale, exits, @onward, now) else return false
  }

  true
}

// The rest are terms for the claims above, and for those on Junction.

// Where it isn't stale, the table is the best that can be made of what the junction has heard.
pub spec fn Guide.is_current(self, junction: Size, exits: [Exit]) -> Bool {
  if @destination == junction {
    @is_stale() or @arrivals.has_arrived(@refreshed_at)
  } else {
    is_best_except(@arrivals, @stale, exits, @onward, @refreshed_at)
  }
}

// For each exit, the guide holds the newest table that has come from its far end.
pub spec fn Guide.holds_newest(
  self,
  position: Int,
  junction: Size,
  exits: [Exit],
  received: [Message],
) -> Bool {
  @onward.size == @serials.size == exits.size and every at, exit in exits {
    if newest_table(received, exit.road.to, position) is some(newest) {
      @serials[at] == newest.serial
        and newest.body is :arrivals(_, whole)
        and @onward[at].is_usable_part(whole, junction)
    } else {
      @serials[at] == 0 and @onward[at].rows.size == 0
    }
  }
}

// The last table that the feeder was sent for this guide is `arrivals`.
pub spec fn was_told(posted: [Message], feeder: Size, guide: Size, arrivals: Table) -> Bool {
  last = last_about(posted, :junction(feeder), :guide(guide)) else return arrivals.rows.size == 0
  last.body is :arrivals(_, whole) and whole.rows == arrivals.rows
}

pub spec fn Guide.is_published(self, position: Size, feeders: [Size], posted: [Message]) -> Bool {
  every feeder in feeders { was_told(posted, feeder, position, @arrivals) }
}

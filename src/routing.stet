// How a junction works out its table from its neighbors' tables.
import ./arrivals { Hop, Row, Table, is_sound }
import ./city { Road }
import ./openings { Opening, Schedule }
import ./spans { Span, SpanSet }
import ./times { end_of_time }

// A road out of a junction, with the openings that the junction has heard of on it.
pub data Exit { number: Size, road: Road, schedule: Schedule }

// What one exit offers for the departures from some second until `last`. As in a Row, the arrival
// is `earliest` or the departure plus `driving`, whichever is later.
data Offer { exit: Size, last: Int, driving: Int, earliest: Int, onward: [Hop] }

pub spec fn Exit.far_end(self, departure: Int) -> Int {
  @schedule.crossing_time(departure + @road.approach) + @road.beyond
}

// Takes in news from the road's bridge, and returns the departures that it may delay or free.
pub fn Exit.learn(edit self, name: Text, news: Opening) -> SpanSet {
  claim every time: Int {
    result.covers(time) or @far_end(time) == (old self).far_end(time)
  }

  var departures = SpanSet.new()
  at_bridge = @schedule.affected_by(name, news)
  if @schedule.learn(name, news) {
    for span in at_bridge.spans {
      departures.add(span.start - @road.approach, span.end - @road.approach)
    }
  }

  departures
}

// The departures that may get to the far end within `span`.
pub fn Exit.departures_reaching(self, span: Span) -> Span {
  claim every time: Int {
    if span.start <= @far_end(time) < span.end { result.start <= time < result.end }
  }

  Span {
    start: @schedule.first_held_until(span.start - @road.beyond) - @road.approach,
    end: span.end - @road.seconds(),
  }
}

pub spec fn Exit.hop(self) -> Hop { Hop { road: @number, to: @road.to } }

pub spec fn Exit.driving(self, onward: Table, departure: Int) -> Int {
  @road.seconds() + onward.driving(@far_end(departure))
}

// Any exit that arrives in the same second has more driving, or as much and comes later.
pub spec fn wins_ties(exits: [Exit], onward: [Table], departure: Int, at: Int) -> Bool {
  require 0 <= at < exits.size == onward.size

  arrival = onward[at].arrival(exits[at].far_end(departure))
  driving = exits[at].driving(onward[at], departure)
  every other in 0..exits.size {
    if onward[other].arrival(exits[other].far_end(departure)) == arrival {
      driving < exits[other].driving(onward[other], departure)
        or (driving == exits[other].driving(onward[other], departure) and at <= other)
    }
  }
}

// No exit gets a driver there before `arrival`. If there's a route at all, it's to take the exit
// that wins among those that arrive just then, and to go on as the table at its far end says.
pub spec fn is_best(
  exits: [Exit],
  onward: [Table],
  departure: Int,
  arrival: Int,
  driving: Int,
  route: [Hop],
) -> Bool {
  onward.size == exits.size
    and (every at in 0..exits.size { arrival <= onward[at].arrival(exits[at].far_end(departure)) })
    and (arrival > end_of_time or any at in 0..exits.size {
      arrival == onward[at].arrival(exits[at].far_end(departure))
        and route == [exits[at].hop()] + onward[at].route(exits[at].far_end(departure))
        and driving == exits[at].driving(onward[at], departure)
        and wins_ties(exits, onward, departure, at)
    })
}

pub spec fn is_best_at(arrivals: Table, exits: [Exit], onward: [Table], time: Int) -> Bool {
  is_best(exits, onward, time, arrivals.arrival(time), arrivals.driving(time), arrivals.route(time))
}

pub spec fn is_best_table(arrivals: Table, exits: [Exit], onward: [Table], now: Int) -> Bool {
  every time in now..end_of_time + 1 { is_best_at(arrivals, exits, onward, time) }
}

pub spec fn is_best_except(
  arrivals: Table,
  stale: SpanSet,
  exits: [Exit],
  onward: [Table],
  now: Int,
) -> Bool {
  every time in now..end_of_time + 1 {
    stale.covers(time) or is_best_at(arrivals, exits, onward, time)
  }
}

// The row's route is an exit, followed by one of the routes in the table at its far end.
pub spec fn is_made_from(row: Row, exits: [Exit], onward: [Table]) -> Bool {
  onward.size == exits.size and any at in 0..exits.size {
    any rest in onward[at].rows {
      row.route.value == [exits[at].hop()] + rest.route.value
        and row.driving == exits[at].road.seconds() + rest.driving
    }
  }
}

// Works out the `stale` departures again, and returns the table for departures from `now` on, or
// none if `kept` is still right. `onward` has the table at the far end of each exit. A table has
// rows for all the openings still to come, so those that the news doesn't concern are just copied.
pub fn revise_table(
  kept: Table,
  stale: SpanSet,
  exits: [Exit],
  onward: [Table],
  now: Int,
) -> Table? {
  require onward.size == exits.size, now >= 0
  proved require is_best_except(kept, stale, exits, onward, now)
  claim is_best_table(result else kept, exits, onward, now)
  claim if result is some(fresh) {
    every row in fresh.rows { kept.has_route_of(row) or is_made_from(row, exits, onward) }
  }

  // `revised` has the departures before `done`, and `kept` is right from there until `checked`.
  var revised = Table.new(), done = now, checked = now
  while stale.first_from(checked) is some(departure) {
    invariant now <= done <= checked
    invariant if revised.rows.last() is some(above) {
      above.last == done - 1 and done > now
    } else {
      done == now
    }

    invariant every time in now..done { is_best_at(revised, exits, onward, time) }
    invariant every time in done..checked { is_best_at(kept, exits, onward, time) }
    invariant every each in revised.rows {
      kept.has_route_of(each) or is_made_from(each, exits, onward)
    }

    row = next_row(kept, exits, onward, departure) else {
      // There's no route from here on, so the table has to end.
      if kept.row_for(departure) is none { break }
      revised.add_from(kept, done, departure - 1)
      return revised
    }

    checked = row.last + 1
    if not kept.includes(row) {
      revised.add_from(kept, done, departure - 1)
      revised.add(row)
      done = checked
    }
  }

  if done == now { return none }
  revised.add_from(kept, done, end_of_time)
  revised
}

// The best way to leave at `departure`, for as long as it's sure to stay the best. `kept` has no
// say in the answer. It's there only to save memory, by lending a route that it already has.
fn next_row(kept: Table, exits: [Exit], onward: [Table], departure: Int) -> Row? {
  proved require onward.size == exits.size and departure >= 0
  claim if result is some(row) { row.first == departure and is_sound(row) }
  claim if result is some(row) { is_made_from(row, exits, onward) }
  claim if result is some(row) {
    every time in departure..row.last + 1 {
      is_best(
        exits,
        onward,
        time,
        max(time + row.driving, row.earliest),
        row.driving,
        row.route.value,
      )
    }
  }

  claim if result is none {
    every at in 0..exits.size {
      onward[at].arrival(exits[at].far_end(departure)) > end_of_time
    }
  }

  var offers = List<Offer>()
  for at in 0..exits.size {
    invariant every offer in offers {
      offer.exit < at and is_offer(offer, exits, onward, departure)
    }

    invariant every other in 0..at {
      onward[other].arrival(exits[other].far_end(departure)) > end_of_time
        or any offer in offers { offer.exit == other }
    }

    if offer_by(exits, onward, at, departure) is some(offer) { offers.push(offer) }
  }

  best = try offers.min_by(offer => (offer.earliest, offer.driving, offer.exit))
  var last = best.last
  for at, rival in offers {
    invariant departure <= last <= best.last
    invariant every passed in offers[..at] { last <= last_lead(best, passed) }

    last = min(last, last_lead(best, rival))
  }

  prove every time in departure..last + 1 {
    every at in 0..exits.size {
      max(time + best.driving, best.earliest) <= onward[at].arrival(exits[at].far_end(time))
    }
  }

  prove every time in departure..last + 1 { wins_ties(exits, onward, time, best.exit) }

  exit = exits[best.exit]
  hop = Hop { road: exit.number, to: exit.road.to }
  route = shared_route(hop, best, kept.rows_near(departure))
  Row { first: departure, last, driving: best.driving, earliest: best.earliest, route }
}

// The route that begins with `hop` and goes on as the offer does. A long table keeps coming back to
// a few routes, so sharing one that `rows` already have saves most of its memory.
fn shared_route(hop: Hop, offer: Offer, rows: [Row]) -> Frozen<List<Hop>> {
  claim result.value == [hop] + offer.onward

  for row in rows {
    if row.driving == offer.driving
        and row.route.first() == hop
        and row.route[1..] == offer.onward {
      return row.route
    }
  }

  Frozen.of([hop] + offer.onward)
}

spec fn is_offer(offer: Offer, exits: [Exit], onward: [Table], departure: Int) -> Bool {
  offer.exit < exits.size == onward.size
    and departure <= offer.last
    and offer.driving >= 1
    and departure + offer.driving <= offer.earliest <= end_of_time
    and offer.last + offer.driving <= end_of_time
    and every time in departure..offer.last + 1 {
      onward[offer.exit].arrival(exits[offer.exit].far_end(time))
          == max(time + offer.driving, offer.earliest)
        and onward[offer.exit].route(exits[offer.exit].far_end(time)) == offer.onward
        and exits[offer.exit].driving(onward[offer.exit], time) == offer.driving
    }
}

fn offer_by(exits: [Exit], onward: [Table], at: Size, departure: Int) -> Offer? {
  proved require onward.size == exits.size
  claim if result is some(offer) {
    offer.exit == at and is_offer(offer, exits, onward, departure)
  }

  claim if result is none {
    onward[at].arrival(exits[at].far_end(departure)) > end_of_time
  }

  road = exits[at].road
  gap = exits[at].schedule.next_gap(departure + road.approach)
  far_end = gap.first + road.beyond
  row = try onward[at].row_for(far_end)

  Offer {
    exit: at,
    last: min(gap.last - road.approach, row.last - road.seconds()),
    driving: road.seconds() + row.driving,
    earliest: row.arrival(far_end),
    onward: row.route.value,
  }
}

// The last departure for which `best` is known to beat `rival`. A tie goes to less driving, so that
// nobody circles the block in place of waiting, and then to the first exit, so that news which
// delays neither can't swap them. A rival that would win a tie is only behind because it waits, and
// takes over once the leader's arrival has caught up with its own.
fn last_lead(best: Offer, rival: Offer) -> Int {
  wins_tie = (rival.driving, rival.exit) < (best.driving, best.exit)
  if wins_tie { min(rival.last, rival.earliest - best.driving - 1) } else { rival.last }
}

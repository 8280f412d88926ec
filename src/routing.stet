// How a junction works out its table from its neighbors' tables.
import ./arrivals { Hop, Row, Table }
import ./city { Road }
import ./openings { Schedule }

// A road out of a junction, with the openings that the junction has heard of on it.
pub data Exit { number: Size, road: Road, schedule: Schedule }

// What one exit offers for the departures from some second until `last`. As in a Row, the arrival
// is `earliest` or the departure plus `driving`, whichever is later.
data Offer { exit: Size, last: Int, driving: Int, earliest: Int, onward: [Hop] }

// The table for departures from `now` on. `onward` has the table at the far end of each exit.
pub fn build_table(exits: [Exit], onward: [Table], now: Int) -> Table {
  require onward.size == exits.size, now >= 0

  var arrivals = Table.new(), departure = now
  while next_row(exits, onward, departure) is some(row) {
    departure = row.last + 1
    arrivals.add(row)
  }

  arrivals
}

// The best way to leave at `departure`, for as long as it's sure to stay the best.
fn next_row(exits: [Exit], onward: [Table], departure: Int) -> Row? {
  var offers = List<Offer>()
  for at in 0..exits.size {
    if offer_by(exits, onward, at, departure) is some(offer) { offers.push(offer) }
  }

  best = try offers.min_by(offer => (offer.earliest, offer.driving, offer.exit))
  var last = best.last
  for rival in offers { last = min(last, last_lead(best, rival)) }

  exit = exits[best.exit]
  var route: List<Hop> = [Hop { road: exit.number, to: exit.road.to }]
  route.extend(best.onward)
  Row { first: departure, last, driving: best.driving, earliest: best.earliest, route }
}

fn offer_by(exits: [Exit], onward: [Table], at: Size, departure: Int) -> Offer? {
  road = exits[at].road
  gap = exits[at].schedule.next_gap(departure + road.approach)
  far_end = gap.first + road.beyond
  row = try onward[at].row_for(far_end)
  Offer {
    exit: at,
    last: min(gap.last - road.approach, row.last - road.seconds()),
    driving: road.seconds() + row.driving,
    earliest: row.arrival(far_end),
    onward: row.route,
  }
}

// The last departure for which `best` is known to beat `rival`. A tie goes to less driving, so that
// nobody circles the block in place of waiting, and then to the first exit, so that news which
// delays neither can't swap them. A rival that would win a tie is only behind because it waits, and
// takes over once the leader's arrival has caught up with its own.
fn last_lead(best: Offer, rival: Offer) -> Int {
  wins_tie = (rival.driving, rival.exit) < (best.driving, best.exit)
  if wins_tie { min(rival.last, rival.earliest - best.driving - 1) } else { rival.last }
}

// What a sign says, which comes from its junction's table, or from its quickest route with no
// bridge.
import ./arrivals { Hop, Table }
import ./land { LandRoutes }
import ./times { end_of_time }

// A detour is any route with more driving than the usual one. It may have a wait in it too.
pub type Verdict = clear | wait | detour

pub data Advice { verdict: Verdict, route: Frozen<List<Hop>>, driving: Int, arrival: Int }

// What a driver sees. While news is spreading, a neighbor's old table can hide the way by land, or
// put a wait on it. So a sign shows that way whenever its table has a later arrival, or none. The
// table is left as it is, so this changes no message.
pub fn sign_advice(arrivals: Table, land: LandRoutes, junction: Size, now: Size) -> Advice? {
  require junction < land.times.size

  from_table = table_advice(arrivals, now)
  driving = land.times[junction] else return from_table
  if from_table is some(advice) and advice.arrival <= now + driving { return from_table }

  Advice {
    verdict: verdict_for(arrivals, driving, has_wait: false),
    route: Frozen.of(land.route_from(junction)),
    driving,
    arrival: now + driving,
  }
}

// What the table alone says. Returns none if it has no route.
pub fn table_advice(arrivals: Table, now: Int) -> Advice? {
  claim (result is none) == (arrivals.arrival(now) > end_of_time)
  claim if result is some(advice) {
    advice.arrival == arrivals.arrival(now)
      and advice.route.value == arrivals.route(now)
      and advice.driving == arrivals.driving(now)
  }

  // Even while news is spreading, the word agrees with the times that are shown beside it.
  claim if result is some(advice) {
    arrivals.rows.last() is some(last) and match advice.verdict {
      :clear => advice.driving <= last.driving and advice.arrival == now + advice.driving
      :wait => advice.driving <= last.driving and advice.arrival > now + advice.driving
      :detour => advice.driving > last.driving
    }
  }

  row = try arrivals.row_for(now)
  arrival = row.arrival(now)
  verdict = verdict_for(arrivals, row.driving, has_wait: arrival > now + row.driving)
  Advice { verdict, route: row.route, driving: row.driving, arrival }
}

// The word for a route with this much driving.
fn verdict_for(arrivals: Table, driving: Int, has_wait: Bool) -> Verdict {
  // The last row is for departures after every known opening, so it has the usual route.
  if arrivals.rows.last() is some(usual) and driving > usual.driving { return :detour }
  if has_wait { :wait } else { :clear }
}

// What a sign says, which comes from its junction's table alone.
import ./arrivals { Hop, Table }
import ./times { end_of_time }

// A detour is any route with more driving than the usual one. It may have a wait in it too.
pub type Verdict = clear | wait | detour

pub data Advice { verdict: Verdict, route: List<Hop>, driving: Int, arrival: Int }

// Returns none if the junction knows of no route.
pub fn advise(arrivals: Table, now: Int) -> Advice? {
  claim (result is none) == (arrivals.arrival(now) > end_of_time)
  claim if result is some(advice) {
    advice.arrival == arrivals.arrival(now)
      and advice.route == arrivals.route(now)
      and advice.driving == arrivals.driving(now)
  }

  // Even while news is spreading, the word agrees with the times that are shown beside it.
  claim if result is some(advice) {
    arrivals.rows.last() is some(last) and match advice.verdict {
      :clear => advice.driving <= last.driving and advice.arrival == now + advice.driving
      :wait => advice.driving <= last.driving and advice.arrival > now + advice.driving
      :detour => advice.driving > last.driving
    }
  }

  row = try arrivals.row_for(now)
  arrival = row.arrival(now)

  // The last row is for departures after every known opening, so it has the usual route.
  usual = arrivals.rows[arrivals.rows.size - 1]
  verdict: Verdict = if row.driving > usual.driving {
    :detour
  } else if arrival > now + row.driving {
    :wait
  } else {
    :clear
  }

  Advice { verdict, route: row.route.value, driving: row.driving, arrival }
}

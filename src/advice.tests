import ./arrivals { Row }

// A minute over the bridge, or three around it. The bridge is open from 100 to 400.
fn verdict_at(now: Int) -> Verdict? {
  var arrivals = Table.new()
  arrivals.add(Row { first: 0, last: 99, driving: 60, earliest: 60, route: Frozen.of([]) })
  arrivals.add(Row { first: 100, last: 279, driving: 180, earliest: 280, route: Frozen.of([]) })
  arrivals.add(Row { first: 280, last: 999, driving: 60, earliest: 460, route: Frozen.of([]) })
  table_advice(arrivals, now).map(advice => advice.verdict)
}

test verdict_at {
  99   => :clear
  100  => :detour
  279  => :detour
  280  => :wait
  399  => :wait
  400  => :clear
  1000 => none
}

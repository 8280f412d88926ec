// Why a settled table wins each tie with another route, by induction on that route's length.
part of settled

proof fn table_wins_ties(world: World, start: Int, departure: Int, route: [Hop]) {
  require world.is_settled(), world.has_table(start), world.now <= departure
  require world.leads_there(start, route)
  require world.table_at(start).arrival(departure) == world.drive(route, departure) <= end_of_time
  decreases length(world.city, route)
  claim wins_tie(world.city, world.table_at(start).route(departure), route)

  prove world.is_caught_up(start)

  route_is_real(world, start, departure)
  if world.city.destinations.get(world.guide) != start and route.first() is some(hop) {
    exits = world.junctions[start].exits
    if exits.find_where(exit => exit.number == hop.road) is some(at) {
      there = world.far_end(world.city.roads[hop.road], departure)
      table_is_earliest(world, hop.to, there, route[1..])
      no_exit_is_better(world, start, at, departure)
      table_wins_ties(world, hop.to, there, route[1..])
      route_is_real(world, hop.to, there)
      onward = world.table_at(hop.to).route(there)
      if passes(onward, start) {
        // The neighbor's route comes back here, so the rest of it is as early, and shorter.
        rest = rest_from(world, hop.to, onward, start, there, departure)
        table_wins_ties(world, start, departure, rest)
      } else {
        table_wins_tie_with_exit(world, start, at, departure)
      }
    }
  }
}

proof fn table_wins_tie_with_exit(world: World, start: Int, at: Int, departure: Int) {
  require world.is_settled(), world.has_table(start), world.now <= departure
  require world.city.destinations.get(world.guide) != start
  require 0 <= at < world.junctions[start].exits.size

  spec exit = world.junctions[start].exits[at]
  spec there = world.far_end(exit.road, departure)
  spec own = world.table_at(start)

  require world.has_table(exit.road.to)

  spec whole = world.table_at(exit.road.to)

  require own.arrival(departure) == whole.arrival(there) <= end_of_time
  require not passes(whole.route(there), start)

  claim own.driving(departure) <= exit.road.seconds() + whole.driving(there)
  claim own.driving(departure) < exit.road.seconds() + whole.driving(there)
    or own.route(departure) == [exit.hop()] + whole.route(there)
    or (own.route(departure).first() is some(hop) and hop.road < exit.number)

  exits = world.junctions[start].exits
  onward = world.junctions[start].guides[world.guide].onward
  exit_is_true(world, exit, departure)
  usable_row_is_kept(onward[at], whole, start, there)
  prove is_best(
    exits,
    onward,
    departure,
    own.arrival(departure),
    own.driving(departure),
    own.route(departure),
  )
}

// The part of a route after `stop`, which a driver who's there by `early` can take at once.
spec fn rest_from(
  world: World,
  start: Int,
  route: [Hop],
  stop: Int,
  departure: Int,
  early: Int,
) -> [Hop] {
  require world.leads_there(start, route), passes(route, stop), early <= departure
  claim world.leads_there(stop, result) and length(world.city, result) < length(world.city, route)
  claim world.drive(result, early) <= world.drive(route, departure)

  there = world.far_end(world.city.roads[route[0].road], departure)
  if route[0].to != stop {
    return rest_from(world, route[0].to, route[1..], stop, there, early)
  }

  proof driving_later_is_never_earlier(world, route[1..], early, there)
  route[1..]
}

proof fn one_route_is_first(world: World, start: Int, a: [Hop], b: [Hop]) {
  require world.leads_there(start, a), world.leads_there(start, b)
  require is_listed_first(a, b), is_listed_first(b, a)
  claim a == b

  if a.first() is some(hop) { one_route_is_first(world, hop.to, a[1..], b[1..]) }
}

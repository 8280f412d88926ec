// Why a settled table's last row has a shortest route. A shorter one would still arrive in time for
// a driver who left a second after that row, and so the table would have another.
part of settled

proof fn usual_route_is_shortest(world: World, start: Int, other: [Hop]) {
  require world.is_settled(), world.has_table(start)
  require world.leads_there(start, other), clock_limit + length(world.city, other) <= end_of_time
  require world.table_at(start).rows.size > 0

  spec arrivals = world.table_at(start)
  spec usual = arrivals.rows[arrivals.rows.size - 1]

  require world.now <= usual.last

  claim world.leads_there(start, usual.route.value)
    and length(world.city, usual.route.value) == usual.driving
  claim usual.driving <= length(world.city, other)

  route_is_real(world, start, usual.last)
  waits_end_with_the_clock(world, other, usual.last + 1)
  if world.drive(other, usual.last + 1) <= end_of_time {
    table_is_earliest(world, start, usual.last + 1, other)
  }
}

proof fn waits_end_with_the_clock(world: World, route: [Hop], departure: Int) {
  claim world.drive(route, departure) <= max(departure, clock_limit) + length(world.city, route)

  if route.first() is some(hop) and world.city.roads.get(hop.road) is some(road) {
    waits_end_with_the_clock(world, route[1..], world.far_end(road, departure))
  }
}

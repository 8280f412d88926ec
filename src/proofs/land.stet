// Why no route without a bridge beats a junction's own, and why a settled sign never falls back on
// it.
part of settled

pub proof fn land_route_is_quickest(world: World, land: LandRoutes, start: Int, other: [Hop]) {
  require land.city == world.city, world.city.destinations.get(world.guide) == land.destination
  require world.leads_there(start, other), has_no_bridge(world.city, other)
  claim land.times.get(start) is some(some(time)) and time <= length(world.city, other)

  if other.first() is some(hop) { land_route_is_quickest(world, land, hop.to, other[1..]) }
}

// No route beats a settled table, and the one by land is a route like any other.
pub proof fn settled_sign_shows_its_table(simulation: Simulation, start: Size, guide: Size) {
  require simulation.is_settled(),
    start < simulation.junctions.size,
    guide < simulation.city.destinations.size

  spec world = world_of(simulation, guide)

  claim simulation.read_sign(start, guide) == table_advice(world.table_at(start), world.now)

  acknowledged_means_settled(simulation, guide)
  if simulation.land[guide].times[start] is not none {
    route = simulation.land[guide].hops_from(start)
    simple_route_is_real(world, start, route)
    land_has_no_waits(world, route, world.now)
    table_is_earliest(world, start, world.now, route)
  }
}

proof fn land_has_no_waits(world: World, route: [Hop], departure: Int) {
  require has_no_bridge(world.city, route)
  claim world.drive(route, departure) == departure + length(world.city, route)

  if route.first() is some(hop) and world.city.roads.get(hop.road) is some(road) {
    land_has_no_waits(world, route[1..], world.far_end(road, departure))
  }
}

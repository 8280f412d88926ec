// What a driver can rely on. These are about the calls that the report makes, Simulation.read_sign
// and Simulation.is_settled, in any state that a simulation can be in.
import ./arrivals { Hop }
import ./routes { is_simple_route }
import ./settled {
  World, acknowledged_means_settled, nothing_beats_the_sign, the_sign_keeps_its_word, world_of,
}
import ./simulation { Simulation }
import ./times { end_of_time }

pub spec fn has_sign(simulation: Simulation, start: Size, guide: Size) -> Bool {
  start < simulation.city.junctions.size and guide < simulation.city.destinations.size
}

// Once news has settled, no route beats the sign's, and a driver who follows it arrives as it says.
pub proof fn settled_signs_are_exact(
  simulation: Simulation,
  start: Size,
  guide: Size,
  other: [Hop],
) {
  require simulation.is_settled(), has_sign(simulation, start, guide)

  spec world = world_of(simulation, guide)

  claim if simulation.read_sign(start, guide) is some(advice) {
    world.drive(advice.route, world.now) == advice.arrival
  }

  claim if world.leads_there(start, other) and world.drive(other, world.now) <= end_of_time {
    simulation.read_sign(start, guide) is some(advice)
      and advice.arrival <= world.drive(other, world.now)
  }

  acknowledged_means_settled(simulation, guide)
  the_sign_keeps_its_word(world, start, world.now)
  if world.leads_there(start, other) and world.drive(other, world.now) <= end_of_time {
    nothing_beats_the_sign(world, start, world.now, other)
  }
}

// Even while news is spreading, a sign's route leads there by real roads, and passes no junction
// twice.
pub proof fn routes_are_real_and_have_no_circle(simulation: Simulation, start: Size, guide: Size) {
  require has_sign(simulation, start, guide)
  claim if simulation.read_sign(start, guide) is some(advice) {
    world_of(simulation, guide).leads_there(start, advice.route)
      and has_no_circle(start, advice.route)
  }

  if simulation.read_sign(start, guide) is some(advice) {
    simple_route_is_real(world_of(simulation, guide), start, advice.route)
  }
}

pub spec fn has_no_circle(start: Int, route: [Hop]) -> Bool {
  every j, hop in route {
    hop.to != start and every i in 0..j { route[i].to != hop.to }
  }
}

proof fn simple_route_is_real(world: World, start: Int, route: [Hop]) {
  require world.city.destinations.get(world.guide) is some(end)
    and is_simple_route(world.city, start, route, end)
  claim world.leads_there(start, route) and has_no_circle(start, route)

  if route.first() is some(hop) { simple_route_is_real(world, hop.to, route[1..]) }
}

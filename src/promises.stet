// What a driver can rely on. These are about the calls that the report makes, Simulation.read_sign
// and Simulation.is_settled, in any state that a simulation can be in.
import ./advice { table_advice }
import ./arrivals { Hop }
import ./routes { has_no_bridge, has_no_circle, is_simple_route, length }
import ./settled {
  World, acknowledged_means_settled, end_of, land_route_is_quickest, later_table_agrees,
  nothing_beats_table_advice, settled_sign_shows_its_table, simple_route_is_real,
  table_advice_comes_true, table_advice_has_the_right_word, table_advice_spares_the_undelayed,
  table_advice_wins_ties, wins_tie, world_of,
}
import ./simulation { Simulation }
import ./times { clock_limit, end_of_time }

pub spec fn has_sign(simulation: Simulation, start: Size, guide: Size) -> Bool {
  start < simulation.city.junctions.size and guide < simulation.city.destinations.size
}

// Once news has settled, no route beats the sign's, and a driver who follows it arrives as it says.
pub proof fn settled_signs_are_exact(
  simulation: Simulation,
  start: Size,
  guide: Size,
  other: [Hop],
) {
  require simulation.is_settled(), has_sign(simulation, start, guide)

  spec world = world_of(simulation, guide)

  claim if simulation.read_sign(start, guide) is some(advice) {
    world.drive(advice.route, world.now) == advice.arrival
      and length(world.city, advice.route) == advice.driving
  }

  claim if world.leads_there(start, other) and world.drive(other, world.now) <= end_of_time {
    simulation.read_sign(start, guide) is some(advice)
      and advice.arrival <= world.drive(other, world.now)
  }

  acknowledged_means_settled(simulation, guide)
  settled_sign_shows_its_table(simulation, start, guide)
  table_advice_comes_true(world, start, world.now)
  if world.leads_there(start, other) and world.drive(other, world.now) <= end_of_time {
    // The table is at least as early as any route that leads there.
    nothing_beats_table_advice(world, start, world.now, other)
  }
}

// A tie goes to less driving, and then to the street that's first in the file.
pub proof fn settled_signs_win_ties(
  simulation: Simulation,
  start: Size,
  guide: Size,
  other: [Hop],
) {
  require simulation.is_settled(), has_sign(simulation, start, guide)

  spec world = world_of(simulation, guide)

  require world.leads_there(start, other)

  claim if simulation.read_sign(start, guide) is some(advice)
      and advice.arrival == world.drive(other, world.now) {
    wins_tie(world.city, advice.route, other)
  }

  acknowledged_means_settled(simulation, guide)
  table_advice_wins_ties(world, start, world.now, other)
}

// Once news has settled, "detour" means that there's a shorter route. "Clear" and "wait" mean that
// there's none, and that the driver won't or will be held up at a bridge.
pub proof fn settled_words_are_right(
  simulation: Simulation,
  start: Size,
  guide: Size,
  other: [Hop],
) {
  require simulation.is_settled(), has_sign(simulation, start, guide)

  spec world = world_of(simulation, guide)
  spec usual = world.usual_route(start)

  require world.leads_there(start, other), clock_limit + length(world.city, other) <= end_of_time

  claim if simulation.read_sign(start, guide) is some(advice) {
    match advice.verdict {
      :clear => advice.driving <= length(world.city, other)
        and world.drive(advice.route, world.now) == world.now + advice.driving
      :wait => advice.driving <= length(world.city, other)
        and world.drive(advice.route, world.now) > world.now + advice.driving
      :detour => world.leads_there(start, usual) and length(world.city, usual) < advice.driving
    }
  }

  acknowledged_means_settled(simulation, guide)
  settled_sign_shows_its_table(simulation, start, guide)
  table_advice_comes_true(world, start, world.now)
  table_advice_has_the_right_word(world, start, world.now, other)
}

// Once any amount of news has settled, the sign gives the route that it would have given without
// that news, unless the news delays that route or has lifted a delay from the new one. With no
// such news, it would have shown what its `earlier` table says of the same departure.
pub proof fn settled_news_spares_the_undelayed(
  earlier: Simulation,
  later: Simulation,
  start: Size,
  guide: Size,
) {
  require earlier.is_settled(), later.is_settled(), has_sign(later, start, guide)
  require earlier.city == later.city, earlier.now() <= later.now()

  spec before = world_of(earlier, guide)
  spec after = world_of(later, guide)
  spec now = later.now()

  claim if table_advice(earlier.junctions[start].guides[guide].arrivals, now) is some(was)
      and after.drive(was.route, now) <= before.drive(was.route, now) {
    later.read_sign(start, guide) is some(advice)
      and (advice.route == was.route
        or after.drive(advice.route, now) < before.drive(advice.route, now))
  }

  acknowledged_means_settled(earlier, guide)
  acknowledged_means_settled(later, guide)
  settled_sign_shows_its_table(later, start, guide)
  table_advice_spares_the_undelayed(before, after, start, now)
}

// A driver read a settled sign at `start`, and has since `driven` to the sign `here`, with no more
// news. If the route `ahead` would arrive when the first sign said, then so does this sign's.
// That's true of the first sign's own route, and so it stays true whichever signs the driver
// passes.
pub proof fn later_signs_keep_the_arrival(
  first: Simulation,
  later: Simulation,
  start: Size,
  here: Size,
  guide: Size,
  driven: [Hop],
  ahead: [Hop],
) {
  require first.is_settled(),
    later.is_settled(),
    has_sign(first, start, guide),
    has_sign(later, here, guide)

  spec world = world_of(first, guide)

  require world_of(later, guide).has_same_plans(world)
  require here == end_of(start, driven), later.now() == world.drive(driven, world.now)

  claim if first.read_sign(start, guide) is some(said)
      and world.gets_there_at(start, driven + ahead, said.arrival) {
    later.read_sign(here, guide) is some(advice)
      and advice.arrival == said.arrival
      and world.gets_there_at(start, driven + advice.route.value, said.arrival)
  }

  acknowledged_means_settled(first, guide)
  acknowledged_means_settled(later, guide)
  settled_sign_shows_its_table(first, start, guide)
  if first.read_sign(start, guide) is some(said)
      and world.gets_there_at(start, driven + ahead, said.arrival) {
    later_table_agrees(world, world_of(later, guide), start, driven, ahead)
  }
}

// Whatever the network does, a sign's arrival is no later than any route with no bridge would give.
pub proof fn no_sign_is_later_than_by_land(
  simulation: Simulation,
  start: Size,
  guide: Size,
  other: [Hop],
) {
  require has_sign(simulation, start, guide)

  spec world = world_of(simulation, guide)

  require world.leads_there(start, other), has_no_bridge(world.city, other)

  claim simulation.read_sign(start, guide) is some(advice)
    and advice.arrival <= world.now + length(world.city, other)

  land_route_is_quickest(world, simulation.land[guide], start, other)
}

// Whatever the network does, a route with no bridge is shown with just the time that its roads
// take.
pub proof fn no_sign_shows_a_wait_on_land(simulation: Simulation, start: Size, guide: Size) {
  require has_sign(simulation, start, guide)
  claim if simulation.read_sign(start, guide) is some(advice)
      and has_no_bridge(simulation.city, advice.route) {
    advice.verdict is not :wait
      and advice.driving == length(simulation.city, advice.route)
      and advice.arrival == simulation.now() + advice.driving
  }

  routes_are_real_and_have_no_circle(simulation, start, guide)
  if simulation.read_sign(start, guide) is some(advice)
      and has_no_bridge(simulation.city, advice.route) {
    no_sign_is_later_than_by_land(simulation, start, guide, advice.route)
  }
}

// Even while news is spreading, a sign's route leads there by real roads, and passes no junction
// twice.
pub proof fn routes_are_real_and_have_no_circle(simulation: Simulation, start: Size, guide: Size) {
  require has_sign(simulation, start, guide)
  claim if simulation.read_sign(start, guide) is some(advice) {
    world_of(simulation, guide).leads_there(start, advice.route)
      and has_no_circle(start, advice.route)
  }

  if simulation.read_sign(start, guide) is some(advice) {
    simple_route_is_real(world_of(simulation, guide), start, advice.route)
  }
}

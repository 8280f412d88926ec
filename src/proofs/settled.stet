// The lemmas behind settled.stet. That no route beats a table is by induction on that route, and
// that a table's own route is real is by induction on the table's.
part of settled

proof fn table_is_earliest(world: World, start: Int, departure: Int, route: [Hop]) {
  require world.is_settled(), world.has_table(start), world.now <= departure
  require world.leads_there(start, route), world.drive(route, departure) <= end_of_time
  decreases route.size
  claim world.table_at(start).arrival(departure) <= world.drive(route, departure)

  if route.first() is some(hop) {
    road = world.city.roads[hop.road]
    exits = world.junctions[start].exits
    if exits.find_where(exit => exit.number == hop.road) is some(at) {
      there = world.far_end(road, departure)
      table_is_earliest(world, hop.to, there, route[1..])
      no_exit_is_better(world, start, at, departure)
    }
  }
}

// Leaving out the routes that come back costs nothing, since this junction's table is as good.
proof fn no_exit_is_better(world: World, start: Int, at: Int, departure: Int) {
  require world.is_settled(), world.has_table(start), world.now <= departure <= end_of_time
  require 0 <= at < world.junctions[start].exits.size

  spec exit = world.junctions[start].exits[at]
  spec there = world.far_end(exit.road, departure)

  require world.has_table(exit.road.to), world.table_at(exit.road.to).arrival(there) <= end_of_time

  claim world.table_at(start).arrival(departure) <= world.table_at(exit.road.to).arrival(there)

  guide = world.junctions[start].guides[world.guide]
  whole = world.table_at(exit.road.to)
  exit_is_true(world, exit, departure)
  if guide.destination == start {
    // The driver is already there.
    prove world.table_at(start).arrival(departure) == departure
  } else if passes(whole.route(there), start) {
    stops_are_no_later(world, exit.road.to, there, start)
  } else {
    usable_row_is_kept(guide.onward[at], whole, start, there)
  }
}

// The first step of a table's route, and when the driver takes up the next junction's table.
spec data Step { hop: Hop, road: Road, resumes: Int }

spec fn World.is_first_step(self, start: Int, departure: Int, step: Step) -> Bool {
  @has_table(start)
    and @has_table(step.hop.to)
    and @city.roads.get(step.hop.road) == step.road
    and step.road.from == start
    and step.road.to == step.hop.to
    and step.resumes >= @far_end(step.road, departure) >= departure
    and @table_at(start).arrival(departure) == @table_at(step.hop.to).arrival(step.resumes)
    and @table_at(start).route(departure) == [step.hop] + @table_at(step.hop.to).route(step.resumes)
    and @table_at(start).driving(departure)
      == step.road.seconds() + @table_at(step.hop.to).driving(step.resumes)
}

spec fn first_step(world: World, start: Int, departure: Int) -> Step {
  require world.is_settled(), world.has_table(start), world.now <= departure
  require world.table_at(start).arrival(departure) <= end_of_time
  require world.city.destinations.get(world.guide) != start
  claim world.is_first_step(start, departure, result)

  prove world.is_caught_up(start)

  exits = world.junctions[start].exits
  guide = world.junctions[start].guides[world.guide]
  arrival = guide.arrivals.arrival(departure)
  route = guide.arrivals.route(departure)
  driving = guide.arrivals.driving(departure)
  prove is_best(exits, guide.onward, departure, arrival, driving, route)
  at = range_list(0, exits.size).first_where(at => {
    arrival == guide.onward[at].arrival(exits[at].far_end(departure))
      and route == [exits[at].hop()] + guide.onward[at].route(exits[at].far_end(departure))
      and driving == exits[at].driving(guide.onward[at], departure)
  }) else 0

  there = exits[at].far_end(departure)
  proof exit_is_true(world, exits[at], departure)
  proof usable_row_is_real(guide.onward[at], world.table_at(exits[at].road.to), start, there)
  Step { hop: exits[at].hop(), road: exits[at].road, resumes: resumes(guide.onward[at], there) }
}

proof fn route_is_real(world: World, start: Int, departure: Int) {
  require world.is_settled(), world.has_table(start), world.now <= departure
  require world.table_at(start).arrival(departure) <= end_of_time
  decreases world.table_at(start).route(departure).size
  claim world.leads_there(start, world.table_at(start).route(departure))
  claim length(world.city, world.table_at(start).route(departure))
    == world.table_at(start).driving(departure)
  claim world.drive(world.table_at(start).route(departure), departure)
    <= world.table_at(start).arrival(departure)

  if world.city.destinations.get(world.guide) != start {
    step = first_step(world, start, departure)
    rest = world.table_at(step.hop.to).route(step.resumes)
    route_is_real(world, step.hop.to, step.resumes)
    driving_later_is_never_earlier(world, rest, world.far_end(step.road, departure), step.resumes)
  }
}

// A junction on a table's route has a table that's at least as good.
proof fn stops_are_no_later(world: World, start: Int, departure: Int, stop: Int) {
  require world.is_settled(), world.has_table(start), world.has_table(stop), world.now <= departure
  require passes(world.table_at(start).route(departure), stop)
  decreases world.table_at(start).route(departure).size
  claim world.table_at(stop).arrival(departure) <= world.table_at(start).arrival(departure)

  step = first_step(world, start, departure)
  if step.hop.to != stop { stops_are_no_later(world, step.hop.to, step.resumes, stop) }
  leaving_later_is_never_earlier(world.table_at(stop), departure, step.resumes)
}

proof fn driving_later_is_never_earlier(world: World, route: [Hop], early: Int, late: Int) {
  require early <= late
  claim world.drive(route, early) <= world.drive(route, late)

  if route.first() is some(hop) and world.city.roads.get(hop.road) is some(road) {
    driving_later_is_never_earlier(
      world,
      route[1..],
      world.far_end(road, early),
      world.far_end(road, late),
    )
  }
}

proof fn exit_is_true(world: World, exit: Exit, departure: Int) {
  require world.knows_openings(exit)
  claim exit.far_end(departure) == world.far_end(exit.road, departure) >= departure
}

// A departure that falls between two rows waits for the second.
spec fn resumes(arrivals: Table, departure: Int) -> Int {
  at = arrivals.position(departure) else return departure
  max(departure, arrivals.rows[at].first)
}

proof fn usable_row_is_real(part: Table, whole: Table, junction: Int, departure: Int) {
  require part.is_usable_part(whole, junction), part.arrival(departure) <= end_of_time
  claim part.arrival(departure) == whole.arrival(resumes(part, departure))
  claim part.route(departure) == whole.route(resumes(part, departure))
  claim part.driving(departure) == whole.driving(resumes(part, departure))
}

proof fn usable_row_is_kept(part: Table, whole: Table, junction: Int, departure: Int) {
  require part.is_usable_part(whole, junction), not passes(whole.route(departure), junction)
  claim part.arrival(departure) == whole.arrival(departure)
  claim part.route(departure) == whole.route(departure)
  claim part.driving(departure) == whole.driving(departure)
}

pub proof fn simple_route_is_real(world: World, start: Int, route: [Hop]) {
  require world.city.destinations.get(world.guide) is some(end)
    and is_simple_route(world.city, start, route, end)
  claim world.leads_there(start, route) and has_no_circle(start, route)

  if route.first() is some(hop) { simple_route_is_real(world, hop.to, route[1..]) }
}

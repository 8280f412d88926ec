// Why a table further on gives the same arrival as the first. It's no later, since the rest of the
// driver's route is one that it could give. It's no earlier, or the way there and its route would
// beat the first.
part of settled

pub proof fn later_table_agrees(
  first: World,
  later: World,
  start: Int,
  driven: [Hop],
  ahead: [Hop],
) {
  spec here = end_of(start, driven)

  require first.is_settled(), later.is_settled(), first.has_table(start), later.has_table(here)
  require later.has_same_plans(first), later.now == first.drive(driven, first.now)

  spec arrival = first.table_at(start).arrival(first.now)
  spec route = later.table_at(here).route(later.now)

  require first.gets_there_at(start, driven + ahead, arrival), arrival <= end_of_time

  claim later.table_at(here).arrival(later.now) == arrival
  claim first.gets_there_at(start, driven + route, arrival)

  same_plans_give_same_trips(first, later, here, ahead, later.now)
  same_plans_give_same_trips(first, later, here, route, later.now)
  rest_can_be_replaced(first, start, driven, ahead, route, first.now)
  table_is_earliest(later, here, later.now, ahead)
  route_is_real(later, here, later.now)

  // If the later table were earlier, this route would beat the first table.
  table_is_earliest(first, start, first.now, driven + route)
}

proof fn same_plans_give_same_trips(
  first: World,
  later: World,
  start: Int,
  route: [Hop],
  departure: Int,
) {
  require later.has_same_plans(first)
  claim later.leads_there(start, route) == first.leads_there(start, route)
  claim later.drive(route, departure) == first.drive(route, departure)

  if route.first() is some(hop) and first.city.roads.get(hop.road) is some(road) {
    same_plans_give_same_waits(first, later, road, departure)
    same_plans_give_same_trips(first, later, hop.to, route[1..], first.far_end(road, departure))
  }
}

proof fn same_plans_give_same_waits(first: World, later: World, road: Road, departure: Int) {
  require later.has_same_plans(first)
  claim later.far_end(road, departure) == first.far_end(road, departure)
}

proof fn rest_can_be_replaced(
  world: World,
  start: Int,
  driven: [Hop],
  ahead: [Hop],
  other: [Hop],
  departure: Int,
) {
  require world.leads_there(start, driven + ahead)
  claim world.leads_there(end_of(start, driven), ahead)
  claim if world.leads_there(end_of(start, driven), other) {
    world.leads_there(start, driven + other)
  }

  claim world.drive(driven + ahead, departure) == world.drive(ahead, world.drive(driven, departure))
  claim world.drive(driven + other, departure) == world.drive(other, world.drive(driven, departure))

  if driven.first() is some(hop) and world.city.roads.get(hop.road) is some(road) {
    rest_can_be_replaced(world, hop.to, driven[1..], ahead, other, world.far_end(road, departure))
  }
}

// What it means for a route to be a real one, with no circle in it.
import ./arrivals { Hop, Table, passes }
import ./city { City }

// Each road is on the map and begins where the last one ended, and none leads back to a junction
// that the driver has left.
pub spec fn is_simple_route(city: City, start: Int, route: [Hop], end: Int) -> Bool {
  hop = route.first() else return start == end
  road = city.roads.get(hop.road) else return false
  road.from == start
    and road.to == hop.to
    and not passes(route, start)
    and is_simple_route(city, hop.to, route[1..], end)
}

pub spec fn has_simple_routes(city: City, start: Int, arrivals: Table, end: Int) -> Bool {
  every row in arrivals.rows { is_simple_route(city, start, row.route.value, end) }
}

pub spec fn has_no_bridge(city: City, route: [Hop]) -> Bool {
  every hop in route {
    city.roads.get(hop.road) is some(road) and road.bridge is none
  }
}

// How long the route takes with no waits.
pub spec fn length(city: City, route: [Hop]) -> Int {
  claim result >= 0

  hop = route.first() else return 0
  road = city.roads.get(hop.road) else return 0
  road.approach + road.beyond + length(city, route[1..])
}

// What it means for a route to be a real one, with no circle in it.
import ./arrivals { Hop, Table, passes }
import ./city { City }

// Each road is on the map and begins where the last one ended, and none leads back to a junction
// that the driver has left.
pub spec fn is_simple_route(city: City, start: Int, route: [Hop], end: Int) -> Bool {
  hop = route.first() else return start == end
  road = city.roads.get(hop.road) else return false
  road.from == start
    and road.to == hop.to
    and not passes(route, start)
    and is_simple_route(city, hop.to, route[1..], end)
}

// Each row has such a route, and its driving is that route's.
pub spec fn has_simple_routes(city: City, start: Int, arrivals: Table, end: Int) -> Bool {
  every row in arrivals.rows {
    is_simple_route(city, start, row.route.value, end)
      and row.driving == length(city, row.route.value)
  }
}

pub spec fn has_no_bridge(city: City, route: [Hop]) -> Bool {
  every hop in route {
    city.roads.get(hop.road) is some(road) and road.bridge is none
  }
}

// How long the route takes with no waits.
pub spec fn length(city: City, route: [Hop]) -> Int {
  claim result >= 0

  hop = route.first() else return 0
  road = city.roads.get(hop.road) else return 0
  road.approach + road.beyond + length(city, route[1..])
}

pub spec fn has_no_circle(start: Int, route: [Hop]) -> Bool {
  every j, hop in route {
    hop.to != start and every i in 0..j { route[i].to != hop.to }
  }
}

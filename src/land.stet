// The quickest routes that have no bridge. No news can change them, so a junction knows its own
// from the start of the day.
import graph
import ./arrivals { Hop }
import ./city { City, Road }
import ./routes { has_no_bridge, is_simple_route, length }

// Every junction's route to one destination. Each has only its first hop here, and goes on as the
// next junction's does, since most are never shown.
pub type LandRoutes {
  pub readonly destination: Size,
  pub readonly times: List<Size?>,  // by junction, and none if every route has a bridge
  first_hops: List<Hop?>,
  pub readonly city: ProofOnly<City>,
}
  claim are_quickest(@times, @city, @destination)
  claim @first_hops.size == @times.size
  claim every junction, hop in @first_hops {
    if hop is some(first) {
      is_first_hop(@city, @times, junction, first)
    } else {
      junction == @destination or @times[junction] is none
    }
  }

// No road without a bridge would improve on any of these times.
pub spec fn are_quickest(times: [Size?], city: City, destination: Size) -> Bool {
  city.is_well_formed()
    and destination < times.size == city.junctions.size
    and times[destination] == 0
    and every road in city.roads {
      if road.bridge is none and times[road.to] is some(onward) {
        times[road.from] is some(time) and time <= road.seconds() + onward
      }
    }
}

spec fn is_first_hop(city: City, times: [Size?], junction: Int, hop: Hop) -> Bool {
  city.roads.get(hop.road) is some(road)
    and road.from == junction
    and road.to == hop.to
    and loses_no_time(road, times)
}

// Whether the road begins one of the quickest routes with no bridge.
fn loses_no_time(road: Road, times: [Size?]) -> Bool {
  road.bridge is none
    and times.get(road.from) is some(some(time))
    and times.get(road.to) is some(some(onward))
    and time == road.seconds() + onward
}

fn quickest_times(city: City, destination: Size) -> List<Size?> {
  require city.is_well_formed(), destination < city.junctions.size
  claim are_quickest(result, city, destination)
  claim every junction, time in result {
    time is none
      or junction == destination
      or any road in city.roads { road.from == junction and loses_no_time(road, result) }
  }

  roads = city.roads.filter(road => road.bridge is none)
  backward = graph.Network.from_edges(
    city.junctions.size,
    roads.map(road => (Int(road.to), Int(road.from))),
  ) else panic("a city's roads join its junctions")
  paths = backward.shortest_paths([destination], roads.map(road => u32(road.seconds())))
  List.filled_by(city.junctions.size, junction => paths.cost(junction).map(cost => Size(cost)))
}

pub fn LandRoutes.new(city: City, destination: Size) -> LandRoutes {
  claim result.city == city and result.destination == destination

  times = quickest_times(city, destination)
  var first_hops = List<Hop?>.filled(times.size, none)
  for number, road in city.roads {
    invariant every junction, hop in first_hops {
      if hop is some(first) { is_first_hop(city, times, junction, first) }
    }

    invariant every passed in city.roads[..number] {
      if loses_no_time(passed, times) { first_hops[passed.from] is not none }
    }

    // A tie goes to the street that's first in the file.
    if first_hops[road.from] is none and loses_no_time(road, times) {
      first_hops[road.from] = Hop { road: number, to: road.to }
    }
  }

  LandRoutes { destination, times, first_hops, city: proof_only(city) }
}

pub fn LandRoutes.route_from(self, start: Size) -> List<Hop> {
  require start < @times.size
  claim result == @hops_from(start)

  var route = List<Hop>(), junction: Int = start
  while @first_hops[junction] is some(hop) {
    decreases @times[junction] else 0

    route.push(hop)
    junction = hop.to
  }

  route
}

pub spec fn LandRoutes.hops_from(self, start: Int) -> [Hop] {
  require 0 <= start < @times.size
  decreases @times[start] else 0
  claim if @times[start] is some(time) {
    is_simple_route(@city, start, result, @destination)
      and has_no_bridge(@city, result)
      and length(@city, result) == time
  }

  // Each junction on the way is nearer, so the route can't come back.
  claim every hop in result {
    @times.get(hop.to) is some(some(left)) and left < (@times[start] else 0)
  }

  hop = @first_hops[start] else return []
  [hop] + @hops_from(hop.to)
}

// What it means for a trip to be one that could really have been driven.
import ./bridge { Bridge }
import ./city { City, Road }
import ./driver { Leg }

pub spec data Stop { junction: Int, time: Int }

// The legs lead from `start` to `end` by roads that are on the map, and take just the time between.
// The driver waits only while a bridge is open to boats, and crosses only when it isn't.
pub spec fn is_real_trip(
  city: City,
  bridges: [Bridge],
  start: Stop,
  legs: [Leg],
  end: Stop,
) -> Bool {
  leg = legs.last() else return start == end
  road = city.roads.get(leg.hop.road) else return false
  crossing = end.time - road.beyond
  at_bridge = crossing - leg.wait
  previous = Stop { junction: road.from, time: at_bridge - road.approach }
  road.to == leg.hop.to == end.junction
    and leg.wait >= 0
    and (every second in at_bridge..crossing { is_open_to_boats(road, bridges, second) })
    and not is_open_to_boats(road, bridges, crossing)
    and is_real_trip(city, bridges, start, legs[..legs.size - 1], previous)
}

pub spec fn is_open_to_boats(road: Road, bridges: [Bridge], time: Int) -> Bool {
  bridges.get(road.bridge else -1) is some(bridge) and bridge.schedule.stops_traffic(time)
}

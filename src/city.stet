// The map. Junctions, bridges and roads are known by their positions in a City's lists.
import ./times { Seconds }

// One direction of a street. A driver reaches its bridge after `approach` seconds, and the far
// junction `beyond` seconds after getting across.
pub data Road { from: Size, to: Size, approach: Seconds, beyond: Seconds = 0, bridge: Size? = none }
  where approach + beyond >= 1 and from != to

pub fn Road.seconds(self) -> Int { @approach + @beyond }

pub data City {
  junctions: List<Text>,
  bridges: List<Text>,
  roads: List<Road>,
  destinations: List<Size>,  // the junctions that every table leads to
}

// From a junction to the destination that has the position `guide` in City.destinations.
pub data Journey { from: Size, guide: Size }

// Whether every road joins two of its junctions, over one of its bridges or none.
pub fn City.is_well_formed(self) -> Bool {
  @roads.all(road => {
    road.from < @junctions.size
      and road.to < @junctions.size
      and (road.bridge else -1) < @bridges.size
  })
}

// The junctions at which the matching roads start, each one once.
pub fn City.starts_of(self, matches: fn(Road) -> Bool) -> List<Size> {
  claim every road in @roads { not matches(road) or result.has(road.from) }

  var starts = Set<Size>()
  for road in @roads {
    if matches(road) { starts.add(road.from) }
  }

  starts.keys()
}

// How long it takes from each junction with no waits, or none if there's no route.
pub fn City.usual_times(self, destination: Size) -> List<Int?> {
  var times = List<Int?>.filled(@junctions.size, none), has_changed = true
  times[destination] = 0
  while replace(edit has_changed, false) {
    for road in @roads {
      onward = times[road.to] else continue
      if times[road.from] is some(known) and known <= road.seconds() + onward { continue }
      times[road.from] = road.seconds() + onward
      has_changed = true
    }
  }

  times
}

// The map. Junctions, bridges and roads are known by their positions in a City's lists.
import ./times { Seconds }

// One direction of a street. A driver reaches its bridge after `approach` seconds, and the far
// junction `beyond` seconds after getting across.
pub data Road { from: Size, to: Size, approach: Seconds, beyond: Seconds = 0, bridge: Size? = none }
  where approach + beyond >= 1

pub fn Road.seconds(self) -> Int { @approach + @beyond }

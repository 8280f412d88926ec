// The rules that a driver follows.
import ./advice { Advice }
import ./arrivals { Hop }
import ./bridge { Bridge }
import ./city { City, Road }

// A road that has been driven, and the wait at its bridge.
pub data Leg { hop: Hop, wait: Int = 0 }

// A driver who is at `junction` in the second `time`.
pub type Driver {
  pub readonly junction: Size,
  pub readonly time: Int,
  route: Frozen<List<Hop>>,  // Thousands of drivers may start with the same one.
  hops_done: Size = 0,
}

pub fn Driver.new(junction: Size, time: Int, route: Frozen<List<Hop>>) -> Driver {
  Driver { junction, time, route }
}

pub fn Driver.has_arrived(self) -> Bool { @hops_done == @route.value.size }

// Takes the whole route that a sign shows, if it shows one.
pub fn Driver.follow(edit self, take sign: Advice?) {
  advice = take sign else return
  @route = Frozen.of(advice.route)
  @hops_done = 0
}

// Drives to the next junction.
pub fn Driver.drive_on(edit self, city: City, bridges: [Bridge]) -> Leg {
  require not @has_arrived()

  hop = @route.value[@hops_done]
  road = city.roads[hop.road]
  wait = wait_on(road, bridges, @time)
  @hops_done += 1
  @junction = road.to
  @time += road.seconds() + wait
  Leg { hop, wait }
}

fn wait_on(road: Road, bridges: [Bridge], departure: Int) -> Int {
  bridge = road.bridge else return 0
  at_bridge = departure + road.approach
  bridges[bridge].schedule.next_gap(at_bridge).first - at_bridge
}

// When the driver would arrive by keeping to their route.
pub fn Driver.arrival(self, city: City, bridges: [Bridge]) -> Int {
  var driver = copy self
  while not driver.has_arrived() { _ = driver.drive_on(city, bridges) }
  driver.time
}

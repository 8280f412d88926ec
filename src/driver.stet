// The rules that a driver follows.
import ./advice { Advice }
import ./arrivals { Hop }
import ./bridge { Bridge }
import ./city { City, Road }
import ./trips { is_open_to_boats }

// A road that has been driven, and the wait at its bridge.
pub data Leg { hop: Hop, wait: Int = 0 }

// A driver who is at `junction` in the second `time`.
pub type Driver {
  pub readonly junction: Size,
  pub readonly time: Int,
  route: Frozen<List<Hop>>,  // Thousands of drivers may start with the same one.
  hops_done: Size = 0,
}
  claim @hops_done <= @route.value.size

pub spec fn Driver.ahead(self) -> [Hop] { @route.value[@hops_done..] }

pub fn Driver.new(junction: Size, time: Int, route: Frozen<List<Hop>>) -> Driver {
  claim result.junction == junction and result.time == time and result.ahead() == route.value

  Driver { junction, time, route }
}

pub fn Driver.has_arrived(self) -> Bool { @hops_done == @route.value.size }

// Takes the whole route that a sign shows, if it shows one.
pub fn Driver.follow(edit self, take sign: Advice?) {
  claim @junction == old @junction and @time == old @time
  claim @ahead() == if old sign is some(shown) { shown.route.value } else { (old self).ahead() }

  advice = take sign else return
  @route = advice.route
  @hops_done = 0
}

// Drives to the next junction.
pub fn Driver.drive_on(edit self, city: City, bridges: [Bridge]) -> Leg {
  require not @has_arrived()
  claim (old self).ahead().first() == result.hop and @ahead() == (old self).ahead()[1..]
  claim city.roads.get(result.hop.road) is some(taken)
    and @junction == taken.to
    and result.wait >= 0
    and @time == old @time + taken.seconds() + result.wait
    and not is_open_to_boats(taken, bridges, @time - taken.beyond)
    and every second in old @time + taken.approach..@time - taken.beyond {
      is_open_to_boats(taken, bridges, second)
    }

  hop = @route.value[@hops_done]
  road = city.roads[hop.road]
  wait = wait_on(road, bridges, @time)
  @hops_done += 1
  @junction = road.to
  @time += road.seconds() + wait
  Leg { hop, wait }
}

fn wait_on(road: Road, bridges: [Bridge], departure: Int) -> Int {
  bridge = road.bridge else return 0
  at_bridge = departure + road.approach
  bridges[bridge].schedule.next_gap(at_bridge).first - at_bridge
}

// When the driver would arrive by keeping to their route.
pub fn Driver.arrival(self, city: City, bridges: [Bridge]) -> Int {
  var driver = copy self
  while not driver.has_arrived() { _ = driver.drive_on(city, bridges) }
  driver.time
}

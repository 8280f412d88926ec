// Judges advice with full knowledge: the whole map, and the bridges' own schedules. It searches the
// map directly, and uses no junction's table.
import ./advice { Advice }
import ./arrivals { Hop }
import ./bridge { Bridge }
import ./city { City, Road }
import ./times { clock_limit }

pub data Trip { arrival: Int, route: List<Hop> }

// `too_hopeful` and `too_gloomy` are for a best route with a wrong arrival time, and `unaware` for
// a sign that has no route when there is one.
pub type Grade = exact | too_hopeful | too_gloomy | slower | unaware

// `seconds` is how far off the advice is. `better` is the route that it should have given, if any.
pub data Finding { grade: Grade, seconds: Int = 0, better: List<Hop> = [] }

// The best way found to reach a junction, and the road that it comes in by.
data Reached { time: Int, driving: Int, junction: Size, road: Size? }

fn is_sooner(a: Reached, b: Reached) -> Bool { (a.time, a.driving) < (b.time, b.driving) }

pub type Referee { roads: List<Road>, exits: List<List<Size>> }

pub fn Referee.new(city: City) -> Referee {
  var exits = List.filled(city.junctions.size, List<Size>())
  for number, road in city.roads { exits[road.from].push(number) }
  Referee { roads: city.roads, exits }
}

fn far_end(road: Road, bridges: [Bridge], departure: Int) -> Int {
  bridge = road.bridge else return departure + road.seconds()
  bridges[bridge].schedule.next_gap(departure + road.approach).first + road.beyond
}

// Dijkstra's search, which is exact here because nobody gains by reaching a bridge later.
pub fn Referee.best_trip(self, bridges: [Bridge], from: Size, to: Size, departure: Int) -> Trip? {
  var done = List<Reached?>.filled(@exits.size, none), queue = Heap<Reached>()
  queue.push(Reached { time: departure, driving: 0, junction: from, road: none }, is_sooner)
  while queue.pop(is_sooner) is some(here) {
    if done[here.junction] is not none { continue }
    done[here.junction] = here
    if here.junction == to {
      return Trip { arrival: here.time, route: @route_to(to, done) }
    }

    for number in @exits[here.junction] {
      road = @roads[number]
      if done[road.to] is not none { continue }
      time = far_end(road, bridges, here.time)
      driving = here.driving + road.seconds()
      queue.push(Reached { time, driving, junction: road.to, road: number }, is_sooner)
    }
  }

  none
}

fn Referee.route_to(self, end: Size, done: [Reached?]) -> List<Hop> {
  var route = List<Hop>(), at = end
  while done[at]?.road is some(number) {
    route.push(Hop { road: number, to: at })
    at = @roads[number].from
  }

  route.reverse()
  route
}

// A trip that's judged many times. `usual` is what it takes with no waits, or none if it can't be
// made.
pub data Journey { from: Size, to: Size, usual: Int? }

pub fn Referee.journey(self, bridges: [Bridge], from: Size, to: Size) -> Journey {
  // Every opening is over by the end of the clock.
  usual = @best_trip(bridges, from, to, clock_limit).map(trip => trip.arrival - clock_limit)
  Journey { from, to, usual }
}

pub fn Referee.judge(
  self,
  bridges: [Bridge],
  journey: Journey,
  now: Int,
  given: Advice?,
) -> Finding {
  advice = given else {
    if journey.usual is none { return Finding { grade: :exact } }
    return Finding { grade: :unaware, better: @best_of(bridges, journey, now).route }
  }

  // Nothing beats the usual time, so most advice needs no search.
  actual = @drive(bridges, journey, advice.route, now)
  if actual - now != journey.usual {
    best = @best_of(bridges, journey, now)
    if best.arrival < actual {
      return Finding { grade: :slower, seconds: actual - best.arrival, better: best.route }
    }
  }

  grade: Grade = if advice.arrival < actual {
    :too_hopeful
  } else if advice.arrival > actual {
    :too_gloomy
  } else {
    :exact
  }

  Finding { grade, seconds: (advice.arrival - actual).abs() }
}

fn Referee.best_of(self, bridges: [Bridge], journey: Journey, now: Int) -> Trip {
  @best_trip(bridges, journey.from, journey.to, now) else panic("an opening only delays a trip")
}

fn Referee.drive(self, bridges: [Bridge], journey: Journey, route: [Hop], departure: Int) -> Int {
  var at = journey.from, time = departure
  for hop in route {
    road = @roads[hop.road]
    if road.from != at { panic("a route's roads join up") }
    time = far_end(road, bridges, time)
    at = road.to
  }

  if at != journey.to { panic("a route ends at its destination") }
  time
}

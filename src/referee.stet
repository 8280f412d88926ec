// Judges advice with full knowledge: the whole map, and the bridges' own schedules. It searches the
// map directly, and uses no junction's table.
import ./advice { Advice }
import ./arrivals { Hop }
import ./bridge { Bridge }
import ./city { City, Journey, Road }

pub data Trip { arrival: Int, driving: Int, route: List<Hop> }

// `too_hopeful` and `too_gloomy` are for a best route with a wrong arrival time, `longer` for one
// that's as fast as the best but has more driving, and `unaware` for a sign that has no route when
// there is one.
pub type Grade = exact | too_hopeful | too_gloomy | longer | slower | unaware

// `seconds` is how far off the advice is. `better` is the route that it should have given, if any.
pub data Finding { grade: Grade, seconds: Int = 0, better: List<Hop> = [] }

// The last road of a way, and the position of the rest of that way among those already followed.
data Backlink { after: Size, road: Size }

// A way to reach a junction. `outlook` is the arrival and the total driving that it would lead to
// if no bridge were in the way from there on.
data Reached { outlook: (Int, Int), time: Int, driving: Int, junction: Size, came_by: Backlink? }

fn looks_better(a: Reached, b: Reached) -> Bool { a.outlook < b.outlook }

pub type Referee {
  city: City,
  exits: List<List<Size>>,
  usual: List<List<Int?>>,  // by destination and then by junction
}

pub fn Referee.new(city: City) -> Referee {
  var exits = List.filled(city.junctions.size, List<Size>())
  for number, road in city.roads { exits[road.from].push(number) }
  Referee {
    city,
    exits,
    usual: city.destinations.map(destination => city.usual_times(destination)),
  }
}

fn far_end(road: Road, bridges: [Bridge], departure: Int) -> Int {
  bridge = road.bridge else return departure + road.seconds()
  bridges[bridge].schedule.next_gap(departure + road.approach).first + road.beyond
}

// The earliest arrival, with the least driving. It's an A* search, which is exact here because
// nobody gains by reaching a bridge later. A later way to a junction is still followed if it has
// less driving, since a wait further on may cancel the difference.
pub fn Referee.best_trip(self, bridges: [Bridge], journey: Journey, departure: Int) -> Trip? {
  var least_driving = List.filled(@exits.size, Int.max_value())
  var followed = List<Reached>(), queue = Heap<Reached>()
  start = Reached {
    outlook: (0, 0),
    time: departure,
    driving: 0,
    junction: journey.from,
    came_by: none,
  }

  queue.push(start, looks_better)
  while queue.pop(looks_better) is some(here) {
    if here.driving >= least_driving[here.junction] { continue }
    least_driving[here.junction] = here.driving
    if here.junction == @city.destinations[journey.guide] {
      return Trip { arrival: here.time, driving: here.driving, route: route_to(here, followed) }
    }

    for number in @exits[here.junction] {
      road = @city.roads[number]
      driving = here.driving + road.seconds()
      if driving >= least_driving[road.to] { continue }
      onward = @usual[journey.guide][road.to] else continue
      time = far_end(road, bridges, here.time)
      outlook = (time + onward, driving + onward)
      came_by = Backlink { after: followed.size, road: number }
      queue.push(Reached { outlook, time, driving, junction: road.to, came_by }, looks_better)
    }

    followed.push(here)
  }

  none
}

fn route_to(end: Reached, followed: [Reached]) -> List<Hop> {
  var route = List<Hop>(), here = end
  while here.came_by is some(link) {
    route.push(Hop { road: link.road, to: here.junction })
    here = followed[link.after]
  }

  route.reverse()
  route
}

pub fn Referee.judge(
  self,
  bridges: [Bridge],
  journey: Journey,
  now: Int,
  given: Advice?,
) -> Finding {
  usual = @usual[journey.guide][journey.from]
  advice = given else {
    if usual is none { return Finding { grade: :exact } }
    return Finding { grade: :unaware, better: @best_of(bridges, journey, now).route }
  }

  // Nothing beats the usual time, so most advice needs no search.
  actual = @drive(bridges, journey, advice.route, now)
  if actual - now != usual {
    best = @best_of(bridges, journey, now)
    if best.arrival < actual {
      return Finding { grade: :slower, seconds: actual - best.arrival, better: best.route }
    }

    driving = advice.route.sum(hop => @city.roads[hop.road].seconds())
    if best.driving < driving {
      return Finding { grade: :longer, seconds: driving - best.driving, better: best.route }
    }
  }

  grade: Grade = if advice.arrival < actual {
    :too_hopeful
  } else if advice.arrival > actual {
    :too_gloomy
  } else {
    :exact
  }

  Finding { grade, seconds: (advice.arrival - actual).abs() }
}

// For a journey that has a route.
pub fn Referee.best_of(self, bridges: [Bridge], journey: Journey, now: Int) -> Trip {
  @best_trip(bridges, journey, now) else panic("an opening only delays a trip")
}

fn Referee.drive(self, bridges: [Bridge], journey: Journey, route: [Hop], departure: Int) -> Int {
  var at = journey.from, time = departure
  for hop in route {
    road = @city.roads[hop.road]
    if road.from != at { panic("a route's roads join up") }
    time = far_end(road, bridges, time)
    at = road.to
  }

  if at != @city.destinations[journey.guide] { panic("a route ends at its destination") }
  time
}

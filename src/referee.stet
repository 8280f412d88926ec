// Judges advice with full knowledge: the whole map, and the bridges' own schedules. It searches the
// map directly, and uses no junction's table.
import ./advice { Advice }
import ./arrivals { Hop }
import ./bridge { Bridge }
import ./city { City, Road }

pub data Trip { arrival: Int, route: List<Hop> }

// `too_hopeful` and `too_gloomy` are for a best route with a wrong arrival time, and `unaware` for
// a sign that has no route when there is one.
pub type Grade = exact | too_hopeful | too_gloomy | slower | unaware

// `seconds` is how far off the advice is. `better` is the route that it should have given, if any.
pub data Finding { grade: Grade, seconds: Int = 0, better: List<Hop> = [] }

// From a junction to the destination that has the position `guide` in City.destinations.
pub data Journey { from: Size, guide: Size }

// A way to reach a junction by `road`. `outlook` is the arrival and the total driving that it would
// lead to if no bridge were in the way from there on.
data Reached { outlook: (Int, Int), time: Int, driving: Int, junction: Size, road: Size? }

fn looks_better(a: Reached, b: Reached) -> Bool { a.outlook < b.outlook }

pub type Referee {
  city: City,
  exits: List<List<Size>>,
  usual: List<List<Int?>>,  // by destination and then by junction
}

pub fn Referee.new(city: City) -> Referee {
  var exits = List.filled(city.junctions.size, List<Size>())
  for number, road in city.roads { exits[road.from].push(number) }
  Referee {
    city,
    exits,
    usual: city.destinations.map(destination => usual_times(city, destination)),
  }
}

// How long it takes from each junction with no waits, or none if there's no route.
fn usual_times(city: City, destination: Size) -> List<Int?> {
  var times = List<Int?>.filled(city.junctions.size, none), has_changed = true
  times[destination] = 0
  while replace(edit has_changed, false) {
    for road in city.roads {
      onward = times[road.to] else continue
      if times[road.from] is some(known) and known <= road.seconds() + onward { continue }
      times[road.from] = road.seconds() + onward
      has_changed = true
    }
  }

  times
}

fn far_end(road: Road, bridges: [Bridge], departure: Int) -> Int {
  bridge = road.bridge else return departure + road.seconds()
  bridges[bridge].schedule.next_gap(departure + road.approach).first + road.beyond
}

// An A* search, which is exact here because nobody gains by reaching a bridge later.
pub fn Referee.best_trip(self, bridges: [Bridge], journey: Journey, departure: Int) -> Trip? {
  var done = List<Reached?>.filled(@exits.size, none), queue = Heap<Reached>()
  start = Reached {
    outlook: (0, 0),
    time: departure,
    driving: 0,
    junction: journey.from,
    road: none,
  }

  queue.push(start, looks_better)
  while queue.pop(looks_better) is some(here) {
    if done[here.junction] is not none { continue }
    done[here.junction] = here
    if here.junction == @city.destinations[journey.guide] {
      return Trip { arrival: here.time, route: @route_to(here.junction, done) }
    }

    for number in @exits[here.junction] {
      road = @city.roads[number]
      if done[road.to] is not none { continue }
      onward = @usual[journey.guide][road.to] else continue
      time = far_end(road, bridges, here.time)
      driving = here.driving + road.seconds()
      outlook = (time + onward, driving + onward)
      queue.push(Reached { outlook, time, driving, junction: road.to, road: number }, looks_better)
    }
  }

  none
}

fn Referee.route_to(self, end: Size, done: [Reached?]) -> List<Hop> {
  var route = List<Hop>(), at = end
  while done[at]?.road is some(number) {
    route.push(Hop { road: number, to: at })
    at = @city.roads[number].from
  }

  route.reverse()
  route
}

pub fn Referee.judge(
  self,
  bridges: [Bridge],
  journey: Journey,
  now: Int,
  given: Advice?,
) -> Finding {
  usual = @usual[journey.guide][journey.from]
  advice = given else {
    if usual is none { return Finding { grade: :exact } }
    return Finding { grade: :unaware, better: @best_of(bridges, journey, now).route }
  }

  // Nothing beats the usual time, so most advice needs no search.
  actual = @drive(bridges, journey, advice.route, now)
  if actual - now != usual {
    best = @best_of(bridges, journey, now)
    if best.arrival < actual {
      return Finding { grade: :slower, seconds: actual - best.arrival, better: best.route }
    }
  }

  grade: Grade = if advice.arrival < actual {
    :too_hopeful
  } else if advice.arrival > actual {
    :too_gloomy
  } else {
    :exact
  }

  Finding { grade, seconds: (advice.arrival - actual).abs() }
}

fn Referee.best_of(self, bridges: [Bridge], journey: Journey, now: Int) -> Trip {
  @best_trip(bridges, journey, now) else panic("an opening only delays a trip")
}

fn Referee.drive(self, bridges: [Bridge], journey: Journey, route: [Hop], departure: Int) -> Int {
  var at = journey.from, time = departure
  for hop in route {
    road = @city.roads[hop.road]
    if road.from != at { panic("a route's roads join up") }
    time = far_end(road, bridges, time)
    at = road.to
  }

  if at != @city.destinations[journey.guide] { panic("a route ends at its destination") }
  time
}

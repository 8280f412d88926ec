// The proof that settled tables are exact, in a city of any shape. promises.stet carries that over
// to the signs, by settled_sign_shows_its_table.
part proofs/delivery, proofs/land, proofs/later_tables, proofs/settled, proofs/ties, proofs/usual

import ./advice { Verdict, table_advice }
import ./arrivals { Hop, Table, leaving_later_is_never_earlier, passes }
import ./bridge { Bridge }
import ./city { City, Road }
import ./junction { Junction }
import ./knowledge { known_opening, newest_table, notice_in }
import ./land { LandRoutes }
import ./messages { Message, Node, Outbox, Subject, last_about, last_word_is_answered }
import ./routes { has_no_bridge, has_no_circle, is_simple_route, length }
import ./routing { Exit, is_best, wins_ties }
import ./simulation { Simulation }
import ./times { clock_limit, end_of_time }

// Every node's state, and one of the destinations, which has the position `guide`.
pub spec data World { city: City, bridges: [Bridge], junctions: [Junction], guide: Int, now: Int }

// When a driver gets to a road's far end, going by what its bridge really plans.
spec fn World.far_end(self, road: Road, departure: Int) -> Int {
  at_bridge = departure + road.approach
  bridge = @bridges.get(road.bridge else -1) else return at_bridge + road.beyond
  bridge.schedule.crossing_time(at_bridge) + road.beyond
}

pub spec fn World.drive(self, route: [Hop], departure: Int) -> Int {
  claim result >= departure

  hop = route.first() else return departure
  road = @city.roads.get(hop.road) else return departure
  @drive(route[1..], @far_end(road, departure))
}

// Where the routes part, `route` takes the road that's earlier in the file.
pub spec fn is_listed_first(route: [Hop], other: [Hop]) -> Bool {
  hop = route.first() else return true
  rival = other.first() else return false
  hop.road < rival.road or (hop.road == rival.road and is_listed_first(route[1..], other[1..]))
}

pub spec fn wins_tie(city: City, route: [Hop], other: [Hop]) -> Bool {
  length(city, route) < length(city, other)
    or (length(city, route) == length(city, other) and is_listed_first(route, other))
}

pub spec fn World.leads_there(self, start: Int, route: [Hop]) -> Bool {
  hop = route.first() else return @city.destinations.get(@guide) == start
  road = @city.roads.get(hop.road) else return false
  road.from == start and road.to == hop.to and @leads_there(hop.to, route[1..])
}

pub spec fn World.has_table(self, junction: Int) -> Bool {
  0 <= junction < @junctions.size and 0 <= @guide < @junctions[junction].guides.size
}

pub spec fn World.table_at(self, junction: Int) -> Table {
  require @has_table(junction)

  @junctions[junction].guides[@guide].arrivals
}

// Every junction has heard the latest from its bridges and its neighbors, and has worked it in.
pub spec fn World.is_settled(self) -> Bool {
  (every junction in 0..@junctions.size { @is_caught_up(junction) })
    and every number, road in @city.roads {
      road.from < @junctions.size and @junctions[road.from].exits.any(exit => exit.number == number)
    }
}

spec fn World.is_caught_up(self, number: Int) -> Bool {
  if not @has_table(number) { return false }
  junction = @junctions[number]
  guide = junction.guides[@guide]
  junction.number == number
    and @city.destinations.get(@guide) == guide.destination
    and not guide.is_stale()
    and guide.refreshed_at <= @now
    and guide.onward.size == junction.exits.size
    and every at, exit in junction.exits {
      @city.roads.get(exit.number) == exit.road
        and exit.road.from == number
        and @knows_openings(exit)
        and @has_table(exit.road.to)
        and guide.onward[at].is_usable_part(@table_at(exit.road.to), number)
    }
}

spec fn World.knows_openings(self, exit: Exit) -> Bool {
  bridge = @bridges.get(exit.road.bridge else -1) else return exit.schedule.openings.size == 0
  exit.schedule.openings == bridge.schedule.openings
}

pub spec fn world_of(simulation: Simulation, guide: Int) -> World {
  World {
    city: simulation.city,
    bridges: simulation.bridges,
    junctions: simulation.junctions,
    guide,
    now: simulation.now(),
  }
}

// What the report calls settled is what the proofs below suppose, whatever the network has done.
pub proof fn acknowledged_means_settled(simulation: Simulation, guide: Int) {
  require simulation.is_settled(), 0 <= guide < simulation.city.destinations.size
  claim world_of(simulation, guide).is_settled()

  prove every number in 0..simulation.junctions.size {
    world_of(simulation, guide).is_caught_up(number)
  } by {
    junction_is_caught_up(simulation, guide, number)
  }
}

// No route at all, even one with loops, beats a settled table. If there is one, the table has one
// too.
pub proof fn nothing_beats_table_advice(world: World, start: Int, departure: Int, route: [Hop]) {
  require world.is_settled(), world.has_table(start), world.now <= departure <= end_of_time
  require world.leads_there(start, route), world.drive(route, departure) <= end_of_time
  claim table_advice(world.table_at(start), departure) is some(advice)
    and advice.arrival <= world.drive(route, departure)

  table_is_earliest(world, start, departure, route)
}

// A settled table's route leads to the destination, and gets there in the very second that it says.
pub proof fn table_advice_comes_true(world: World, start: Int, departure: Int) {
  require world.is_settled(), world.has_table(start), world.now <= departure <= end_of_time
  claim if table_advice(world.table_at(start), departure) is some(advice) {
    world.leads_there(start, advice.route)
      and world.drive(advice.route, departure) == advice.arrival
      and length(world.city, advice.route) == advice.driving
  }

  if world.table_at(start).arrival(departure) <= end_of_time {
    route_is_real(world, start, departure)
    table_is_earliest(world, start, departure, world.table_at(start).route(departure))
  }
}

// Of the routes that arrive in the same second, a settled table has the one with the least driving,
// and of those, the one whose streets come first in the file.
pub proof fn table_advice_wins_ties(world: World, start: Int, departure: Int, route: [Hop]) {
  require world.is_settled(), world.has_table(start), world.now <= departure <= end_of_time
  require world.leads_there(start, route)
  claim if table_advice(world.table_at(start), departure) is some(advice)
      and advice.arrival == world.drive(route, departure) {
    wins_tie(world.city, advice.route, route)
  }

  if world.table_at(start).arrival(departure) == world.drive(route, departure) <= end_of_time {
    table_wins_ties(world, start, departure, route)
  }
}

// The route for departures after every opening.
pub spec fn World.usual_route(self, start: Int) -> [Hop] {
  require @has_table(start)

  last = @table_at(start).rows.last() else return []
  last.route.value
}

// The usual route is a real one, and none is shorter. A settled table says "detour" just when its
// route is longer than that, and otherwise "wait" just when a bridge holds the driver up.
pub proof fn table_advice_has_the_right_word(
  world: World,
  start: Int,
  departure: Int,
  other: [Hop],
) {
  require world.is_settled(), world.has_table(start), world.now <= departure <= end_of_time
  require world.leads_there(start, other), clock_limit + length(world.city, other) <= end_of_time
  claim if table_advice(world.table_at(start), departure) is some(advice) {
    world.leads_there(start, world.usual_route(start))
      and length(world.city, world.usual_route(start)) <= length(world.city, other)
      and advice.verdict == world.word_for(advice.route, world.usual_route(start), departure)
  }

  table_advice_comes_true(world, start, departure)
  if world.table_at(start).arrival(departure) <= end_of_time {
    usual_route_is_shortest(world, start, other)
  }
}

pub spec fn World.word_for(self, route: [Hop], shortest: [Hop], departure: Int) -> Verdict {
  if length(@city, route) > length(@city, shortest) { return :detour }
  if @drive(route, departure) == departure + length(@city, route) { :clear } else { :wait }
}

// Between any two settled moments in one city, a departure's directions differ only if the old
// route has become slower, or the new one has become faster.
pub proof fn table_advice_spares_the_undelayed(
  before: World,
  after: World,
  start: Int,
  departure: Int,
) {
  require before.is_settled(), before.has_table(start), before.now <= departure <= end_of_time
  require after.is_settled(), after.has_table(start), after.now <= departure
  require before.city == after.city, before.guide == after.guide
  claim if table_advice(before.table_at(start), departure) is some(was)
      and after.drive(was.route, departure) <= before.drive(was.route, departure) {
    table_advice(after.table_at(start), departure) is some(advice)
      and (advice.route == was.route
        or after.drive(advice.route, departure) < before.drive(advice.route, departure))
  }

  was = before.table_at(start).route(departure)
  if before.table_at(start).arrival(departure) <= end_of_time
      and after.drive(was, departure) <= before.drive(was, departure) {
    route_is_real(before, start, departure)
    table_is_earliest(after, start, departure, was)

    route = after.table_at(start).route(departure)
    route_is_real(after, start, departure)
    if after.drive(route, departure) >= before.drive(route, departure) {
      table_is_earliest(after, start, departure, route)

      // All four arrivals are the same, so the old route won a tie before the news.
      table_wins_ties(before, start, departure, route)

      // And the new route won the same tie after it.
      table_wins_ties(after, start, departure, was)
      one_route_is_first(after, start, route, was)
    }
  }
}

pub spec fn end_of(start: Int, route: [Hop]) -> Int { route.last()?.to else start }

// It has the same map and destination, and no bridge has changed its plans.
pub spec fn World.has_same_plans(self, other: World) -> Bool {
  @city == other.city
    and @guide == other.guide
    and @bridges.size == other.bridges.size
    and every number, bridge in @bridges {
      every time: Int {
        bridge.schedule.stops_traffic(time) == other.bridges[number].schedule.stops_traffic(time)
      }
    }
}

pub spec fn World.gets_there_at(self, start: Int, route: [Hop], arrival: Int) -> Bool {
  @leads_there(start, route) and @drive(route, @now) == arrival
}

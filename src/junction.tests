import ./arrivals { Hop, Row }
import ./city { Road }

// The market is a minute from the quay over the bridge, or from the park, which has its own way
// there. The station's road leads to the market.
const market = 0
const quay = 1
const park = 2
const station = 3

const town = City {
  junctions: ["Market", "Quay", "Park", "Station"],
  bridges: ["Lock"],
  roads: [
    Road { from: market, to: quay, approach: 20, beyond: 40, bridge: 0 },
    Road { from: market, to: park, approach: 60 },
    Road { from: station, to: market, approach: 60 },
  ],
  destinations: [quay],
}

fn notice(serial: Int, opening: Opening) -> Message {
  Message { from: :bridge(0), to: :junction(market), serial, body: :notice("barge", opening) }
}

fn table_from(neighbor: Size, serial: Int, arrivals: Table) -> Message {
  body = Frozen.of(arrivals)
  Message { from: :junction(neighbor), to: :junction(market), serial, body: :arrivals(0, body) }
}

fn steady(driving: Size, stops: [Int]) -> Table {
  require driving <= 1000

  var arrivals = Table.new()
  route = Frozen.of(stops.map(to => Hop { road: 9, to }))
  arrivals.add(Row { first: 0, last: 9999, driving, earliest: driving, route })
  arrivals
}

fn market_junction() -> Junction {
  var junction = Junction.new(market, town)
  junction.receive(table_from(quay, 1, Table.at_destination()))
  _ = junction.tick(0)
  junction
}

// The arrival for a driver who leaves at 100, once the junction has heard these messages.
fn arrival_after(all_news: [Message]) -> Int? {
  var junction = market_junction()
  for now, message in all_news {
    junction.receive(message)
    _ = junction.tick(now)
  }

  junction.guides[0].arrivals.row_for(100).map(row => row.arrival(100))
}

const barge: Opening = :planned(120, 420, 0)

test "an opening means a wait, or a detour once a neighbor offers one" {
  expect arrival_after([]) == 160
  expect arrival_after([notice(1, barge)]) == 460
  expect arrival_after([notice(1, barge), table_from(park, 1, steady(120, [quay]))]) == 280
}

test "a route that comes back here isn't taken for a detour" {
  expect arrival_after([table_from(park, 1, steady(120, [market, quay])), notice(1, barge)]) == 460
}

test "a delayed announcement doesn't restore a canceled opening" {
  expect arrival_after([notice(2, :canceled), notice(1, barge)]) == 160
  expect arrival_after([notice(1, barge), notice(2, :canceled), notice(1, barge)]) == 160
}

test "of a shortening and an extension, the one that was made last holds in any order" {
  announced = notice(1, barge)
  shortened = notice(2, :planned(120, 200, 1))
  extended = notice(3, :planned(120, 300, 2))
  expect arrival_after([announced, shortened, announced]) == 240
  expect arrival_after([shortened, announced]) == 240
  expect arrival_after([shortened, extended, shortened, announced]) == 340
  expect arrival_after([announced, extended, shortened]) == 340
  expect arrival_after([notice(4, :canceled), shortened]) == 160
}

test "a delayed table doesn't replace a newer one" {
  newer = table_from(park, 2, steady(120, [quay]))
  expect arrival_after([notice(1, barge), newer, table_from(park, 1, steady(200, [quay]))]) == 280
}

test "a changed table goes to the junctions that lead here, and an unchanged one doesn't" {
  var junction = market_junction()
  junction.receive(table_from(park, 1, steady(120, [quay])))
  expect junction.tick(1).all(message => message.body is :receipt)

  junction.receive(notice(1, barge))
  expect junction.tick(2).filter(message => message.body is not :receipt).map(message => message.to)
    == [:junction(station)]
}

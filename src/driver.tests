import ./hindsight { real_bridges }
import ./scenario { parse }

// The bridge is open from 120 to 420.
const lock = """
  road Home Market 1m
  bridge Lock Market Quay 20s 40s
  road Home Quay 3m
  destination Quay
  00:00 announce Lock barge 00:02 00:07
  """

const over_bridge: List<Hop> = [Hop { road: 0, to: 1 }, Hop { road: 2, to: 2 }]
const back_home: List<Hop> = [Hop { road: 1, to: 0 }, Hop { road: 4, to: 2 }]

test "a driver waits from an opening's first second until its end" {
  (departure, wait) = each((39, 0), (40, 300), (339, 1), (340, 0))
  day = parse(lock)
  bridges = real_bridges(day)
  var driver = Driver.new(0, departure, Frozen.of(over_bridge))
  expect driver.arrival(day.city, bridges) == departure + 120 + wait
  expect driver.drive_on(day.city, bridges) == Leg { hop: over_bridge[0] }
  expect (driver.junction, driver.time) == (1, departure + 60) and not driver.has_arrived()
  expect driver.drive_on(day.city, bridges) == Leg { hop: over_bridge[1], wait }
  expect (driver.junction, driver.time) == (2, departure + 120 + wait) and driver.has_arrived()
}

test "a driver turns back if a sign says to, and keeps going if it has no route" {
  day = parse(lock)
  bridges = real_bridges(day)
  var driver = Driver.new(0, 40, Frozen.of(over_bridge))
  _ = driver.drive_on(day.city, bridges)
  driver.follow(none)
  expect driver.arrival(day.city, bridges) == 460

  driver.follow(Advice {
    verdict: :detour,
    route: Frozen.of(back_home),
    driving: 240,
    arrival: 340,
  })

  expect driver.arrival(day.city, bridges) == 340
  expect driver.drive_on(day.city, bridges).hop.to == 0
}

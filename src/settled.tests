import random
import ./model { quiet_time, random_faults, random_scenario }
import ./simulation { Simulation }

// Runs a random day until the first second from `earliest` on in which the simulation says that
// news has settled. acknowledged_means_settled proves the premise for such a second, and this shows
// that one comes.
fn settled_day(seed: u32, earliest: u8) -> (City, Simulation, Int) {
  tested claim every guide in 0..result.0.destinations.size {
    World {
      city: result.0,
      bridges: result.1.bridges,
      junctions: result.1.junctions,
      guide,
      now: result.2,
    }.is_settled()
  }

  var rng = random.new(seed)
  scenario = random_scenario(edit rng)
  var simulation = Simulation.new(scenario, random_faults(edit rng)), now = Int(earliest)
  if rng.chance(0.7) { simulation.warm_up() }
  simulation.run_through(now)
  while not simulation.is_settled() {
    now += 1
    simulation.run_through(now)
  }

  (scenario.city, simulation, now)
}

test "once everything is acknowledged, the proofs' premise holds" (seed: u32, earliest: u8) {
  (city, simulation, _) = settled_day(seed, earliest)
  expect simulation.junctions.size == city.junctions.size
}

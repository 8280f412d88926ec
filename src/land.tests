import random
import ./model { Model, random_city }
import ./scenario { Scenario }

test "a land route is the best of all the routes with no bridge" (seed: u32) {
  var rng = random.new(seed)
  for _ in 0..20 {
    city = random_city(edit rng)
    model = Model.new(Scenario { city }, 0)
    land = LandRoutes.new(city, 0)
    for junction in 0..city.junctions.size {
      best = model.directions_by_land(junction, 0, 0)
      expect land.times[junction].map(time => Int(time)) == best?.driving
      expect land.route_from(junction).map(hop => hop.road) == (best?.roads else [])
    }
  }
}

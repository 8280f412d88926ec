// What the proofs of a junction's claims need along the way.
part of junction

// A neighbor's route that doesn't come back here is still simple with an exit in front of it.
proof fn new_routes_are_simple(
  city: City,
  junction: Size,
  exits: [Exit],
  guide: Guide,
  position: Int,
  received: [Message],
) {
  require are_exits_of(exits, junction, city), city.destinations.get(position) == guide.destination
  require guide.holds_newest(position, junction, exits, received)
  require every message in received { carries_simple_routes(city, message) }
  claim every at, exit in exits {
    every row in guide.onward[at].rows {
      is_simple_route(city, junction, [exit.hop()] + row.route.value, guide.destination)
        and length(city, [exit.hop()] + row.route.value) == exit.road.seconds() + row.driving
    }
  }
}

spec fn adds_only(before: [Message], after: [Message], guide: Size, arrivals: Table) -> Bool {
  every message in after {
    before.has(message)
      or (message.body is :arrivals(subject, whole)
        and subject == guide
        and whole.rows == arrivals.rows)
  }
}

spec fn keeps_other_guides(before: [Message], after: [Message], guide: Size) -> Bool {
  every other: Size {
    other == guide or every to: Node {
      last_about(after, to, :guide(other)) == last_about(before, to, :guide(other))
    }
  }
}

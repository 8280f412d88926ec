// Why a junction has all the news once every outbox is empty. Each sender has a receipt for its
// last word on each subject, only the addressee can have sent that, and it keeps the newest that it
// hears.
part of settled

spec fn is_node(simulation: Simulation, node: Node) -> Bool {
  match node {
    :junction(number) => number < simulation.junctions.size
    :bridge(number) => number < simulation.bridges.size
  }
}

spec fn outbox_of(simulation: Simulation, node: Node) -> Outbox {
  require is_node(simulation, node)
  claim result.owner == node

  match node {
    :junction(number) => simulation.junctions[number].outbox
    :bridge(number) => simulation.bridges[number].outbox
  }
}

proof fn mail_is_genuine(simulation: Simulation, node: Node, message: Message) {
  require is_node(simulation, node), outbox_of(simulation, node).received.has(message)
  claim message.to == node and is_node(simulation, message.from)
  claim outbox_of(simulation, message.from).sent.has(message)
  claim message.body is :receipt or outbox_of(simulation, message.from).has_posted(message)
}

proof fn last_word_has_come(simulation: Simulation, from: Node, to: Node, subject: Subject) {
  require simulation.is_settled(), is_node(simulation, from), is_node(simulation, to)
  claim if last_about(outbox_of(simulation, from).posted, to, subject) is some(last) {
    outbox_of(simulation, to).received.has(last)
  }

  sender = outbox_of(simulation, from)

  // The sender's outbox is empty, so it has had a receipt.
  last_word_is_answered(sender, to, subject)
  if last_about(sender.posted, to, subject) is some(last)
      and sender.received.first_where(each => each.body is :receipt and each.serial == last.serial)
        is some(receipt) {
    mail_is_genuine(simulation, from, receipt)
    heard = outbox_of(simulation, receipt.from).received
    if heard.first_where(each => {
      each.body is not :receipt and each.from == from and each.serial == last.serial
    }) is some(answered) {
      mail_is_genuine(simulation, receipt.from, answered)
    }
  }
}

proof fn table_has_come(simulation: Simulation, guide: Size, number: Size, at: Int) {
  require simulation.is_settled(), guide < simulation.city.destinations.size
  require number < simulation.junctions.size, 0 <= at < simulation.junctions[number].exits.size

  spec junction = simulation.junctions[number]
  spec neighbor = junction.exits[at].road.to

  claim neighbor < simulation.junctions.size
  claim junction.guides[guide].onward[at].is_usable_part(
    simulation.junctions[neighbor].guides[guide].arrivals,
    number,
  )

  prove simulation.junctions[neighbor].feeders.has(number)
  last_word_has_come(simulation, :junction(neighbor), :junction(number), :guide(guide))
  if newest_table(junction.outbox.received, neighbor, guide) is some(newest) {
    mail_is_genuine(simulation, :junction(number), newest)
    prove last_about(simulation.junctions[neighbor].outbox.posted, :junction(number), :guide(guide))
      == newest
  }
}

proof fn opening_has_come(simulation: Simulation, number: Size, exit: Exit, name: Text) {
  require simulation.is_settled(), number < simulation.junctions.size
  require simulation.junctions[number].exits.has(exit)
  claim if exit.road.bridge is some(bridge) {
    bridge < simulation.bridges.size
      and exit.schedule.openings.get(name) == simulation.bridges[bridge].schedule.openings.get(name)
  }

  if exit.road.bridge is some(bridge) {
    received = simulation.junctions[number].outbox.received
    prove simulation.bridges[bridge].listeners.has(number)
    last_word_has_come(simulation, :bridge(bridge), :junction(number), :opening(name))
    prove every message in received {
      if notice_in(message, bridge, name) is some(news) {
        simulation.bridges[bridge].schedule.includes(name, news)
      }
    } by {
      mail_is_genuine(simulation, :junction(number), message)
    }

    prove exit.schedule.openings.get(name) == known_opening(received, bridge, name)
  }
}

proof fn junction_is_caught_up(simulation: Simulation, guide: Size, number: Size) {
  require simulation.is_settled(), guide < simulation.city.destinations.size
  require number < simulation.junctions.size
  claim world_of(simulation, guide).is_caught_up(number)

  exits = simulation.junctions[number].exits
  prove every at in 0..exits.size {
    exits[at].road.to < simulation.junctions.size
      and simulation.junctions[number].guides[guide].onward[at].is_usable_part(
        simulation.junctions[exits[at].road.to].guides[guide].arrivals,
        number,
      )
  } by {
    table_has_come(simulation, guide, number, at)
  }

  prove every exit in exits { world_of(simulation, guide).knows_openings(exit) } by {
    exit_is_caught_up(simulation, guide, number, exit)
  }
}

proof fn exit_is_caught_up(simulation: Simulation, guide: Size, number: Size, exit: Exit) {
  require simulation.is_settled(), number < simulation.junctions.size
  require simulation.junctions[number].exits.has(exit)
  claim world_of(simulation, guide).knows_openings(exit)

  if exit.road.bridge is some(bridge) {
    prove every name: Text {
      exit.schedule.openings.get(name) == simulation.bridges[bridge].schedule.openings.get(name)
    } by {
      opening_has_come(simulation, number, exit, name)
    }
  }
}

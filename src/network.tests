const perfect = Faults { loss: 0, duplicates: 0, max_delay: 1, seed: 1 }

// Sends a message in each of the first 200 seconds. Returns when each copy was sent and arrived.
fn journeys(edit network: Network) -> List<(Int, Int)> {
  var arrived = List<(Int, Int)>()
  for now in 0..300 {
    for message in network.deliver(now) { arrived.push((message.serial, now)) }
    if now < 200 {
      network.send(Message { from: :bridge(0), to: :junction(0), serial: now, body: :receipt }, now)
    }
  }

  arrived
}

test "a perfect network delivers each message once, a second later" {
  var network = Network.new(perfect, [])
  expect journeys(edit network) == List.filled_by(200, sent => (sent, sent + 1))
}

test "a bad network loses, repeats and reorders messages, and counts them" {
  var network = Network.new(Faults { loss: 30, duplicates: 20, max_delay: 9, seed: 1 }, [])
  arrived = journeys(edit network)
  traffic = network.traffic
  expect traffic.sent == 200 and 25 <= traffic.duplicated <= 55 and 50 <= traffic.lost <= 95
  expect arrived.size == traffic.sent + traffic.duplicated - traffic.lost
  expect arrived.all(((sent, at)) => 1 <= at - sent <= 9)
  expect not arrived.map(((sent, _)) => sent).is_sorted()
}

test "a node that's down neither sends nor receives" {
  outages: List<Outage> = [
    Outage { node: :bridge(0), start: 2, end: 100 },
    Outage { node: :junction(0), start: 102, end: 200 },
    Outage { node: :junction(1), start: 0, end: 300 },
  ]
  var network = Network.new(perfect, outages)
  expect journeys(edit network) == [(0, 1), (1, 2), (100, 101), (199, 200)]
}

type Start = Int where 0 <= it <= 60
type Length = Int where 1 <= it <= 12
type Number = Int where 0 <= it <= 1

test "outages may overlap, touch and come in any order" (
  spans: List<(Bool, Number, Start, Length)>,
) {
  outages = spans.map(((is_bridge, number, start, length)) => {
    node: Node = if is_bridge { :bridge(number) } else { :junction(number) }
    Outage { node, start, end: start + length }
  })

  var network = Network.new(perfect, outages)
  arrived = journeys(edit network)
  for sent in 0..80 {
    is_lost = outages.any(outage => {
      (outage.node == :bridge(0) and outage.start <= sent < outage.end)
        or (outage.node == :junction(0) and outage.start <= sent + 1 < outage.end)
    })

    expect arrived.has((sent, sent + 1)) == not is_lost
  }
}

test "messages that arrive in the same second come in any order" {
  var network = Network.new(perfect, [])
  for serial in 0..20 {
    network.send(Message { from: :bridge(0), to: :junction(0), serial, body: :receipt }, 0)
  }

  serials = network.deliver(1).map(message => message.serial)
  expect serials.sorted() == List.filled_by(20, serial => serial) and not serials.is_sorted()
}

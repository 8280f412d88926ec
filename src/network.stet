// A simulated network that loses, repeats, delays and so reorders messages.
import random
import ./messages { Message, Node }
import ./spans { SpanSet }
import ./times { Seconds, Time }

pub type Percent = Int where 0 <= it <= 100
pub type Delay = Seconds where it >= 1

// The same seed gives the same faults.
pub data Faults { loss: Percent, duplicates: Percent, max_delay: Delay, seed: Int }

// The node can neither send nor receive from `start` until just before `end`.
pub data Outage { node: Node, start: Time, end: Time }

// `lost` counts copies too, and whatever an outage swallowed.
pub data Traffic { sent: Int = 0, duplicated: Int = 0, lost: Int = 0 }

pub type Network {
  pub readonly traffic: Traffic = Traffic {},
  faults: Faults,
  outages: Map<Node, SpanSet>,
  rng: random.Rng,
  in_flight: Map<Int, List<Message>> = Map(),  // by the second of arrival
  pub readonly accepted: ProofOnly<List<Message>> = proof_only([]),
}
  // Whatever else goes wrong, it never makes up or alters a message.
  claim every _, messages in @in_flight {
    every message in messages { @accepted.has(message) }
  }

pub fn Network.new(faults: Faults, outages: [Outage]) -> Network {
  // In this order each goes at the end of its list, which is where it's quick to add.
  var by_node = Map<Node, SpanSet>()
  for outage in outages.sorted_by(outage => outage.start) {
    by_node.get_or_insert(outage.node, SpanSet.new()).add(outage.start, outage.end)
  }

  Network { faults, outages: by_node, rng: random.new(faults.seed) }
}

pub fn Network.send(edit self, message: Message, now: Int) {
  claim @accepted == old @accepted + [message]

  @accepted = proof_only(@accepted + [message])
  @traffic.sent += 1
  @send_copy(message, now)
  if @happens(@faults.duplicates) {
    @traffic.duplicated += 1
    @send_copy(message, now)
  }
}

fn Network.send_copy(edit self, message: Message, now: Int) {
  proved require @accepted.has(message)

  arrival = now + @rng.between(1, @faults.max_delay)
  if @happens(@faults.loss) or @is_down(message.from, now) or @is_down(message.to, arrival) {
    @traffic.lost += 1
  } else {
    @in_flight.get_or_insert(arrival, []).push(message)
  }
}

fn Network.happens(edit self, chance: Percent) -> Bool { @rng.below(100) < chance }

fn Network.is_down(self, node: Node, time: Int) -> Bool {
  @outages.get(node) is some(down) and down.has(time)
}

// The messages that arrive in this second, in any order.
pub fn Network.deliver(edit self, now: Int) -> List<Message> {
  claim @accepted == old @accepted and every message in result { @accepted.has(message) }

  var messages = @in_flight.swap_remove(now) else return []
  @rng.shuffle(edit messages)
  messages
}

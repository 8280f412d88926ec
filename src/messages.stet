// What nodes send each other, and how they make up for a network that loses it.
import ./arrivals { Table }
import ./openings { Opening }

// How many seconds a node waits for a receipt before it sends a message again.
const resend_after = 5

pub type Node = junction(Size) | bridge(Size)

// A notice or a table says all that there is to say on its subject, so it replaces earlier ones.
pub type Body = notice(name: Text, Opening) | arrivals(destination: Size, Frozen<Table>) | receipt

// Each sender numbers its messages in order. A receipt has the number of the one that it answers.
pub data Message { from: Node, to: Node, serial: Int, body: Body }

data Unanswered { message: Message, due: Int }

pub type Outbox {
  owner: Node,
  last_serial: Int = 0,
  unanswered: List<Unanswered> = [],
  receipts: List<Message> = [],
}

pub fn Outbox.new(owner: Node) -> Outbox { Outbox { owner } }

pub fn Outbox.is_empty(self) -> Bool { @unanswered.is_empty() and @receipts.is_empty() }

// Keeps sending `body` until it's acknowledged, or a later one on the same subject is posted.
pub fn Outbox.post(edit self, to: Node, take body: Body, now: Int) {
  @unanswered.retain(each => each.message.to != to or not is_same_subject(each.message.body, body))
  @last_serial += 1
  message = Message { from: @owner, to, serial: @last_serial, body }
  @unanswered.push(Unanswered { message, due: now })
}

fn is_same_subject(a: Body, b: Body) -> Bool {
  match a {
    :notice(name, _) => b is :notice(other, _) and name == other
    :arrivals(destination, _) => b is :arrivals(other, _) and destination == other
    :receipt => false
  }
}

// Call this for each message that the owner receives. A repeat is answered too, since the first
// receipt may have been lost.
pub fn Outbox.acknowledge(edit self, message: Message) {
  if message.body is :receipt {
    @unanswered.retain(each => each.message.serial != message.serial)
  } else {
    @receipts.push(Message {
      from: @owner,
      to: message.from,
      serial: message.serial,
      body: :receipt,
    })
  }
}

pub fn Outbox.take_due(edit self, now: Int) -> List<Message> {
  var messages = replace(edit @receipts, [])
  for edit each in @unanswered {
    if each.due <= now {
      messages.push(each.message)
      each.due = now + resend_after
    }
  }

  messages
}

// What nodes send each other, and how they make up for a network that loses it.
import ./arrivals { Table }
import ./openings { Opening }

// How many seconds a node waits for a receipt before it sends a message again.
const resend_after = 5

pub type Node = junction(Size) | bridge(Size)

// A notice or a table says all that there is to say on its subject, so it replaces earlier ones.
// `guide` is the position of the table's destination in City.destinations.
pub type Body = notice(name: Text, Opening) | arrivals(guide: Size, Frozen<Table>) | receipt

// Each sender numbers its messages in order. A receipt has the number of the one that it answers.
pub data Message { from: Node, to: Node, serial: Int, body: Body }

data Unanswered { message: Message, due: Int }

pub type Subject = opening(Text) | guide(Size)

// Whether the message is a notice or a table for this node, on this subject.
pub spec fn Message.is_about(self, to: Node, subject: Subject) -> Bool {
  @to == to and match subject {
    :opening(name) => @body is :notice(other, _) and other == name
    :guide(guide) => @body is :arrivals(other, _) and other == guide
  }
}

pub spec fn last_about(posted: [Message], to: Node, subject: Subject) -> Message? {
  claim if result is some(message) { posted.has(message) and message.is_about(to, subject) }
  claim every at, message in posted {
    if message.is_about(to, subject) {
      result is some(last) and any later in at..posted.size { posted[later] == last }
    }
  }

  last = posted.last() else return none
  if last.is_about(to, subject) { last } else { last_about(posted[..posted.size - 1], to, subject) }
}

// The three lists of messages are for proofs, and take no memory.
pub type Outbox {
  pub readonly owner: Node,
  last_serial: Int = 0,
  unanswered: List<Unanswered> = [],
  receipts: List<Message> = [],
  pub readonly posted: ProofOnly<List<Message>> = proof_only([]),
  pub readonly sent: ProofOnly<List<Message>> = proof_only([]),
  pub readonly received: ProofOnly<List<Message>> = proof_only([]),
}
  claim @last_serial == @posted.size
  claim every at, message in @posted {
    message.from == @owner and message.serial == at + 1 and message.body is not :receipt
  }

  claim every each in @unanswered { @has_posted(each.message) }
  claim every message in @receipts { message.from == @owner and @is_earned_receipt(message) }
  claim every message in @sent {
    message.from == @owner and (@has_posted(message) or @is_earned_receipt(message))
  }

  // It never gives up on a message, unless there's a later one on the same subject.
  claim every at, message in @posted {
    @unanswered.any(each => each.message == message)
      or @has_receipt_for(message)
      or any later in at + 1..@posted.size { replaces(@posted[later], message) }
  }

pub spec fn Outbox.has_posted(self, message: Message) -> Bool {
  @posted.get(message.serial - 1) == message
}

// It answers a message that really came.
pub spec fn Outbox.is_earned_receipt(self, receipt: Message) -> Bool {
  receipt.body is :receipt and any message in @received {
    message.body is not :receipt and message.from == receipt.to and message.serial == receipt.serial
  }
}

pub spec fn Outbox.has_receipt_for(self, message: Message) -> Bool {
  any receipt in @received {
    receipt.body is :receipt and receipt.serial == message.serial
  }
}

spec fn replaces(later: Message, earlier: Message) -> Bool {
  later.to == earlier.to and is_same_subject(earlier.body, later.body)
}

// An empty outbox has a receipt for the last thing that it posted on each subject.
pub proof fn last_word_is_answered(outbox: Outbox, to: Node, subject: Subject) {
  require outbox.is_empty()
  claim if last_about(outbox.posted, to, subject) is some(last) { outbox.has_receipt_for(last) }
}

pub fn Outbox.new(owner: Node) -> Outbox { Outbox { owner } }

pub fn Outbox.is_empty(self) -> Bool { @unanswered.is_empty() and @receipts.is_empty() }

// Keeps sending `body` until it's acknowledged, or a later one on the same subject is posted.
pub fn Outbox.post(edit self, to: Node, take body: Body, now: Int) {
  proved require body is not :receipt
  claim @owner == old @owner and @sent == old @sent and @received == old @received
  claim @posted == old @posted + [Message { from: @owner, to, serial: @last_serial, body }]

  @unanswered.retain(each => each.message.to != to or not is_same_subject(each.message.body, body))
  @last_serial += 1
  message = Message { from: @owner, to, serial: @last_serial, body }
  @posted = proof_only(@posted + [message])
  @unanswered.push(Unanswered { message, due: now })
}

fn is_same_subject(a: Body, b: Body) -> Bool {
  match a {
    :notice(name, _) => b is :notice(other, _) and name == other
    :arrivals(guide, _) => b is :arrivals(other, _) and guide == other
    :receipt => false
  }
}

// Call this for each message that the owner receives. A repeat is answered too, since the first
// receipt may have been lost.
pub fn Outbox.acknowledge(edit self, message: Message) {
  claim @owner == old @owner and @sent == old @sent and @posted == old @posted
  claim @received == old @received + [message]

  @received = proof_only(@received + [message])
  if message.body is :receipt {
    @unanswered.retain(each => each.message.serial != message.serial)
  } else {
    @receipts.push(Message {
      from: @owner,
      to: message.from,
      serial: message.serial,
      body: :receipt,
    })
  }
}

pub fn Outbox.take_due(edit self, now: Int) -> List<Message> {
  claim @owner == old @owner and @received == old @received and @posted == old @posted
  claim @sent == old @sent + result
  claim every message in result { message.from == @owner }

  // Every receipt goes out, and every unanswered message whose time has come.
  claim every receipt in old @receipts { result.has(receipt) }
  claim every each in old @unanswered { each.due > now or result.has(each.message) }

  var messages = replace(edit @receipts, [])
  for edit each in @unanswered {
    if each.due <= now {
      messages.push(each.message)
      each.due = now + resend_after
    }
  }

  @sent = proof_only(@sent + messages)
  messages
}

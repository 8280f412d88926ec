// What a junction should know, given all the messages that it has received in whatever order.
import ./messages { Message }
import ./openings { Opening, combined, supersedes }

// What the message says about this bridge's opening, if anything.
pub spec fn notice_in(message: Message, bridge: Size?, name: Text) -> Opening? {
  :bridge(sender) = message.from else return none
  :notice(subject, opening) = message.body else return none
  if sender == bridge and subject == name { opening } else { none }
}

// The least plan that's no older than any of the notices.
pub spec fn known_opening(received: [Message], bridge: Size?, name: Text) -> Opening? {
  claim every message in received {
    if notice_in(message, bridge, name) is some(news) {
      result is some(known) and supersedes(known, news)
    }
  }

  claim result is none or any message in received { notice_in(message, bridge, name) is not none }
  claim every plan: Opening {
    if result is some(known) and not supersedes(plan, known) {
      any message in received {
        notice_in(message, bridge, name) is some(news) and not supersedes(plan, news)
      }
    }
  }

  last = received.last() else return none
  earlier = known_opening(received[..received.size - 1], bridge, name)
  news = notice_in(last, bridge, name) else return earlier
  if earlier is some(known) { combined(known, news) } else { news }
}

pub spec fn is_table_from(message: Message, neighbor: Size, guide: Int) -> Bool {
  message.from == :junction(neighbor)
    and message.serial > 0
    and message.body is :arrivals(subject, _)
    and subject == guide
}

// Of this neighbor's tables for one destination, the one that was posted last.
pub spec fn newest_table(received: [Message], neighbor: Size, guide: Int) -> Message? {
  claim if result is some(newest) {
    received.has(newest) and is_table_from(newest, neighbor, guide)
  }

  claim every message in received {
    if is_table_from(message, neighbor, guide) {
      result is some(newest) and newest.serial >= message.serial
    }
  }

  last = received.last() else return none
  earlier = newest_table(received[..received.size - 1], neighbor, guide)
  is_newer = is_table_from(last, neighbor, guide) and last.serial > (earlier?.serial else 0)
  if is_newer { last } else { earlier }
}

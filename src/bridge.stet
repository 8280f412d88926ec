// The rules that a bridge follows: it tells the junctions at its ends of each change of plan.
import ./messages { Message, Outbox, last_about }
import ./openings { Opening, Schedule }
import ./times { Time }

// What the bridge keeper decides about one opening.
pub type Order = announce(start: Time, end: Time) | extend(end: Time) | shorten(end: Time) | cancel

pub table Refusal  | message: Str {
  name_in_use      | "this bridge already has an opening of that name"
  starts_in_past   | "an opening can't start before it's announced"
  ends_too_soon    | "an opening has to end after it starts"
  unknown          | "that opening hasn't been announced yet"
  already_canceled | "that opening has been canceled"
  already_over     | "that opening is over"
  not_longer       | "an extension has to end later than the opening did"
  ends_in_past     | "an opening can't be shortened to a time that has passed"
  not_shorter      | "a shortened opening has to end earlier than it did"
}

// What an opening becomes by an order that's given at `now`.
pub fn decide(schedule: Schedule, name: Text, order: Order, now: Int) -> Opening {
  match order {
    :announce(start, end) => {
      if schedule.openings.has(name) { fail Refusal.name_in_use }
      if start < now { fail Refusal.starts_in_past }
      if end <= start { fail Refusal.ends_too_soon }
      :planned(start, end, 0)
    }
    :extend(new_end) => {
      (start, end, revision) = unfinished(schedule, name, now)
      if new_end <= end { fail Refusal.not_longer }
      :planned(start, new_end, revision + 1)
    }
    :shorten(new_end) => {
      (start, end, revision) = unfinished(schedule, name, now)
      if new_end < now { fail Refusal.ends_in_past }
      if new_end <= start { fail Refusal.ends_too_soon }
      if new_end >= end { fail Refusal.not_shorter }
      :planned(start, new_end, revision + 1)
    }
    :cancel => {
      _ = unfinished(schedule, name, now)
      :canceled
    }
  }
}

// The plan for an opening that can still be changed, which it can up to its last moment.
fn unfinished(schedule: Schedule, name: Text, now: Int) -> (Time, Time, u32) {
  opening = schedule.openings.get(name) else fail Refusal.unknown
  :planned(start, end, revision) = opening else fail Refusal.already_canceled
  if end < now { fail Refusal.already_over }
  (start, end, revision)
}

pub type Bridge {
  pub readonly schedule: Schedule,
  pub readonly listeners: List<Size>,
  pub readonly outbox: Outbox,
}
  // It has told nobody of anything beyond its plans.
  claim every message in @outbox.posted {
    message.body is :notice(name, opening) and @schedule.includes(name, opening)
  }

  // Each listener has been sent the current plan for each opening.
  claim every listener in @listeners {
    every name: Text { is_told(@outbox.posted, listener, name, @schedule) }
  }

pub spec fn is_told(posted: [Message], listener: Size, name: Text, schedule: Schedule) -> Bool {
  opening = schedule.openings.get(name) else return true
  last_about(posted, :junction(listener), :opening(name)) is some(last)
    and last.body == :notice(name, opening)
}

spec fn can_shorten(schedule: Schedule, name: Text, new_end: Int, now: Int) -> Bool {
  schedule.openings.get(name) is some(:planned(start, end, _))
    and now <= new_end
    and start < new_end < end
}

// `listeners` are the junctions that have a road out over this bridge.
pub fn Bridge.new(number: Size, take listeners: List<Size>) -> Bridge {
  Bridge { schedule: Schedule.new(), listeners, outbox: Outbox.new(:bridge(number)) }
}

pub fn Bridge.carry_out(edit self, name: Text, order: Order, now: Int) {
  claim @listeners == old @listeners and @outbox.owner == (old @outbox).owner
  claim @outbox.sent == (old @outbox).sent and @outbox.received == (old @outbox).received
  claim if succeeds and order is :announce(start, end) {
    @schedule.openings.get(name) == :planned(start, end, 0)
  }

  claim if succeeds and order is :extend(end) | :shorten(end) {
    (old @schedule).openings.get(name) is some(:planned(start, _, revision))
      and @schedule.openings.get(name) == :planned(start, end, revision + 1)
  }

  claim if order is :shorten(end) { succeeds == can_shorten(old @schedule, name, end, now) }

  // A shortening changes nothing before its end. From then on, only other openings stop traffic.
  claim if succeeds and order is :shorten(end) {
    every time: Int {
      @schedule.stops_traffic(time)
        == if time < end {
          (old @schedule).stops_traffic(time)
        } else {
          (old @schedule).another_stops_traffic(name, time)
        }
    }
  }

  claim every other: Text {
    other == name or @schedule.openings.get(other) == (old @schedule).openings.get(other)
  }

  claim if fails { identical(self, old self) }
  claim if succeeds and order is :cancel { @schedule.is_canceled(name) }
  claim every other: Text {
    if (old @schedule).is_canceled(other) { @schedule.is_canceled(other) }
  }

  opening = decide(@schedule, name, order, now)
  _ = @schedule.learn(name, opening)
  for done, junction in @listeners {
    invariant every message in @outbox.posted {
      message.body is :notice(other, news) and @schedule.includes(other, news)
    }

    invariant every at, listener in @listeners {
      every other: Text {
        (other == name and at >= done) or is_told(@outbox.posted, listener, other, @schedule)
      }
    }

    @outbox.post(:junction(junction), :notice(name, opening), now)
  }
}

pub fn Bridge.receive(edit self, message: Message) { @outbox.acknowledge(message) }

// The messages to send in this second.
pub fn Bridge.tick(edit self, now: Int) -> List<Message> { @outbox.take_due(now) }

pub fn Bridge.is_settled(self) -> Bool { @outbox.is_empty() }

type Boat = barge | ferry | yacht
type Early = Int where 0 <= it < 30
type Revision = u32 where it < 4
data News { boat: Boat, start: Early, length: Early, revision: Revision, is_canceled: Bool }

fn schedule_after(all_news: [News]) -> Schedule {
  var schedule = Schedule.new()
  for news in all_news {
    opening: Opening = if news.is_canceled {
      :canceled
    } else {
      :planned(news.start, news.start + news.length, news.revision)
    }

    _ = schedule.learn(news.boat.name, opening)
  }

  schedule
}

test "a driver waits until the second that an opening ends" {
  var schedule = Schedule.new()
  expect schedule.learn("barge", :planned(100, 160, 0))
  expect schedule.next_gap(99) == Gap { first: 99, last: 99 }
  expect schedule.next_gap(100) == Gap { first: 160, last: end_of_time }
  expect schedule.next_gap(160).first == 160
}

test "openings that touch or overlap make one wait" {
  var schedule = Schedule.new()
  _ = schedule.learn("yacht", :planned(190, 220, 0))
  _ = schedule.learn("ferry", :planned(160, 200, 0))
  _ = schedule.learn("barge", :planned(100, 160, 0))
  _ = schedule.learn("tug", :planned(221, 230, 0))
  expect schedule.next_gap(120) == Gap { first: 220, last: 220 }
}

test "canceling one of several overlapping openings frees only its own seconds" {
  var schedule = Schedule.new()
  _ = schedule.learn("barge", :planned(100, 160, 0))
  _ = schedule.learn("ferry", :planned(150, 200, 0))
  _ = schedule.learn("yacht", :planned(190, 220, 0))
  _ = schedule.learn("ferry", :canceled)
  expect schedule.next_gap(120) == Gap { first: 160, last: 189 }
  expect schedule.next_gap(190) == Gap { first: 220, last: end_of_time }
}

test "a late announcement doesn't undo an extension" {
  var schedule = Schedule.new()
  expect schedule.learn("barge", :planned(100, 300, 1))
  expect not schedule.learn("barge", :planned(100, 160, 0))
  expect schedule.next_gap(100).first == 300
}

test "the latest revision holds, whether it ends sooner or later" {
  var schedule = Schedule.new()
  expect schedule.learn("barge", :planned(100, 300, 0))
  expect schedule.learn("barge", :planned(100, 160, 2))
  expect not schedule.learn("barge", :planned(100, 400, 1))
  expect schedule.next_gap(100).first == 160

  expect schedule.learn("barge", :planned(100, 200, 4))
  expect not schedule.learn("barge", :planned(100, 130, 3))
  expect schedule.next_gap(100).first == 200
}

test "ending one of several overlapping openings sooner frees only its own seconds" {
  var schedule = Schedule.new()
  _ = schedule.learn("barge", :planned(100, 300, 0))
  _ = schedule.learn("ferry", :planned(110, 150, 0))
  _ = schedule.learn("yacht", :planned(190, 220, 0))
  _ = schedule.learn("barge", :planned(100, 120, 1))
  expect schedule.next_gap(100) == Gap { first: 150, last: 189 }
  expect schedule.next_gap(190) == Gap { first: 220, last: end_of_time }
}

test "a cancellation that overtakes its announcement still holds" {
  var schedule = Schedule.new()
  expect schedule.learn("barge", :canceled)
  expect not schedule.learn("barge", :planned(100, 160, 0))
  expect schedule.next_gap(0) == Gap { first: 0, last: end_of_time }
}

test "news may come backward and twice" (all_news: List<News>) {
  expect schedule_after(all_news.reversed() + all_news).openings
    == schedule_after(all_news).openings
}

// Times of day and lengths of time, all in whole seconds, and how people write them.

pub const hour = 3600
pub const day = 24 * hour

// The first time that can't be written with two digits for the hour.
pub const clock_limit = 100 * hour

// A second that's later than any trip could end, for spans of time that have no real end.
pub const end_of_time = 1 << 60

// Seconds since midnight. As in a bus timetable, 24:10 is ten past midnight on the next day.
pub type Time = Int where 0 <= it < clock_limit

pub type Seconds = Int where 0 <= it <= day

// Reads HH:MM or HH:MM:SS. The hour may have just one digit.
pub fn parse_time(text: Str) -> Time? {
  (hours, minutes, seconds) = match text.split(':').list() {
    [h, m] => (h, m, "00")
    [h, m, s] => (h, m, s)
    else => return none
  }

  if hours.size > 2 { return none }
  Time.of(
    Int(try hours.parse_digits(10)) * hour
      + (try sixtieths(minutes)) * 60
      + (try sixtieths(seconds))
  )
}

fn sixtieths(digits: Str) -> Int? {
  number = try digits.parse_digits(10)
  if digits.size == 2 and number < 60 { Int(number) } else { none }
}

table Unit | seconds: Int {
  h        | hour
  m        | 60
  s        | 1
}

// Reads a length such as 45s, 2m or 1h30m.
pub fn parse_length(text: Str) -> Seconds? {
  var rest = text, total = 0
  for unit in Unit.all {
    if rest.cut_text(unit.name) is (digits, some(after)) {
      total += (try Seconds.of(try digits.parse_digits(10))) * unit.seconds
      rest = after
    }
  }

  if text.is_empty() or not rest.is_empty() { none } else { Seconds.of(total) }
}

pub fn format_time(time: Int) -> Text {
  "{(time / hour).zero_pad(2)}:{(time / 60 % 60).zero_pad(2)}:{(time % 60).zero_pad(2)}"
}

pub fn format_length(seconds: Int) -> Text {
  var text = "", rest = seconds
  for unit in Unit.all {
    if rest >= unit.seconds { text.add("{rest / unit.seconds}{unit.name}") }
    rest %= unit.seconds
  }

  if text.is_empty() { "0s" } else { text }
}

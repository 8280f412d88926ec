test parse_time {
  "00:00"    => 0
  "8:05"     => 29_100
  "08:05:09" => 29_109
  "24:10"    => 87_000
  "99:59:59" => 359_999
}

test "a malformed time is refused" {
  text = each("", "8", "8:5", "08:60", "08:00:60", "100:00", "-1:00", ":00", "1:00:00:00", "8:0x")
  expect parse_time(text) is none
}

test parse_length {
  "0s"     => 0
  "90s"    => 90
  "2m"     => 120
  "1h2m3s" => 3723
  "24h"    => 86_400
}

test "a malformed or overlong length is refused" {
  text = each("", "5", "s", "1s2m", "1m5", "-1s", "1.5m", "1m1m", "24h1s", "9223372036854775807h")
  expect parse_length(text) is none
}

expect format_time(29_109) == "08:05:09"
expect format_length(3603) == "1h3s"

test "what's printed reads back the same" (time: Time, length: Seconds) {
  expect parse_time(format_time(time)) == time
  expect parse_length(format_length(length)) == length
}

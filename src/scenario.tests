const streets = """
  bridge Lock Market Quay 20s 40s  # the short way
  road Market Quay 3m oneway
  destination Quay

  """

// What's said about this line, if it comes after the three above.
fn complaint(line: Str) -> Text {
  _ = parse(streets + line) catch e { return "{e.line else 0}: {e.message}" }
  "accepted"
}

test "a street goes both ways unless it's one-way" {
  city = parse(streets).city
  expect city.junctions == ["Market", "Quay"] and city.bridges == ["Lock"]
  expect city.destinations == [1]
  expect city.roads == [
    Road { from: 0, to: 1, approach: 20, beyond: 40, bridge: 0 },
    Road { from: 1, to: 0, approach: 40, beyond: 20, bridge: 0 },
    Road { from: 0, to: 1, approach: 180 },
  ]
}

test "every junction has a sign unless some are chosen" {
  expect parse(streets).signs == [0, 1]
  expect parse("sign Quay\nsign Quay\n" + streets).signs == [1]
}

expect parse("\u{feff}road A B 1s\r\ndestination B\r\n").city.junctions == ["A", "B"]
expect parse("road A B 1s") fails Mistake { line: none, .. }

test complaint {
  "road A B"               => "4: expected road FROM TO LENGTH [oneway]"
  "road A B 5"             => "4: expected a length of up to 24h, such as 1m30s, and not 5"
  "road A B 5s twoway"     => "4: expected oneway or nothing after the lengths"
  "road A B 0s"            => "4: a street has to take at least a second"
  "road A A 5s"            => "4: a street has to join two different junctions"
  "road A Lock 5s"         => "4: the name Lock is already in use"
  "road A B\u{1b} 5s"      => "4: a name can't have a control character in it"
  "bridge Lock A B 1s 1s"  => "4: the name Lock is already in use"
  "bridge Swing A B 1s"    => "4: expected bridge NAME FROM TO LENGTH LENGTH [oneway]"
  "bridge Swing A B 0s 1s" => "accepted"
  "destination Lock"       => "4: there's no junction named Lock"
  "sign Market Quay"       => "4: expected sign JUNCTION"
}

test "events are sorted by time, and keep their order within a second" {
  day = """
    08:05 cancel Lock barge
    07:30 announce Lock barge 08:00 08:10
    07:30 extend Lock barge 08:10:30
    """
  expect parse(streets + day).events == [
    Event { time: 27_000, bridge: 0, opening: "barge", order: :announce(28_800, 29_400) },
    Event { time: 27_000, bridge: 0, opening: "barge", order: :extend(29_430) },
    Event { time: 29_100, bridge: 0, opening: "barge", order: :cancel },
  ]
}

test complaint {
  "tunnel A B 5s"               => "4: expected road, bridge, destination, sign, outage, drivers or a time"
  "8 cancel Lock barge"         => "4: expected a time such as 08:05 or 08:05:30, and not 8"
  "8:00"                        => "4: expected announce, extend, shorten or cancel after the time"
  "8:00 announce Lock tug 9:00" => "4: expected TIME announce BRIDGE OPENING START END"
  "8:00 extend Lock tug"        => "4: expected TIME extend BRIDGE OPENING END"
  "8:00 shorten Lock tug"       => "4: expected TIME shorten BRIDGE OPENING END"
  "8:00 cancel Lock"            => "4: expected TIME cancel BRIDGE OPENING"
  "8:00 cancel Quay tug"        => "4: there's no bridge named Quay"
  "8:00 cancel Lock tug"        => "4: that opening hasn't been announced yet"
}

// What's said about these lines, which begin at line 5, if the barge is to pass from 8:00 to 8:20.
fn barge_complaint(lines: Str) -> Text { complaint("7:30 announce Lock barge 8:00 8:20\n{lines}") }

test barge_complaint {
  "7:45 shorten Lock barge 8:00:01"                      => "accepted"
  "8:05 shorten Lock barge 8:05"                         => "accepted"
  "8:05 shorten Lock barge 8:19:59"                      => "accepted"
  "8:05 shorten Lock barge 8:04:59"                      => "5: an opening can't be shortened to a time that has passed"
  "7:45 shorten Lock barge 8:00"                         => "5: an opening has to end after it starts"
  "8:00 shorten Lock barge 8:00"                         => "5: an opening has to end after it starts"
  "8:05 shorten Lock barge 8:20"                         => "5: a shortened opening has to end earlier than it did"
  "8:20 shorten Lock barge 8:20"                         => "5: a shortened opening has to end earlier than it did"
  "8:20:01 shorten Lock barge 8:10"                      => "5: that opening is over"
  "7:29 shorten Lock barge 8:10"                         => "5: that opening hasn't been announced yet"
  "7:45 shorten Lock tug 8:10"                           => "5: that opening hasn't been announced yet"
  "7:45 cancel Lock barge\n7:45 shorten Lock barge 8:10" => "6: that opening has been canceled"
}

// The same, from line 6, once the barge's opening has been shortened to 8:08.
fn later_complaint(line: Str) -> Text { barge_complaint("8:05 shorten Lock barge 8:08\n{line}") }

test later_complaint {
  "8:08 extend Lock barge 8:10"    => "accepted"
  "8:06 shorten Lock barge 8:07"   => "accepted"
  "8:08 cancel Lock barge"         => "accepted"
  "8:06 extend Lock barge 8:08"    => "6: an extension has to end later than the opening did"
  "8:06 shorten Lock barge 8:10"   => "6: a shortened opening has to end earlier than it did"
  "8:08:01 extend Lock barge 8:30" => "6: that opening is over"
  "8:09 shorten Lock barge 8:10"   => "6: that opening is over"
  "8:08:01 cancel Lock barge"      => "6: that opening is over"
}

test "a junction or a bridge can have an outage" {
  expect parse(streets + "outage Lock 0:01 0:02\noutage Quay 0:00 0:01").outages == [
    Outage { node: :bridge(0), start: 60, end: 120 },
    Outage { node: :junction(1), start: 0, end: 60 },
  ]
  expect complaint("outage Lock 0:01") == "4: expected outage NAME START END"
  expect complaint("outage Pier 0:01 0:02") == "4: there's no junction or bridge named Pier"
  expect complaint("outage Lock 0:01 0:01") == "4: an outage has to end after it starts"
}

test "drivers lines keep their order, and may come before their streets and destinations" {
  day = """
    drivers Quay Market 0:02 0:02 24h
    drivers Market Quay 0:01 0:03:30 45s
    destination Market

    """
  expect parse(day + streets).flows == [
    Flow { journey: Journey { from: 1, guide: 0 }, first: 120, last: 120, gap: 86_400 },
    Flow { journey: Journey { from: 0, guide: 1 }, first: 60, last: 210, gap: 45 },
  ]
}

test complaint {
  "drivers Market Quay 8:00 9:00"       => "4: expected drivers FROM TO FIRST LAST GAP"
  "drivers Lock Quay 8:00 9:00 1m"      => "4: there's no junction named Lock"
  "drivers Market Pier 8:00 9:00 1m"    => "4: there's no junction named Pier"
  "drivers Quay Market 8:00 9:00 1m"    => "4: Market isn't a destination"
  "drivers Quay Quay 8:00 9:00 1m"      => "4: drivers can't start at their destination"
  "drivers Market Quay 8:00:01 8:00 1m" => "4: the last driver can't leave before the first"
  "drivers Market Quay 8:00 8:00 0s"    => "4: drivers have to leave at least a second apart"
  "drivers Market Quay 8:00 9 1m"       => "4: expected a time such as 08:05 or 08:05:30, and not 9"
}

test "drivers need a route, which can't go against a one-way street" {
  line = "drivers Yard Quay 8:00 9:00 1m\n"
  expect complaint(line + "road Market Yard 1m oneway") == "4: no route leads from Yard to Quay"
  expect complaint(line + "road Yard Market 1m oneway") == "accepted"
}

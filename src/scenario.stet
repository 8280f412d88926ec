// Reads a scenario file, which describes a city and its day. README.md has the format.
import ./bridge { Order, decide }
import ./city { City, Journey, Road }
import ./messages { Node }
import ./network { Outage }
import ./openings { Schedule }
import ./times { Seconds, Time, parse_length, parse_time }

pub data Event { time: Time, bridge: Size, opening: Text, order: Order }

// A `drivers` line: one leaves at `first`, and another after each `gap`, up to and including
// `last`.
pub data Flow { journey: Journey, first: Time, last: Time, gap: Seconds }
  where first <= last and gap >= 1

// Its departures from `start` until just before `end`.
pub fn Flow.departures(self, start: Time, end: Time) -> List<Int> {
  List
    .filled_by((@last - @first) / @gap + 1, earlier => @first + earlier * @gap)
    .filter(time => start <= time < end)
}

// The events are in order of time, and their bridges accept them all.
pub data Scenario {
  city: City,
  signs: List<Size> = [],
  events: List<Event> = [],
  outages: List<Outage> = [],
  flows: List<Flow> = [],
}

// `line` is none for something that's missing from the whole file.
pub data Mistake { line: Int?, message: Text }

// What's wrong with the line that's being read.
data Problem { message: Text }

data Line { number: Int, words: List<Str> }

data EventLine { number: Int, event: Event }

type Parser {
  scenario: Scenario,
  nodes: Map<Text, Node> = Map(),
  events: List<EventLine> = [],
  usual: Map<Size, List<Int?>> = Map(),  // the usual times to each destination that has drivers
}

pub fn parse(text: Str) -> Scenario {
  var streets = List<Line>(), others = List<Line>(), flows = List<Line>()
  for index, whole in text.trim_prefix("\u{feff}").lines() {
    line = Line { number: index + 1, words: whole.cut('#').0.words().list() }
    match line.words {
      [] => {}
      ["road" | "bridge", ..] => streets.push(line)
      ["drivers", ..] => flows.push(line)
      else => others.push(line)
    }
  }

  // Streets give junctions and bridges their names, so they're read first wherever they stand.
  // Drivers need all the destinations, so they're read last.
  city = City { junctions: [], bridges: [], roads: [], destinations: [] }
  var parser = Parser { scenario: Scenario { city } }
  for line in streets + others + flows {
    parser.read_line(line) catch e { fail Mistake { line: line.number, message: e.message } }
  }

  parser.finish()
}

fn Parser.finish(take self) -> Scenario {
  var scenario = take @scenario
  if scenario.city.destinations.is_empty() {
    fail Mistake { line: none, message: "there's no destination line" }
  }

  if scenario.signs.is_empty() {
    for junction in 0..scenario.city.junctions.size { scenario.signs.push(junction) }
  }

  scenario.events = in_order(@events, scenario.city.bridges.size)
  scenario
}

// Sorts the events, and tries them out so that the simulation won't meet one that's refused.
fn in_order(lines: [EventLine], bridge_count: Size) -> List<Event> {
  sorted = lines.sorted_by(line => line.event.time)
  var schedules = List.filled(bridge_count, Schedule.new())
  for line in sorted {
    event = line.event
    edit schedule = schedules[event.bridge]
    opening = decide(schedule, event.opening, event.order, event.time) catch refusal {
      fail Mistake { line: line.number, message: refusal.message }
    }

    _ = schedule.learn(event.opening, opening)
  }

  sorted.map(line => line.event)
}

fn Parser.read_line(edit self, line: Line) {
  words = line.words
  match words {
    ["road", from, to, length, ..] =>
      @add_street(from, to, read_length(length), 0, none, words[4..])
    ["road", ..] => fail expected("road FROM TO LENGTH [oneway]")
    ["bridge", name, from, to, approach, beyond, ..] => {
      bridge = @add_bridge(name)
      @add_street(from, to, read_length(approach), read_length(beyond), bridge, words[6..])
    }
    ["bridge", ..] => fail expected("bridge NAME FROM TO LENGTH LENGTH [oneway]")
    ["destination", name] => _ = @scenario.city.destinations.push_unique(@junction(name))
    ["destination", ..] => fail expected("destination JUNCTION")
    ["sign", name] => _ = @scenario.signs.push_unique(@junction(name))
    ["sign", ..] => fail expected("sign JUNCTION")
    ["outage", name, start, end] => @add_outage(name, read_time(start), read_time(end))
    ["outage", ..] => fail expected("outage NAME START END")
    ["drivers", from, to, first, last, gap] =>
      @add_flow(@read_journey(from, to), read_time(first), read_time(last), read_length(gap))
    ["drivers", ..] => fail expected("drivers FROM TO FIRST LAST GAP")
    [time, ..] if time[0].is_digit() => @events.push(EventLine {
      number: line.number,
      event: @read_event(read_time(time), words[1..]),
    })
    else => fail expected("road, bridge, destination, sign, outage, drivers or a time")
  }
}

fn Parser.read_event(self, time: Time, words: [Str]) -> Event {
  order: Order = match words {
    ["announce", _, _, start, end] => :announce(read_time(start), read_time(end))
    ["announce", ..] => fail expected("TIME announce BRIDGE OPENING START END")
    ["extend", _, _, end] => :extend(read_time(end))
    ["extend", ..] => fail expected("TIME extend BRIDGE OPENING END")
    ["shorten", _, _, end] => :shorten(read_time(end))
    ["shorten", ..] => fail expected("TIME shorten BRIDGE OPENING END")
    ["cancel", _, _] => :cancel
    ["cancel", ..] => fail expected("TIME cancel BRIDGE OPENING")
    else => fail expected("announce, extend, shorten or cancel after the time")
  }

  some(:bridge(bridge)) = @nodes.get(words[1])
    else fail Problem { message: "there's no bridge named {words[1]}" }

  Event { time, bridge, opening: words[2], order }
}

fn Parser.add_outage(edit self, name: Str, start: Time, end: Time) {
  node = @nodes.get(name)
    else fail Problem { message: "there's no junction or bridge named {name}" }
  if end <= start {
    fail Problem { message: "an outage has to end after it starts" }
  }

  @scenario.outages.push(Outage { node, start, end })
}

fn Parser.read_journey(edit self, start: Str, end: Str) -> Journey {
  from = @junction(start)
  to = @junction(end)
  guide = @scenario.city.destinations.find(to)
    else fail Problem { message: "{end} isn't a destination" }
  if from == to {
    fail Problem { message: "drivers can't start at their destination" }
  }

  if @usual.get_or_insert_by(to, () => @scenario.city.usual_times(to))[from] is none {
    fail Problem { message: "no route leads from {start} to {end}" }
  }

  Journey { from, guide }
}

fn Parser.add_flow(edit self, journey: Journey, first: Time, last: Time, gap: Seconds) {
  if last < first {
    fail Problem { message: "the last driver can't leave before the first" }
  }

  if gap == 0 {
    fail Problem { message: "drivers have to leave at least a second apart" }
  }

  @scenario.flows.push(Flow { journey, first, last, gap })
}

fn Parser.add_street(
  edit self,
  start: Str,
  end: Str,
  approach: Seconds,
  beyond: Seconds,
  bridge: Size?,
  rest: [Str],
) {
  is_one_way = match rest {
    [] => false
    ["oneway"] => true
    else => fail expected("oneway or nothing after the lengths")
  }

  if start == end {
    fail Problem { message: "a street has to join two different junctions" }
  }

  if approach + beyond == 0 {
    fail Problem { message: "a street has to take at least a second" }
  }

  from = @add_junction(start)
  to = @add_junction(end)
  edit roads = @scenario.city.roads
  roads.push(Road { from, to, approach, beyond, bridge })
  if not is_one_way {
    roads.push(Road { from: to, to: from, approach: beyond, beyond: approach, bridge })
  }
}

fn Parser.add_junction(edit self, name: Str) -> Size {
  if @nodes.get(name) is some(:junction(known)) { return known }
  number = @scenario.city.junctions.size
  @add_name(name, :junction(number))
  @scenario.city.junctions.push(name)
  number
}

fn Parser.add_bridge(edit self, name: Str) -> Size {
  number = @scenario.city.bridges.size
  @add_name(name, :bridge(number))
  @scenario.city.bridges.push(name)
  number
}

fn Parser.add_name(edit self, name: Str, node: Node) {
  if @nodes.has(name) {
    fail Problem { message: "the name {name} is already in use" }
  }

  if name.chars.any(c => c.is_unsafe_to_print()) {
    fail Problem { message: "a name can't have a control character in it" }
  }

  @nodes[name] = node
}

fn Parser.junction(self, name: Str) -> Size {
  some(:junction(number)) = @nodes.get(name)
    else fail Problem { message: "there's no junction named {name}" }

  number
}

fn read_length(word: Str) -> Seconds {
  parse_length(word) else fail expected("a length of up to 24h, such as 1m30s, and not {word}")
}

fn read_time(word: Str) -> Time {
  parse_time(word) else fail expected("a time such as 08:05 or 08:05:30, and not {word}")
}

fn expected(what: Str) -> Problem { Problem { message: "expected {what}" } }

// Prints a survey: the bridges' news, each sign's day, the totals, and how the drivers fared.
import unicode
import ./arrivals { Hop }
import ./city { City, Journey }
import ./driver { Leg }
import ./fleet { FlowLog, Outcome }
import ./referee { Finding, Grade }
import ./scenario { Event, Scenario }
import ./survey { Period, SignLog, Survey }
import ./times { format_length, format_time }

// To list the trips, the survey has to have kept their routes.
pub fn format_report(scenario: Scenario, survey: Survey, lists_trips: Bool = false) -> Text {
  var sections = List<Text>()
  events = scenario.events.filter(event => event.time < survey.end)
  if not events.is_empty() { sections.push(news_section(scenario.city, events, survey)) }
  for log in survey.logs { sections.push(sign_section(scenario.city, log)) }
  sections.push(totals_section(survey))
  if not survey.flows.is_empty() {
    sections.push(drivers_section(scenario.city, survey.flows))
    if lists_trips { sections.push(trips_section(scenario.city, survey.flows)) }
  }

  sections.join("\n")
}

fn news_section(city: City, events: [Event], survey: Survey) -> Text {
  var rows: List<List<Text>> = [["time", "bridge", "news", "settled after"]]
  for at, event in events {
    settled = if survey.settled_at.get(at) is some(time) {
      format_length(time - event.time)
    } else {
      "not by the end"
    }

    rows.push([format_time(event.time), city.bridges[event.bridge], describe_news(event), settled])
  }

  "Announcements\n" + unicode.format_table(rows, [])
}

fn describe_news(event: Event) -> Text {
  match event.order {
    :announce(start, end) => "{event.opening} from {format_time(start)} to {format_time(end)}"
    :extend(end) => "{event.opening} extended to {format_time(end)}"
    :shorten(end) => "{event.opening} shortened to {format_time(end)}"
    :cancel => "{event.opening} canceled"
  }
}

fn sign_section(city: City, log: SignLog) -> Text {
  var rows: List<List<Text>> = [["from", "to", "advice", "trip", "route", "with full knowledge"]]
  for period in log.periods {
    times: List<Text> = [format_time(period.first), format_time(period.last)]
    rows.push(times + advice_cells(city, period) + [describe_finding(city, period.finding)])
  }

  destination = city.destinations[log.journey.guide]
  title = "Sign at {city.junctions[log.journey.from]}, for {city.junctions[destination]}\n"
  title + unicode.format_table(rows, [])
}

fn advice_cells(city: City, period: Period) -> List<Text> {
  advice = period.advice else return ["no route", "-", "-"]
  trip = if period.fixed_arrival() is some(arrival) {
    "arrive {format_time(arrival)}"
  } else {
    "takes {format_length(advice.driving)}"
  }

  [advice.verdict.name, trip, describe_route(city, advice.route)]
}

fn describe_route(city: City, route: [Hop]) -> Text {
  describe_legs(city, route.map(hop => Leg { hop }))
}

// The bridges, in brackets with any wait, and the junctions that a driver passes after the first.
fn describe_legs(city: City, legs: [Leg]) -> Text {
  var words = List<Text>()
  for leg in legs {
    if city.roads[leg.hop.road].bridge is some(bridge) {
      wait = if leg.wait == 0 { "" } else { " {format_length(leg.wait)}" }
      words.push("[{city.bridges[bridge]}{wait}]")
    }

    words.push(city.junctions[leg.hop.to])
  }

  words.join(" ")
}

fn describe_finding(city: City, finding: Finding) -> Text {
  error = format_length(finding.seconds)
  match finding.grade {
    :exact => "same"
    :too_hopeful => "same route, but arrives up to {error} later"
    :too_gloomy => "same route, but arrives up to {error} sooner"
    :longer => "as fast with up to {error} less driving by {describe_route(city, finding.better)}"
    :slower => "up to {error} faster by {describe_route(city, finding.better)}"
    :unaware => "there's a route by {describe_route(city, finding.better)}"
  }
}

table label(grade: Grade) -> Str {
  :exact       => "best route, exact time"
  :too_hopeful => "best route, time too early"
  :too_gloomy  => "best route, time too late"
  :longer      => "as fast, but more driving"
  :slower      => "slower route"
  :unaware     => "missed a route"
}

fn totals_section(survey: Survey) -> Text {
  var rows: List<List<Text>> = [["readings", "news settled", "news spreading", "worst error"]]
  for grade in Grade.all {
    tally = survey.tallies[Int(grade)]
    worst = describe_worst(tally.worst)
    rows.push([label(grade), tally.settled.with_commas(), tally.spreading.with_commas(), worst])
  }

  traffic = survey.traffic
  "Totals\n"
    + unicode.format_table(rows, [:left, :right, :right, :right])
    + "Messages: {traffic.sent.with_commas()} sent, {traffic.duplicated.with_commas()} duplicated, "
    + "{traffic.lost.with_commas()} lost\n"
}

fn describe_worst(seconds: Int) -> Text {
  if seconds == 0 { "-" } else { format_length(seconds) }
}

// What some drivers' trips add up to.
data Summary {
  drivers: Int = 0,
  helped: Int = 0,
  harmed: Int = 0,
  with_signs: Int = 0,
  no_signs: Int = 0,
  hindsight: Int = 0,
  worst_harm: Int = 0,
}

fn Summary.add(edit self, outcome: Outcome) {
  harm = outcome.with_signs - outcome.no_signs
  @drivers += 1
  if harm < 0 { @helped += 1 }
  if harm > 0 { @harmed += 1 }
  @with_signs += outcome.with_signs
  @no_signs += outcome.no_signs
  @hindsight += outcome.hindsight
  @worst_harm = max(@worst_harm, harm)
}

fn Summary.cells(self) -> List<Text> {
  [@drivers, @helped, @harmed].map(count => count.with_commas())
    + [@with_signs, @no_signs, @hindsight].map(format_length)
    + [describe_worst(@worst_harm)]
}

fn drivers_section(city: City, flows: [FlowLog]) -> Text {
  var rows: List<List<Text>> = [
    [
      "from", "to", "drivers", "helped", "harmed", "with signs", "no signs", "hindsight",
      "worst harm",
    ],
  ]

  var everyone = Summary {}
  for flow in flows {
    var summary = Summary {}
    for outcome in flow.outcomes {
      summary.add(outcome)
      everyone.add(outcome)
    }

    rows.push(journey_cells(city, flow.journey) + summary.cells())
  }

  rows.push(["all", "-"] + everyone.cells())
  "Drivers\n" + unicode.format_table(rows, [
    :left,
    :left,
    :right,
    :right,
    :right,
    :right,
    :right,
    :right,
    :right,
  ])
}

fn journey_cells(city: City, journey: Journey) -> List<Text> {
  [city.junctions[journey.from], city.junctions[city.destinations[journey.guide]]]
}

fn trips_section(city: City, flows: [FlowLog]) -> Text {
  var rows: List<List<Text>> = [
    ["from", "to", "leaves", "with signs", "no signs", "hindsight", "route"],
  ]
  for flow in flows {
    for outcome in flow.outcomes {
      rows.push(
        journey_cells(city, flow.journey) + [
          format_time(outcome.departure),
          format_length(outcome.with_signs),
          format_length(outcome.no_signs),
          format_length(outcome.hindsight),
          describe_legs(city, outcome.legs),
        ]
      )
    }
  }

  "Trips\n" + unicode.format_table(rows, [:left, :left, :left, :right, :right, :right])
}

// Watches the signs through a simulated day, and records how their advice compares and how the
// drivers fare.
import ./advice { Advice }
import ./city { Journey }
import ./fleet { Fleet, FlowLog }
import ./hindsight { real_bridges }
import ./network { Faults, Traffic }
import ./referee { Finding, Grade, Referee }
import ./scenario { Scenario }
import ./simulation { Simulation }
import ./times { Time }

// The signs are read every `step` seconds, from `start` until just before `end`.
pub data Window { start: Time, end: Time, step: Int } where step >= 1

// The readings from `first` to `last` all say the same. `finding` has the largest error among them.
pub data Period { first: Int, last: Int, advice: Advice?, finding: Finding }

// One sign's advice for one destination.
pub data SignLog { journey: Journey, periods: List<Period> = [] }

// How many readings had one grade, and the largest error among them.
pub data Tally { settled: Int = 0, spreading: Int = 0, worst: Int = 0 }

pub data Survey {
  end: Time,
  logs: List<SignLog>,
  tallies: List<Tally>,        // in the order of Grade.all
  settled_at: List<Int> = [],  // for each event, until one that the day ended too soon for
  traffic: Traffic = Traffic {},
  flows: List<FlowLog> = [],
}

pub fn run(
  scenario: Scenario,
  faults: Faults,
  window: Window,
  keeps_routes: Bool = false,
) -> Survey {
  claim every flow in result.flows {
    flow.has_real_trips(scenario.city, real_bridges(scenario), keeps_routes)
  }

  var simulation = Simulation.new(scenario, faults)
  simulation.warm_up()
  var fleet = Fleet.new(scenario, simulation, window.start, window.end, keeps_routes)

  referee = Referee.new(scenario.city)
  var survey = Survey { end: window.end, logs: [], tallies: List.filled(Grade.all.size, Tally {}) }
  for sign in scenario.signs {
    for guide, destination in scenario.city.destinations {
      if sign != destination {
        survey.logs.push(SignLog { journey: Journey { from: sign, guide } })
      }
    }
  }

  for now in 0..window.end {
    simulation.run_through(now)
    fleet.pass_junctions(simulation)
    is_settled = simulation.is_settled()
    while is_settled
        and scenario.events.get(survey.settled_at.size) is some(event)
        and event.time <= now {
      survey.settled_at.push(now)
    }

    if now >= window.start and (now - window.start) % window.step == 0 {
      survey.read_signs(simulation, referee, now, is_settled)
    }
  }

  survey.traffic = simulation.network.traffic
  survey.flows = fleet.finish(referee)
  survey
}

fn Survey.read_signs(
  edit self,
  simulation: Simulation,
  referee: Referee,
  now: Int,
  is_settled: Bool,
) {
  for edit log in @logs {
    advice = simulation.read_sign(log.journey.from, log.journey.guide)
    finding = referee.judge(simulation.bridges, log.journey, now, advice)

    edit tally = @tallies[Int(finding.grade)]
    if is_settled { tally.settled += 1 } else { tally.spreading += 1 }
    tally.worst = max(tally.worst, finding.seconds)
    log.record(Period { first: now, last: now, advice, finding })
  }
}

fn SignLog.record(edit self, take reading: Period) {
  if edit @periods.last() is some(period) and says_the_same(period, reading) {
    period.last = reading.last
    period.finding.seconds = max(period.finding.seconds, reading.finding.seconds)
  } else {
    @periods.push(reading)
  }
}

// With a wait, a sign shows when the driver will arrive. Without one, it shows the trip's length.
pub fn Period.fixed_arrival(self) -> Int? {
  advice = try @advice
  if advice.arrival > @first + advice.driving { advice.arrival } else { none }
}

fn says_the_same(a: Period, b: Period) -> Bool {
  a.advice?.verdict == b.advice?.verdict
    and a.advice?.route == b.advice?.route
    and a.fixed_arrival() == b.fixed_arrival()
    and a.finding.grade == b.finding.grade
    and a.finding.better == b.finding.better
}

// The readings that were wrong although all news had settled. Only a bug can make this more than 0.
pub fn Survey.broken_promises(self) -> Int {
  Grade.all.sum(grade => if grade is :exact { 0 } else { @tallies[Int(grade)].settled })
}

import random
import ./advice { Verdict }
import ./model { quiet_time, random_faults, random_scenario }
import ./scenario { parse }

const perfect = Faults { loss: 0, duplicates: 0, max_delay: 1, seed: 1 }
const ten_minutes = Window { start: 0, end: 600, step: 1 }

// A minute over the bridge, or three around it. The bridge is open from 120 to 420.
const lock = """
  bridge Lock A B 20s 40s
  road A B 3m
  destination B
  00:00:10 announce Lock barge 00:02 00:07

  """

fn outline(survey: Survey) -> List<(Int, Verdict?, Grade, Int)> {
  survey.logs[0].periods.map(period => {
    (period.first, period.advice?.verdict, period.finding.grade, period.finding.seconds)
  })
}

test "a sign that's told in time is exact all day" {
  survey = run(parse(lock), perfect, ten_minutes)
  expect outline(survey) == [
    (0, :clear, :exact, 0),
    (100, :detour, :exact, 0),
    (280, :wait, :exact, 0),
    (400, :clear, :exact, 0),
  ]
  expect survey.settled_at == [13]
  expect survey.tallies[Int(Grade.exact)] == Tally { settled: 597, spreading: 3 }
}

test "a sign that's cut off is wrong until the news gets through" {
  survey = run(parse(lock + "outage A 00:00 00:05"), perfect, ten_minutes)
  expect outline(survey) == [
    (0, :clear, :exact, 0),
    (100, :clear, :slower, 180),
    (280, :clear, :too_hopeful, 120),
    (301, :wait, :exact, 0),
    (400, :clear, :exact, 0),
  ]
  expect survey.tallies[Int(Grade.slower)] == Tally { spreading: 180, worst: 180 }
}

test "an extension starts a new period, although the sign still says to wait" {
  survey = run(parse(lock + "00:05:30 extend Lock barge 00:07:10"), perfect, ten_minutes)
  expect survey.logs[0].periods.filter_map(period => period.fixed_arrival()) == [460, 460, 470]
}

test "signs are read only in the window" {
  survey = run(parse(lock), perfect, Window { start: 90, end: 290, step: 100 })
  expect survey.logs[0].periods.map(period => (period.first, period.last)) == [(90, 90), (190, 190)]
}

test "a wrong reading that's taken for settled counts as a broken promise" {
  (now, grade) = each((100, Grade.slower), (290, Grade.too_hopeful))
  scenario = parse(lock + "outage A 00:00 00:05")
  var simulation = Simulation.new(scenario, perfect)
  simulation.warm_up()
  simulation.run_through(now)

  var survey = run(scenario, perfect, Window { start: 0, end: 1, step: 1 })
  survey.read_signs(simulation, Referee.new(scenario.city), now, is_settled: true)
  expect survey.tallies[Int(grade)].settled == 1 and survey.broken_promises() == 1
}

test "no settled reading is ever wrong" (seed: u32) {
  var rng = random.new(seed)
  var scenario = random_scenario(edit rng)
  scenario.signs = List.filled_by(scenario.city.junctions.size, junction => junction)
  survey = run(scenario, random_faults(edit rng), Window { start: 0, end: quiet_time, step: 1 })
  expect survey.broken_promises() == 0
}

// The report shows only the periods, so each has to be true of every second that it spans.
test "a period says what the sign said in each of its seconds" (seed: u32) {
  var rng = random.new(seed)
  var scenario = random_scenario(edit rng)
  scenario.signs = List.filled_by(scenario.city.junctions.size, junction => junction)
  faults = random_faults(edit rng)
  survey = run(scenario, faults, Window { start: 0, end: quiet_time, step: 1 })

  referee = Referee.new(scenario.city)
  var simulation = Simulation.new(scenario, faults)
  simulation.warm_up()
  for now in 0..quiet_time {
    simulation.run_through(now)
    for log in survey.logs {
      advice = simulation.read_sign(log.journey.from, log.journey.guide)
      finding = referee.judge(simulation.bridges, log.journey, now, advice)
      expect log.periods.count(period => period.first <= now <= period.last) == 1
      period = log.periods.first_where(period => period.last >= now) else continue
      expect period.advice.map(shown => {
        Advice { ..shown, arrival: period.fixed_arrival() else (now + shown.driving) }
      }) == advice

      expect period.finding.grade == finding.grade and period.finding.better == finding.better
      expect period.finding.seconds >= finding.seconds
    }
  }
}

// With a cancellation and a new announcement in its place, many seeds have a "clear" in between.
test "on the default network, no sign says clear before a shortened opening ends" (seed: u32) {
  faults = Faults { loss: 10, duplicates: 5, max_delay: 3, seed }
  survey = run(parse(lock + "00:03 shorten Lock barge 00:05"), faults, ten_minutes)
  clear = survey.logs[0].periods.filter(period => period.advice?.verdict == :clear)
  expect clear.map(period => (period.first, period.last)) == [(0, 99), (280, 599)]
}

// These tests run the real main on a simulated machine. They cover its input, options and exit
// codes, and those in command/ use the same helpers for what it refuses and what it reports.
import server/scenarios { CommandResult, run_command, start_command, write_file }
import ./referee { Grade }
import ./survey { Tally }

pub const lock = """
  bridge Lock Market Quay 20s 40s
  road Market Quay 3m
  destination Quay
  sign Market
  outage Lock 00:00:05 00:00:20
  00:00:10 announce Lock barge 00:02 00:06
  00:00:40 extend Lock barge 00:07
  00:00:50 announce Lock yacht 00:08 00:09
  00:00:55 cancel Lock yacht
  """

pub const no_faults = "--loss 0 --duplicates 0 --max-delay 1s"

pub fn with_tool(scene: fn()) {
  scenarios.run(main, autostart: false, files: [("lock", lock)], scene)
}

// The command prints just this report of the scenario `input`, and exits with 0.
pub fn expect_report(input: Str, options: Str, report: Str) {
  with_tool(() => {
    expect run_command("- {options}", input: input)
      == CommandResult { exit_code: 0, stdout: "{report}\n" }
  })
}

test "a scenario can come from a file or from standard input" with scenarios {
  with_tool(() => {
    result = run_command("lock --until 00:10")
    expect result.exit_code == 0 and result.stderr == ""
    expect result.stdout.contains("""
      Sign at Market, for Quay
      from      to        advice  trip             route        with full knowledge
      00:00:00  00:01:39  clear   takes 1m         [Lock] Quay  same
      00:01:40  00:04:39  detour  takes 3m         Quay         same
      00:04:40  00:06:39  wait    arrive 00:07:40  [Lock] Quay  same
      00:06:40  00:09:59  clear   takes 1m         [Lock] Quay  same
      """)
    expect run_command("- --until 00:10", input: lock) == result
  })
}

test "a file can have CR LF, comments, and a destination that can't be reached" with scenarios {
  city = """
    # A quiet day
    destination Quay
    destination Home

    road Home Market 1m
    bridge Lock Market Quay 40s 20s oneway  # no way back
    """
  report = """
    Sign at Home, for Quay
    from      to        advice  trip      route               with full knowledge
    00:00:00  00:59:59  clear   takes 2m  Market [Lock] Quay  same

    Sign at Market, for Quay
    from      to        advice  trip      route        with full knowledge
    00:00:00  00:59:59  clear   takes 1m  [Lock] Quay  same

    Sign at Market, for Home
    from      to        advice  trip      route  with full knowledge
    00:00:00  00:59:59  clear   takes 1m  Home   same

    Sign at Quay, for Home
    from      to        advice    trip  route  with full knowledge
    00:00:00  00:59:59  no route  -     -      same

    Totals
    readings                    news settled  news spreading  worst error
    best route, exact time            14,400               0            -
    best route, time too early             0               0            -
    best route, time too late              0               0            -
    as fast, but more driving              0               0            -
    slower route                           0               0            -
    missed a route                         0               0            -
    Messages: 0 sent, 0 duplicated, 0 lost
    """
  with_tool(() => {
    write_file("city.txt", "{city}\n".replace("\n", "\r\n"))
    expect run_command("city.txt --until 01:00")
      == CommandResult { exit_code: 0, stdout: "{report}\n" }
  })
}

test "the options choose the faults and the readings" with scenarios {
  with_tool(() => {
    expect run_command("lock --until 00:10 --loss 100").stdout.contains("not by the end")
    expect run_command("lock --until 00:10 --max-delay 24h").stdout.contains("not by the end")
    expect run_command("lock --until 00:10 --duplicates 0").stdout.contains(" 0 duplicated")
    expect run_command("lock --until 00:10 --seed 2") != run_command("lock --until 00:10")
    expect run_command("lock --from 00:02 --until 00:05 --every 1m").stdout
      .contains("knowledge\n00:02:00  00:04:00  detour  takes 3m  Quay   same\n\n")
  })
}

test "a reader that goes away ends the tool with 141" with scenarios {
  arguments = each("lock --until 00:01", "--help")
  with_tool(() => {
    process = start_command(arguments)
    process.close_output()
    expect process.wait_for_exit(1m) == 141
  })
}

// No real run can get here, so the tallies are made up.
test "a wrong reading is a failure only if news had settled" {
  grade = each(Grade.all)
  var results = Survey { end: 1, logs: [], tallies: List.filled(Grade.all.size, Tally {}) }
  results.tallies[Int(grade)].spreading = 1
  expect check_promises(results) succeeds

  results.tallies[Int(grade)].settled = 1
  if grade is :exact {
    expect check_promises(results) succeeds
  } else {
    expect check_promises(results) fails Failure { exit_code: 1, .. }
  }
}

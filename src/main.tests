// These tests run the real main on a simulated machine.
import server/scenarios { CommandResult, run_command, start_command, write_file }
import ./referee { Grade }
import ./survey { Tally }

const lock = """
  bridge Lock Market Quay 20s 40s
  road Market Quay 3m
  destination Quay
  sign Market
  outage Lock 00:00:05 00:00:20
  00:00:10 announce Lock barge 00:02 00:06
  00:00:40 extend Lock barge 00:07
  00:00:50 announce Lock yacht 00:08 00:09
  00:00:55 cancel Lock yacht
  """

fn with_tool(scene: fn()) {
  scenarios.run(main, autostart: false, files: [("lock", lock)], scene)
}

fn refusal(message: Str) -> CommandResult {
  CommandResult { exit_code: 2, stderr: "detours: {message}\n" }
}

test "a scenario can come from a file or from standard input" with scenarios {
  with_tool(() => {
    result = run_command("lock --until 00:10")
    expect result.exit_code == 0 and result.stderr == ""
    expect result.stdout.contains("""
      Sign at Market, for Quay
      from      to        advice  trip             route        with full knowledge
      00:00:00  00:01:39  clear   takes 1m         [Lock] Quay  same
      00:01:40  00:04:39  detour  takes 3m         Quay         same
      00:04:40  00:06:39  wait    arrive 00:07:40  [Lock] Quay  same
      00:06:40  00:09:59  clear   takes 1m         [Lock] Quay  same
      """)
    expect run_command("- --until 00:10", input: lock) == result
  })
}

test "the options choose the faults and the readings" with scenarios {
  with_tool(() => {
    expect run_command("lock --until 00:10 --loss 100").stdout.contains("not by the end")
    expect run_command("lock --until 00:10 --max-delay 24h").stdout.contains("not by the end")
    expect run_command("lock --until 00:10 --duplicates 0").stdout.contains(" 0 duplicated")
    expect run_command("lock --until 00:10 --seed 2") != run_command("lock --until 00:10")
    expect run_command("lock --from 00:02 --until 00:05 --every 1m").stdout
      .contains("knowledge\n00:02:00  00:04:00  detour  takes 3m  Quay   same\n\n")
  })
}

test "a bad scenario is refused" with scenarios {
  with_tool(() => {
    write_file("latin1", [u8(0xe9)])
    expect run_command("missing") == refusal("\"missing\": no such file or folder")
    expect run_command("latin1") == refusal("the scenario isn't UTF-8")
    expect run_command("-", input: "") == refusal("there's no destination line")
    expect run_command("-", input: "\nsign A") == refusal("line 2: there's no junction named A")
  })
}

test "a bad option is refused" with scenarios {
  option = each("--loss 101", "--max-delay 0s", "--every 5", "--from 8", "--from 9:00 --until 9:00")
  with_tool(() => {
    result = run_command("lock {option}")
    expect result.exit_code == 2 and result.stdout == ""
    expect result.stderr.contains(option.cut(' ').0)
  })
}

test "a reader that goes away ends the tool with 141" with scenarios {
  with_tool(() => {
    process = start_command("lock --until 00:01")
    process.close_output()
    expect process.wait_for_exit(1m) == 141
  })
}

// No real run can get here, so the tallies are made up.
test "a wrong reading is a failure only if news had settled" {
  grade = each(Grade.all)
  var results = Survey { end: 1, logs: [], tallies: List.filled(Grade.all.size, Tally {}) }
  results.tallies[Int(grade)].spreading = 1
  expect check_promises(results) succeeds

  results.tallies[Int(grade)].settled = 1
  if grade is :exact {
    expect check_promises(results) succeeds
  } else {
    expect check_promises(results) fails Failure { exit_code: 1, .. }
  }
}

// On a perfect network, the report is the one that the day has with no drivers, and then
// `sections`.
fn expect_added(input: Str, options: Str, sections: Str) {
  command = "- --loss 0 --duplicates 0 --max-delay 1s {options}"
  no_drivers = input.lines().filter(line => not line.starts_with("drivers")).join("\n")
  with_tool(() => {
    rest = run_command(command, input: no_drivers).stdout
    expect run_command(command, input: input)
      == CommandResult { exit_code: 0, stdout: "{rest}\n{sections}\n" }
  })
}

test "a sign that's cut off helps only those who pass once it has heard" with scenarios {
  input = """
    road Home Market 2m
    bridge Lock Market Quay 40s 20s
    road Market Mill 3m
    road Mill Quay 3m
    destination Quay
    sign Market
    outage Market 07:00 08:05
    07:30 announce Lock barge 08:00 08:12
    drivers Market Quay 07:30 08:29:59 1s
    """
  sections = """
    Drivers
    from    to    drivers  helped  harmed  with signs  no signs   hindsight  worst harm
    Market  Quay    3,600      79       0  131h13m20s    132h6m  107h32m30s           -
    all     -       3,600      79       0  131h13m20s    132h6m  107h32m30s           -
    """
  expect_added(input, "", sections)
}

test "a bad drivers line is refused with its number" with scenarios {
  city = """
    road Home Market 2m
    bridge Lock Market Quay 40s 20s
    road Market Mill 3m
    road Mill Quay 3m
    destination Quay
    """
  with_tool(() => {
    expect run_command("-", input: "{city}\ndrivers Home Mill 08:00 09:00 1m\n")
      == refusal("line 6: Mill isn't a destination")
    cut_off = "drivers Yard Quay 08:00 09:00 1m\n{city}\nroad Mill Yard 1m oneway\n"
    expect run_command("-", input: cut_off) == refusal("line 1: no route leads from Yard to Quay")
  })
}

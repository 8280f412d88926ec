// These tests run the real main on a simulated machine.
import server/scenarios { CommandResult, run_command, start_command, write_file }
import ./referee { Grade }
import ./survey { Tally }

const lock = """
  bridge Lock Market Quay 20s 40s
  road Market Quay 3m
  destination Quay
  sign Market
  outage Lock 00:00:05 00:00:20
  00:00:10 announce Lock barge 00:02 00:06
  00:00:40 extend Lock barge 00:07
  00:00:50 announce Lock yacht 00:08 00:09
  00:00:55 cancel Lock yacht
  """

fn with_tool(scene: fn()) {
  scenarios.run(main, autostart: false, files: [("lock", lock)], scene)
}

fn refusal(message: Str) -> CommandResult {
  CommandResult { exit_code: 2, stderr: "detours: {message}\n" }
}

test "a scenario can come from a file or from standard input" with scenarios {
  with_tool(() => {
    result = run_command("lock --until 00:10")
    expect result.exit_code == 0 and result.stderr == ""
    expect result.stdout.contains("""
      Sign at Market, for Quay
      from      to        advice  trip             route        with full knowledge
      00:00:00  00:01:39  clear   takes 1m         [Lock] Quay  same
      00:01:40  00:04:39  detour  takes 3m         Quay         same
      00:04:40  00:06:39  wait    arrive 00:07:40  [Lock] Quay  same
      00:06:40  00:09:59  clear   takes 1m         [Lock] Quay  same
      """)
    expect run_command("- --until 00:10", input: lock) == result
  })
}

test "the options choose the faults and the readings" with scenarios {
  with_tool(() => {
    expect run_command("lock --until 00:10 --loss 100").stdout.contains("not by the end")
    expect run_command("lock --until 00:10 --max-delay 24h").stdout.contains("not by the end")
    expect run_command("lock --until 00:10 --duplicates 0").stdout.contains(" 0 duplicated")
    expect run_command("lock --until 00:10 --seed 2") != run_command("lock --until 00:10")
    expect run_command("lock --from 00:02 --until 00:05 --every 1m").stdout
      .contains("knowledge\n00:02:00  00:04:00  detour  takes 3m  Quay   same\n\n")
  })
}

test "a bad scenario is refused" with scenarios {
  with_tool(() => {
    write_file("latin1", [u8(0xe9)])
    expect run_command("missing") == refusal("\"missing\": no such file or folder")
    expect run_command("latin1") == refusal("the scenario isn't UTF-8")
    expect run_command("-", input: "") == refusal("there's no destination line")
    expect run_command("-", input: "\nsign A") == refusal("line 2: there's no junction named A")
  })
}

test "a bad option is refused" with scenarios {
  option = each("--loss 101", "--max-delay 0s", "--every 5", "--from 8", "--from 9:00 --until 9:00")
  with_tool(() => {
    result = run_command("lock {option}")
    expect result.exit_code == 2 and result.stdout == ""
    expect result.stderr.contains(option.cut(' ').0)
  })
}

test "a reader that goes away ends the tool with 141" with scenarios {
  arguments = each("lock --until 00:01", "--help")
  with_tool(() => {
    process = start_command(arguments)
    process.close_output()
    expect process.wait_for_exit(1m) == 141
  })
}

// No real run can get here, so the tallies are made up.
test "a wrong reading is a failure only if news had settled" {
  grade = each(Grade.all)
  var results = Survey { end: 1, logs: [], tallies: List.filled(Grade.all.size, Tally {}) }
  results.tallies[Int(grade)].spreading = 1
  expect check_promises(results) succeeds

  results.tallies[Int(grade)].settled = 1
  if grade is :exact {
    expect check_promises(results) succeeds
  } else {
    expect check_promises(results) fails Failure { exit_code: 1, .. }
  }
}

const no_faults = "--loss 0 --duplicates 0 --max-delay 1s"

// The command prints just this report of the scenario `input`, and exits with 0.
fn expect_report(input: Str, options: Str, report: Str) {
  with_tool(() => {
    expect run_command("- {options}", input: input)
      == CommandResult { exit_code: 0, stdout: "{report}\n" }
  })
}

// With no faults, the report is the one that the day has with no drivers, and then `sections`.
fn expect_drivers_add(input: Str, options: Str, sections: Str) {
  no_drivers = input.lines().filter(line => not line.starts_with("drivers")).join("\n")
  var rest = ""
  with_tool(() => {
    rest = run_command("- {no_faults} {options}", input: no_drivers).stdout
  })

  expect_report(input, "{no_faults} {options}", "{rest}\n{sections}")
}

// From the market, it's a minute over the bridge or six by the mill.
const mill_town = """
  road Home Market 2m
  bridge Lock Market Quay 40s 20s
  road Market Mill 3m
  road Mill Quay 3m
  destination Quay
  sign Market

  """

// The tug is announced at short notice, and from the market the only way around is back by Home.
const sudden_tug = """
  road Home Market 1m
  bridge Lock Market Quay 40s 20s
  road Home Quay 5m
  destination Quay
  08:00:30 announce Lock tug 08:01 08:21

  """

test "a sign that's cut off helps only those who pass once it has heard" with scenarios {
  lines = """
    outage Market 07:00 08:05
    07:30 announce Lock barge 08:00 08:12
    drivers Market Quay 07:30 08:29:59 1s
    """
  sections = """
    Drivers
    from    to    drivers  helped  harmed  with signs  no signs   hindsight  worst harm
    Market  Quay    3,600      79       0  131h13m20s    132h6m  107h32m30s           -
    all     -       3,600      79       0  131h13m20s    132h6m  107h32m30s           -
    """
  expect_drivers_add(mill_town + lines, "", sections)
}

test "a bad drivers line is refused with its number" with scenarios {
  with_tool(() => {
    expect run_command("-", input: mill_town + "drivers Home Mill 08:00 09:00 1m\n")
      == refusal("line 7: Mill isn't a destination")
    cut_off = "drivers Yard Quay 08:00 09:00 1m\n{mill_town}road Mill Yard 1m oneway\n"
    expect run_command("-", input: cut_off) == refusal("line 1: no route leads from Yard to Quay")
  })
}

test "a driver takes the route that a sign shows in the second that they pass it" with scenarios {
  lines = """
    07:30 announce Lock barge 08:00 08:12
    drivers Home Quay 07:57:19 07:57:20 1s
    drivers Market Quay 08:06:20 08:12 2m30s
    """
  sections = """
    Drivers
    from    to    drivers  helped  harmed  with signs  no signs  hindsight  worst harm
    Home    Quay        2       1       0         11m       18m        11m           -
    Market  Quay        3       0       0      10m30s    10m30s     10m30s           -
    all     -           5       1       0      21m30s    28m30s     21m30s           -

    Trips
    from    to    leaves    with signs  no signs  hindsight  route
    Home    Quay  07:57:19          3m        3m         3m  Market [Lock] Quay
    Home    Quay  07:57:20          8m       15m         8m  Market Mill Quay
    Market  Quay  08:06:20          6m        6m         6m  [Lock 5m] Quay
    Market  Quay  08:08:50       3m30s     3m30s      3m30s  [Lock 2m30s] Quay
    Market  Quay  08:11:20          1m        1m         1m  [Lock] Quay
    """
  expect_drivers_add(mill_town + lines, "--trips", sections)
}

test "a last-second extension holds a driver, and a cancellation frees them" with scenarios {
  lines = """
    07:30 announce Lock barge 08:00 08:04
    08:04 extend Lock barge 08:20
    08:07 cancel Lock barge
    drivers Market Quay 08:01 08:05 2m
    """
  sections = """
    Drivers
    from    to    drivers  helped  harmed  with signs  no signs  hindsight  worst harm
    Market  Quay        3       0       1      16m40s       13m     12m40s       3m40s
    all     -           3       0       1      16m40s       13m     12m40s       3m40s

    Trips
    from    to    leaves    with signs  no signs  hindsight  route
    Market  Quay  08:01:00       6m20s     6m20s         6m  [Lock 5m20s] Quay
    Market  Quay  08:03:00       4m20s     4m20s      4m20s  [Lock 3m20s] Quay
    Market  Quay  08:05:00          6m     2m20s      2m20s  Mill Quay
    """
  expect_drivers_add(mill_town + lines, "--trips", sections)
}

test "a driver keeps to a route where there's no sign" with scenarios {
  lines = """
    sign Home
    drivers Home Quay 08:00:31 08:00:32 1s
    """
  sections = """
    Drivers
    from  to    drivers  helped  harmed  with signs  no signs  hindsight  worst harm
    Home  Quay        2       1       0      25m49s    41m37s        10m           -
    all   -           2       1       0      25m49s    41m37s        10m           -

    Trips
    from  to    leaves    with signs  no signs  hindsight  route
    Home  Quay  08:00:31      20m49s    20m49s         5m  Market [Lock 18m49s] Quay
    Home  Quay  08:00:32          5m    20m48s         5m  Quay
    """
  expect_drivers_add(sudden_tug + lines, "--trips", sections)
}

test "after --until the signs are dark, and the bridges carry on" with scenarios {
  lines = """
    07:30 announce Lock barge 08:02 08:20
    08:15 extend Lock barge 08:25
    drivers Home Quay 07:58 08:10 1m
    drivers Mill Quay 09:00 09:00 1s
    """
  sections = """
    Drivers
    from  to    drivers  helped  harmed  with signs  no signs  hindsight  worst harm
    Home  Quay        4       2       0     1h1m40s  1h35m20s        32m           -
    Mill  Quay        0       0       0          0s        0s         0s           -
    all   -           4       2       0     1h1m40s  1h35m20s        32m           -

    Trips
    from  to    leaves    with signs  no signs  hindsight  route
    Home  Quay  08:00:00          8m    25m20s         8m  Market Mill Quay
    Home  Quay  08:01:00          8m    24m20s         8m  Market Mill Quay
    Home  Quay  08:02:00      23m20s    23m20s         8m  Market [Lock 20m20s] Quay
    Home  Quay  08:03:00      22m20s    22m20s         8m  Market [Lock 19m20s] Quay
    """
  expect_drivers_add(mill_town + lines, "--from 08:00 --until 08:04 --every 10m --trips", sections)
}

test "if nobody takes part, the trips have just their headings" with scenarios {
  sections = """
    Drivers
    from    to    drivers  helped  harmed  with signs  no signs  hindsight  worst harm
    Market  Quay        0       0       0          0s        0s         0s           -
    all     -           0       0       0          0s        0s         0s           -

    Trips
    from  to  leaves  with signs  no signs  hindsight  route
    """
  expect_drivers_add(
    "{lock}\ndrivers Market Quay 00:10 00:20 1s",
    "--until 00:10 --trips",
    sections,
  )
}

test "with no drivers line, --trips adds nothing" with scenarios {
  with_tool(() => {
    expect run_command("lock --until 00:10 --trips") == run_command("lock --until 00:10")
  })
}

// Each junction is cut off once it has heard from its own bridge, so it sends drivers to the other.
test "a driver whom two signs send back and forth arrives once they're dark" with scenarios {
  input = """
    road Market Mill 1m
    bridge Lock Market Quay 10s 10s
    bridge Swing Mill Quay 10s 10s
    destination Quay
    00:00:10 announce Lock barge 00:01 00:20
    00:00:10 announce Swing yacht 00:01 00:30
    outage Market 00:00:12 01:00
    outage Mill 00:00:12 01:00
    drivers Market Quay 00:01 00:02 1m
    """
  sections = """
    Drivers
    from    to    drivers  helped  harmed  with signs  no signs  hindsight  worst harm
    Market  Quay        2       0       1      47m20s    37m20s     37m20s         10m
    all     -           2       0       1      47m20s    37m20s     37m20s         10m

    Trips
    from    to    leaves    with signs  no signs  hindsight  route
    Market  Quay  00:01:00      29m10s    19m10s     19m10s  Mill Market Mill [Swing 25m50s] Quay
    Market  Quay  00:02:00      18m10s    18m10s     18m10s  Mill Market [Lock 15m50s] Quay
    """
  expect_drivers_add(input, "--until 00:04 --trips", sections)
}

const barge = mill_town + "07:30 announce Lock barge 08:00 08:20\n"

test "an opening that's shortened before it starts is short from the first" with scenarios {
  lines = "07:45 shorten Lock barge 08:04"
  report = """
    Announcements
    time      bridge  news                             settled after
    07:30:00  Lock    barge from 08:00:00 to 08:20:00  4s
    07:45:00  Lock    barge shortened to 08:04:00      4s

    Sign at Market, for Quay
    from      to        advice  trip             route        with full knowledge
    00:00:00  07:59:19  clear   takes 1m         [Lock] Quay  same
    07:59:20  08:03:19  wait    arrive 08:04:20  [Lock] Quay  same
    08:03:20  23:59:59  clear   takes 1m         [Lock] Quay  same

    Totals
    readings                    news settled  news spreading  worst error
    best route, exact time            86,392               8            -
    best route, time too early             0               0            -
    best route, time too late              0               0            -
    as fast, but more driving              0               0            -
    slower route                           0               0            -
    missed a route                         0               0            -
    Messages: 24 sent, 0 duplicated, 0 lost
    """
  expect_report(barge + lines, no_faults, report)
}

test "signs, drivers and hindsight go by an end that's given while the opening lasts"
    with scenarios {
  lines = """
    08:05 shorten Lock barge 08:08
    drivers Market Quay 08:04 08:08 1m
    """
  report = """
    Announcements
    time      bridge  news                             settled after
    07:30:00  Lock    barge from 08:00:00 to 08:20:00  4s
    08:05:00  Lock    barge shortened to 08:08:00      4s

    Sign at Market, for Quay
    from      to        advice  trip             route        with full knowledge
    00:00:00  07:59:19  clear   takes 1m         [Lock] Quay  same
    07:59:20  08:04:59  detour  takes 6m         Mill Quay    same
    08:05:00  08:05:00  detour  takes 6m         Mill Quay    up to 2m40s faster by [Lock] Quay
    08:05:01  08:07:19  wait    arrive 08:08:20  [Lock] Quay  same
    08:07:20  23:59:59  clear   takes 1m         [Lock] Quay  same

    Totals
    readings                    news settled  news spreading  worst error
    best route, exact time            86,392               7            -
    best route, time too early             0               0            -
    best route, time too late              0               0            -
    as fast, but more driving              0               0            -
    slower route                           0               1        2m40s
    missed a route                         0               0            -
    Messages: 24 sent, 0 duplicated, 0 lost

    Drivers
    from    to    drivers  helped  harmed  with signs  no signs  hindsight  worst harm
    Market  Quay        5       0       2      16m40s    12m20s     12m20s       2m40s
    all     -           5       0       2      16m40s    12m20s     12m20s       2m40s

    Trips
    from    to    leaves    with signs  no signs  hindsight  route
    Market  Quay  08:04:00          6m     4m20s      4m20s  Mill Quay
    Market  Quay  08:05:00          6m     3m20s      3m20s  Mill Quay
    Market  Quay  08:06:00       2m20s     2m20s      2m20s  [Lock 1m20s] Quay
    Market  Quay  08:07:00       1m20s     1m20s      1m20s  [Lock 20s] Quay
    Market  Quay  08:08:00          1m        1m         1m  [Lock] Quay
    """
  expect_report(barge + lines, "{no_faults} --trips", report)
}

test "an opening that's shortened to this second frees its drivers at once" with scenarios {
  lines = """
    08:17 shorten Lock barge 08:17
    drivers Market Quay 08:15 08:17 1m
    """
  report = """
    Announcements
    time      bridge  news                             settled after
    07:30:00  Lock    barge from 08:00:00 to 08:20:00  4s
    08:17:00  Lock    barge shortened to 08:17:00      4s

    Sign at Market, for Quay
    from      to        advice  trip             route        with full knowledge
    00:00:00  07:59:19  clear   takes 1m         [Lock] Quay  same
    07:59:20  08:14:19  detour  takes 6m         Mill Quay    same
    08:14:20  08:16:59  wait    arrive 08:20:20  [Lock] Quay  same
    08:17:00  08:17:00  wait    arrive 08:20:20  [Lock] Quay  same route, but arrives up to 2m20s sooner
    08:17:01  23:59:59  clear   takes 1m         [Lock] Quay  same

    Totals
    readings                    news settled  news spreading  worst error
    best route, exact time            86,392               7            -
    best route, time too early             0               0            -
    best route, time too late              0               1        2m20s
    as fast, but more driving              0               0            -
    slower route                           0               0            -
    missed a route                         0               0            -
    Messages: 24 sent, 0 duplicated, 0 lost

    Drivers
    from    to    drivers  helped  harmed  with signs  no signs  hindsight  worst harm
    Market  Quay        3       0       0       4m40s     4m40s      4m40s           -
    all     -           3       0       0       4m40s     4m40s      4m40s           -

    Trips
    from    to    leaves    with signs  no signs  hindsight  route
    Market  Quay  08:15:00       2m20s     2m20s      2m20s  [Lock 1m20s] Quay
    Market  Quay  08:16:00       1m20s     1m20s      1m20s  [Lock 20s] Quay
    Market  Quay  08:17:00          1m        1m         1m  [Lock] Quay
    """
  expect_report(barge + lines, "{no_faults} --trips", report)
}

test "shortening an opening twice and canceling it leave one that overlaps it alone"
    with scenarios {
  lines = """
    07:40 announce Lock tug 08:10 08:14
    07:50 shorten Lock barge 08:12
    08:02 shorten Lock barge 08:06
    08:05 cancel Lock barge
    drivers Market Quay 08:03 08:12 3m
    """
  report = """
    Announcements
    time      bridge  news                             settled after
    07:30:00  Lock    barge from 08:00:00 to 08:20:00  4s
    07:40:00  Lock    tug from 08:10:00 to 08:14:00    2s
    07:50:00  Lock    barge shortened to 08:12:00      4s
    08:02:00  Lock    barge shortened to 08:06:00      4s
    08:05:00  Lock    barge canceled                   3s

    Sign at Market, for Quay
    from      to        advice  trip             route        with full knowledge
    00:00:00  07:59:19  clear   takes 1m         [Lock] Quay  same
    07:59:20  08:01:59  detour  takes 6m         Mill Quay    same
    08:02:00  08:02:00  detour  takes 6m         Mill Quay    up to 1m40s faster by [Lock] Quay
    08:02:01  08:04:59  wait    arrive 08:06:20  [Lock] Quay  same
    08:05:00  08:05:00  wait    arrive 08:06:20  [Lock] Quay  same route, but arrives up to 20s sooner
    08:05:01  08:09:19  clear   takes 1m         [Lock] Quay  same
    08:09:20  08:13:19  wait    arrive 08:14:20  [Lock] Quay  same
    08:13:20  23:59:59  clear   takes 1m         [Lock] Quay  same

    Totals
    readings                    news settled  news spreading  worst error
    best route, exact time            86,383              15            -
    best route, time too early             0               0            -
    best route, time too late              0               1          20s
    as fast, but more driving              0               0            -
    slower route                           0               1        1m40s
    missed a route                         0               0            -
    Messages: 50 sent, 0 duplicated, 0 lost

    Drivers
    from    to    drivers  helped  harmed  with signs  no signs  hindsight  worst harm
    Market  Quay        4       0       0       6m40s     6m40s      6m40s           -
    all     -           4       0       0       6m40s     6m40s      6m40s           -

    Trips
    from    to    leaves    with signs  no signs  hindsight  route
    Market  Quay  08:03:00       2m20s     2m20s      2m20s  [Lock 1m20s] Quay
    Market  Quay  08:06:00          1m        1m         1m  [Lock] Quay
    Market  Quay  08:09:00          1m        1m         1m  [Lock] Quay
    Market  Quay  08:12:00       2m20s     2m20s      2m20s  [Lock 1m20s] Quay
    """
  expect_report(barge + lines, "{no_faults} --trips", report)
}

test "a bad shortening, or a change after the shortened end, is refused by line" with scenarios {
  with_tool(() => {
    expect run_command("-", input: barge + "08:05 shorten Lock barge 08:20")
      == refusal("line 8: a shortened opening has to end earlier than it did")
    expect run_command("-", input: barge + "08:05 shorten Lock barge 08:04:59")
      == refusal("line 8: an opening can't be shortened to a time that has passed")
    expect run_command("-", input: barge + "07:45 shorten Lock barge 08:00")
      == refusal("line 8: an opening has to end after it starts")
    too_late = "08:05 shorten Lock barge 08:08\n08:08:01 cancel Lock barge"
    expect run_command("-", input: barge + too_late) == refusal("line 9: that opening is over")
  })
}

const side_street = """
  bridge Lock Near Quay 10s 10s
  road Near Side 30s
  road Side Quay 2m
  destination Quay
  sign Near

  """

test "a neighbor's old table puts no wait on a route that has no bridge" with scenarios {
  lines = """
    07:00 announce Lock tug 08:20 08:30
    07:55 announce Lock barge 08:00 08:25
    outage Side 07:50 08:30
    """
  report = """
    Announcements
    time      bridge  news                             settled after
    07:00:00  Lock    tug from 08:20:00 to 08:30:00    12s
    07:55:00  Lock    barge from 08:00:00 to 08:25:00  35m8s

    Sign at Near, for Quay
    from      to        advice  trip             route        with full knowledge
    07:55:00  07:59:49  clear   takes 20s        [Lock] Quay  same
    07:59:50  08:27:39  detour  takes 2m30s      Side Quay    same
    08:27:40  08:29:49  wait    arrive 08:30:10  [Lock] Quay  same
    08:29:50  08:34:59  clear   takes 20s        [Lock] Quay  same

    Totals
    readings                    news settled  news spreading  worst error
    best route, exact time               292           2,108            -
    best route, time too early             0               0            -
    best route, time too late              0               0            -
    as fast, but more driving              0               0            -
    slower route                           0               0            -
    missed a route                         0               0            -
    Messages: 452 sent, 19 duplicated, 437 lost
    """
  expect_report(side_street + lines, "--from 07:55 --until 08:35", report)
}

test "a canceled opening puts no wait on a route that has no bridge" with scenarios {
  lines = """
    07:00 announce Lock tug 08:20 08:30
    07:52 cancel Lock tug
    07:55 announce Lock barge 08:00 08:25
    outage Side 07:50 08:30
    """
  report = """
    Announcements
    time      bridge  news                             settled after
    07:00:00  Lock    tug from 08:20:00 to 08:30:00    5s
    07:52:00  Lock    tug canceled                     38m3s
    07:55:00  Lock    barge from 08:00:00 to 08:25:00  35m3s

    Sign at Near, for Quay
    from      to        advice  trip             route        with full knowledge
    07:55:00  07:59:49  clear   takes 20s        [Lock] Quay  same
    07:59:50  08:22:39  detour  takes 2m30s      Side Quay    same
    08:22:40  08:24:49  wait    arrive 08:25:10  [Lock] Quay  same
    08:24:50  08:34:59  clear   takes 20s        [Lock] Quay  same

    Totals
    readings                    news settled  news spreading  worst error
    best route, exact time               297           2,103            -
    best route, time too early             0               0            -
    best route, time too late              0               0            -
    as fast, but more driving              0               0            -
    slower route                           0               0            -
    missed a route                         0               0            -
    Messages: 486 sent, 0 duplicated, 456 lost
    """
  expect_report(side_street + lines, "{no_faults} --from 07:55 --until 08:35", report)
}

test "signs and drivers go by land while that's quicker, and wait on a tie" with scenarios {
  lines = """
    07:55 announce Lock barge 08:00 08:25
    outage Side 07:50 08:30
    drivers Near Quay 08:22:38 08:22:41 1s
    """
  report = """
    Announcements
    time      bridge  news                             settled after
    07:55:00  Lock    barge from 08:00:00 to 08:25:00  35m3s

    Sign at Near, for Quay
    from      to        advice  trip             route        with full knowledge
    07:55:00  07:59:49  clear   takes 20s        [Lock] Quay  same
    07:59:50  08:22:39  detour  takes 2m30s      Side Quay    same
    08:22:40  08:24:49  wait    arrive 08:25:10  [Lock] Quay  same
    08:24:50  08:34:59  clear   takes 20s        [Lock] Quay  same

    Totals
    readings                    news settled  news spreading  worst error
    best route, exact time               297           2,103            -
    best route, time too early             0               0            -
    best route, time too late              0               0            -
    as fast, but more driving              0               0            -
    slower route                           0               0            -
    missed a route                         0               0            -
    Messages: 428 sent, 0 duplicated, 420 lost

    Drivers
    from  to    drivers  helped  harmed  with signs  no signs  hindsight  worst harm
    Near  Quay        4       2       0       9m59s     10m2s      9m59s           -
    all   -           4       2       0       9m59s     10m2s      9m59s           -

    Trips
    from  to    leaves    with signs  no signs  hindsight  route
    Near  Quay  08:22:38       2m30s     2m32s      2m30s  Side Quay
    Near  Quay  08:22:39       2m30s     2m31s      2m30s  Side Quay
    Near  Quay  08:22:40       2m30s     2m30s      2m30s  [Lock 2m10s] Quay
    Near  Quay  08:22:41       2m29s     2m29s      2m29s  [Lock 2m9s] Quay
    """
  expect_report(side_street + lines, "{no_faults} --from 07:55 --until 08:35 --trips", report)
}

test "of two land routes that tie, a sign takes the street that's first in the file"
    with scenarios {
  input = """
    bridge Lock Near Quay 10s 10s
    road Quay Near 1m oneway
    road Near Yard 1m
    road Near Side 30s
    road Side Quay 2m
    road Yard Quay 1m30s
    road Near Hill 3m
    road Hill Quay 1m
    destination Quay
    sign Near
    07:55 announce Lock barge 08:00 08:25
    outage Side 07:50 08:30
    outage Yard 07:50 08:30
    """
  report = """
    Announcements
    time      bridge  news                             settled after
    07:55:00  Lock    barge from 08:00:00 to 08:25:00  35m3s

    Sign at Near, for Quay
    from      to        advice  trip             route        with full knowledge
    07:55:00  07:59:49  clear   takes 20s        [Lock] Quay  same
    07:59:50  08:22:39  detour  takes 2m30s      Yard Quay    same
    08:22:40  08:24:49  wait    arrive 08:25:10  [Lock] Quay  same
    08:24:50  08:34:59  clear   takes 20s        [Lock] Quay  same

    Totals
    readings                    news settled  news spreading  worst error
    best route, exact time               297           2,103            -
    best route, time too early             0               0            -
    best route, time too late              0               0            -
    as fast, but more driving              0               0            -
    slower route                           0               0            -
    missed a route                         0               0            -
    Messages: 852 sent, 0 duplicated, 840 lost
    """
  expect_report(input, "{no_faults} --from 07:55 --until 08:35", report)
}

test "a sign that hasn't heard of an opening keeps to its bridge" with scenarios {
  lines = """
    sign Side
    07:55 announce Lock barge 08:00 08:25
    outage Side 07:50 08:30
    """
  report = """
    Announcements
    time      bridge  news                             settled after
    07:55:00  Lock    barge from 08:00:00 to 08:25:00  35m3s

    Sign at Near, for Quay
    from      to        advice  trip             route        with full knowledge
    07:55:00  07:59:49  clear   takes 20s        [Lock] Quay  same
    07:59:50  08:22:39  detour  takes 2m30s      Side Quay    same
    08:22:40  08:24:49  wait    arrive 08:25:10  [Lock] Quay  same
    08:24:50  08:34:59  clear   takes 20s        [Lock] Quay  same

    Sign at Side, for Quay
    from      to        advice  trip       route             with full knowledge
    07:55:00  07:59:19  clear   takes 50s  Near [Lock] Quay  same
    07:59:20  08:23:09  clear   takes 50s  Near [Lock] Quay  up to 23m50s faster by Quay
    08:23:10  08:24:19  clear   takes 50s  Near [Lock] Quay  same route, but arrives up to 1m10s later
    08:24:20  08:34:59  clear   takes 50s  Near [Lock] Quay  same

    Totals
    readings                    news settled  news spreading  worst error
    best route, exact time               594           2,706            -
    best route, time too early             0              70        1m10s
    best route, time too late              0               0            -
    as fast, but more driving              0               0            -
    slower route                           0           1,430       23m50s
    missed a route                         0               0            -
    Messages: 428 sent, 0 duplicated, 420 lost
    """
  expect_report(side_street + lines, "{no_faults} --from 07:55 --until 08:35", report)
}

test "a sign can still miss a way around that has a bridge of its own" with scenarios {
  input = """
    bridge Lock Near Quay 10s 10s
    road Near Side 30s
    bridge Swing Side Quay 1m 1m
    destination Quay
    sign Near
    07:55 announce Lock barge 08:00 08:25
    outage Side 07:50 08:30
    """
  report = """
    Announcements
    time      bridge  news                             settled after
    07:55:00  Lock    barge from 08:00:00 to 08:25:00  35m3s

    Sign at Near, for Quay
    from      to        advice  trip             route        with full knowledge
    07:55:00  07:59:49  clear   takes 20s        [Lock] Quay  same
    07:59:50  08:22:39  wait    arrive 08:25:10  [Lock] Quay  up to 22m50s faster by Side [Swing] Quay
    08:22:40  08:24:49  wait    arrive 08:25:10  [Lock] Quay  same
    08:24:50  08:34:59  clear   takes 20s        [Lock] Quay  same

    Totals
    readings                    news settled  news spreading  worst error
    best route, exact time               297             733            -
    best route, time too early             0               0            -
    best route, time too late              0               0            -
    as fast, but more driving              0               0            -
    slower route                           0           1,370       22m50s
    missed a route                         0               0            -
    Messages: 428 sent, 0 duplicated, 420 lost
    """
  expect_report(input, "{no_faults} --from 07:55 --until 08:35", report)
}

test "outages that overlap and touch keep a sign cut off until the last has ended" with scenarios {
  lines = """
    07:55 announce Lock barge 08:00 08:25
    outage Near 08:04 08:06
    outage Near 07:50 08:03
    outage Near 07:56 07:57
    outage Near 08:02 08:04
    outage Lock 08:06 08:07
    """
  report = """
    Announcements
    time      bridge  news                             settled after
    07:55:00  Lock    barge from 08:00:00 to 08:25:00  12m11s

    Sign at Near, for Quay
    from      to        advice  trip             route        with full knowledge
    07:55:00  07:59:49  clear   takes 20s        [Lock] Quay  same
    07:59:50  08:07:00  clear   takes 20s        [Lock] Quay  up to 22m50s faster by Side Quay
    08:07:01  08:22:39  detour  takes 2m30s      Side Quay    same
    08:22:40  08:24:49  wait    arrive 08:25:10  [Lock] Quay  same
    08:24:50  08:34:59  clear   takes 20s        [Lock] Quay  same

    Totals
    readings                    news settled  news spreading  worst error
    best route, exact time             1,669             300            -
    best route, time too early             0               0            -
    best route, time too late              0               0            -
    as fast, but more driving              0               0            -
    slower route                           0             431       22m50s
    missed a route                         0               0            -
    Messages: 161 sent, 6 duplicated, 147 lost
    """
  expect_report(side_street + lines, "--from 07:55 --until 08:35", report)
}

test "openings can be announced hours ahead and in any order" with scenarios {
  input = """
    road Home Near 1m
    bridge Lock Near Quay 10s 10s
    road Near Side 30s
    road Side Quay 2m
    destination Quay
    sign Home
    01:00 announce Lock late 20:00 20:05
    01:10 announce Lock early 08:00 08:05
    01:20 announce Lock noon 12:00 12:05
    02:00 cancel Lock noon
    09:00 shorten Lock late 20:02
    """
  report = """
    Announcements
    time      bridge  news                             settled after
    01:00:00  Lock    late from 20:00:00 to 20:05:00   17s
    01:10:00  Lock    early from 08:00:00 to 08:05:00  17s
    01:20:00  Lock    noon from 12:00:00 to 12:05:00   29s
    02:00:00  Lock    noon canceled                    13s
    09:00:00  Lock    late shortened to 20:02:00       9s

    Sign at Home, for Quay
    from      to        advice  trip             route             with full knowledge
    00:00:00  07:58:49  clear   takes 1m20s      Near [Lock] Quay  same
    07:58:50  08:01:39  detour  takes 3m30s      Near Side Quay    same
    08:01:40  08:03:49  wait    arrive 08:05:10  Near [Lock] Quay  same
    08:03:50  19:58:49  clear   takes 1m20s      Near [Lock] Quay  same
    19:58:50  20:00:49  wait    arrive 20:02:10  Near [Lock] Quay  same
    20:00:50  23:59:59  clear   takes 1m20s      Near [Lock] Quay  same

    Totals
    readings                    news settled  news spreading  worst error
    best route, exact time            86,315              85            -
    best route, time too early             0               0            -
    best route, time too late              0               0            -
    as fast, but more driving              0               0            -
    slower route                           0               0            -
    missed a route                         0               0            -
    Messages: 125 sent, 8 duplicated, 12 lost
    """
  expect_report(input, "", report)
}

test "a later sign can turn a driver back, even before its neighbor has heard the news"
    with scenarios {
  report = """
    Announcements
    time      bridge  news                           settled after
    08:00:30  Lock    tug from 08:01:00 to 08:21:00  5s

    Sign at Home, for Quay
    from      to        advice  trip             route               with full knowledge
    00:00:00  08:00:29  clear   takes 2m         Market [Lock] Quay  same
    08:00:30  08:00:31  clear   takes 2m         Market [Lock] Quay  up to 15m50s faster by Quay
    08:00:32  08:16:19  detour  takes 5m         Quay                same
    08:16:20  08:19:19  wait    arrive 08:21:20  Market [Lock] Quay  same
    08:19:20  23:59:59  clear   takes 2m         Market [Lock] Quay  same

    Sign at Market, for Quay
    from      to        advice  trip             route        with full knowledge
    00:00:00  08:00:29  clear   takes 1m         [Lock] Quay  same
    08:00:30  08:00:30  clear   takes 1m         [Lock] Quay  up to 14m50s faster by Home Quay
    08:00:31  08:15:19  detour  takes 6m         Home Quay    same
    08:15:20  08:20:19  wait    arrive 08:21:20  [Lock] Quay  same
    08:20:20  23:59:59  clear   takes 1m         [Lock] Quay  same

    Totals
    readings                    news settled  news spreading  worst error
    best route, exact time           172,790               7            -
    best route, time too early             0               0            -
    best route, time too late              0               0            -
    as fast, but more driving              0               0            -
    slower route                           0               3       15m50s
    missed a route                         0               0            -
    Messages: 16 sent, 0 duplicated, 0 lost
    """
  sections = """
    Drivers
    from  to    drivers  helped  harmed  with signs  no signs  hindsight  worst harm
    Home  Quay        2       2       0         12m    41m40s        10m           -
    all   -           2       2       0         12m    41m40s        10m           -

    Trips
    from  to    leaves    with signs  no signs  hindsight  route
    Home  Quay  08:00:00          7m    21m20s         5m  Market Home Quay
    Home  Quay  08:01:00          5m    20m20s         5m  Quay
    """
  expect_report(sudden_tug, "{no_faults} --trips", report)
  expect_drivers_add(sudden_tug + "drivers Home Quay 08:00 08:01 1m", "--trips", sections)
}

// The report's sections on drivers and their trips.
import server/scenarios { run_command }
import /src/main { expect_report, lock, no_faults, with_tool }
import ./cities { mill_town, sudden_tug }

// With no faults, the report is the one that the day has with no drivers, and then `sections`.
fn expect_drivers_add(input: Str, options: Str, sections: Str) {
  no_drivers = input.lines().filter(line => not line.starts_with("drivers")).join("\n")
  var rest = ""
  with_tool(() => {
    rest = run_command("- {no_faults} {options}", input: no_drivers).stdout
  })

  expect_report(input, "{no_faults} {options}", "{rest}\n{sections}")
}

test "a driver takes the route that a sign shows in the second that they pass it" with scenarios {
  lines = """
    07:30 announce Lock barge 08:00 08:12
    drivers Home Quay 07:57:19 07:57:20 1s
    drivers Market Quay 08:06:20 08:12 2m30s
    """
  sections = """
    Drivers
    from    to    drivers  helped  harmed  with signs  no signs  hindsight  worst harm
    Home    Quay        2       1       0         11m       18m        11m           -
    Market  Quay        3       0       0      10m30s    10m30s     10m30s           -
    all     -           5       1       0      21m30s    28m30s     21m30s           -

    Trips
    from    to    leaves    with signs  no signs  hindsight  route
    Home    Quay  07:57:19          3m        3m         3m  Market [Lock] Quay
    Home    Quay  07:57:20          8m       15m         8m  Market Mill Quay
    Market  Quay  08:06:20          6m        6m         6m  [Lock 5m] Quay
    Market  Quay  08:08:50       3m30s     3m30s      3m30s  [Lock 2m30s] Quay
    Market  Quay  08:11:20          1m        1m         1m  [Lock] Quay
    """
  expect_drivers_add(mill_town + lines, "--trips", sections)
}

test "a driver keeps to a route where there's no sign" with scenarios {
  lines = """
    sign Home
    drivers Home Quay 08:00:31 08:00:32 1s
    """
  sections = """
    Drivers
    from  to    drivers  helped  harmed  with signs  no signs  hindsight  worst harm
    Home  Quay        2       1       0      25m49s    41m37s        10m           -
    all   -           2       1       0      25m49s    41m37s        10m           -

    Trips
    from  to    leaves    with signs  no signs  hindsight  route
    Home  Quay  08:00:31      20m49s    20m49s         5m  Market [Lock 18m49s] Quay
    Home  Quay  08:00:32          5m    20m48s         5m  Quay
    """
  expect_drivers_add(sudden_tug + lines, "--trips", sections)
}

test "a later sign can turn a driver back, even before its neighbor has heard the news"
    with scenarios {
  report = """
    Announcements
    time      bridge  news                           settled after
    08:00:30  Lock    tug from 08:01:00 to 08:21:00  5s

    Sign at Home, for Quay
    from      to        advice  trip             route               with full knowledge
    00:00:00  08:00:29  clear   takes 2m         Market [Lock] Quay  same
    08:00:30  08:00:31  clear   takes 2m         Market [Lock] Quay  up to 15m50s faster by Quay
    08:00:32  08:16:19  detour  takes 5m         Quay                same
    08:16:20  08:19:19  wait    arrive 08:21:20  Market [Lock] Quay  same
    08:19:20  23:59:59  clear   takes 2m         Market [Lock] Quay  same

    Sign at Market, for Quay
    from      to        advice  trip             route        with full knowledge
    00:00:00  08:00:29  clear   takes 1m         [Lock] Quay  same
    08:00:30  08:00:30  clear   takes 1m         [Lock] Quay  up to 14m50s faster by Home Quay
    08:00:31  08:15:19  detour  takes 6m         Home Quay    same
    08:15:20  08:20:19  wait    arrive 08:21:20  [Lock] Quay  same
    08:20:20  23:59:59  clear   takes 1m         [Lock] Quay  same

    Totals
    readings                    news settled  news spreading  worst error
    best route, exact time           172,790               7            -
    best route, time too early             0               0            -
    best route, time too late              0               0            -
    as fast, but more driving              0               0            -
    slower route                           0               3       15m50s
    missed a route                         0               0            -
    Messages: 16 sent, 0 duplicated, 0 lost
    """
  sections = """
    Drivers
    from  to    drivers  helped  harmed  with signs  no signs  hindsight  worst harm
    Home  Quay        2       2       0         12m    41m40s        10m           -
    all   -           2       2       0         12m    41m40s        10m           -

    Trips
    from  to    leaves    with signs  no signs  hindsight  route
    Home  Quay  08:00:00          7m    21m20s         5m  Market Home Quay
    Home  Quay  08:01:00          5m    20m20s         5m  Quay
    """
  expect_report(sudden_tug, "{no_faults} --trips", report)
  expect_drivers_add(sudden_tug + "drivers Home Quay 08:00 08:01 1m", "--trips", sections)
}

test "a last-second extension holds a driver, and a cancellation frees them" with scenarios {
  lines = """
    07:30 announce Lock barge 08:00 08:04
    08:04 extend Lock barge 08:20
    08:07 cancel Lock barge
    drivers Market Quay 08:01 08:05 2m
    """
  sections = """
    Drivers
    from    to    drivers  helped  harmed  with signs  no signs  hindsight  worst harm
    Market  Quay        3       0       1      16m40s       13m     12m40s       3m40s
    all     -           3       0       1      16m40s       13m     12m40s       3m40s

    Trips
    from    to    leaves    with signs  no signs  hindsight  route
    Market  Quay  08:01:00       6m20s     6m20s         6m  [Lock 5m20s] Quay
    Market  Quay  08:03:00       4m20s     4m20s      4m20s  [Lock 3m20s] Quay
    Market  Quay  08:05:00          6m     2m20s      2m20s  Mill Quay
    """
  expect_drivers_add(mill_town + lines, "--trips", sections)
}

test "a sign that's cut off helps only those who pass once it has heard" with scenarios {
  lines = """
    outage Market 07:00 08:05
    07:30 announce Lock barge 08:00 08:12
    drivers Market Quay 07:30 08:29:59 1s
    """
  sections = """
    Drivers
    from    to    drivers  helped  harmed  with signs  no signs   hindsight  worst harm
    Market  Quay    3,600      79       0  131h13m20s    132h6m  107h32m30s           -
    all     -       3,600      79       0  131h13m20s    132h6m  107h32m30s           -
    """
  expect_drivers_add(mill_town + lines, "", sections)
}

// Each junction is cut off once it has heard from its own bridge, so it sends drivers to the other.
test "a driver whom two signs send back and forth arrives once they're dark" with scenarios {
  input = """
    road Market Mill 1m
    bridge Lock Market Quay 10s 10s
    bridge Swing Mill Quay 10s 10s
    destination Quay
    00:00:10 announce Lock barge 00:01 00:20
    00:00:10 announce Swing yacht 00:01 00:30
    outage Market 00:00:12 01:00
    outage Mill 00:00:12 01:00
    drivers Market Quay 00:01 00:02 1m
    """
  sections = """
    Drivers
    from    to    drivers  helped  harmed  with signs  no signs  hindsight  worst harm
    Market  Quay        2       0       1      47m20s    37m20s     37m20s         10m
    all     -           2       0       1      47m20s    37m20s     37m20s         10m

    Trips
    from    to    leaves    with signs  no signs  hindsight  route
    Market  Quay  00:01:00      29m10s    19m10s     19m10s  Mill Market Mill [Swing 25m50s] Quay
    Market  Quay  00:02:00      18m10s    18m10s     18m10s  Mill Market [Lock 15m50s] Quay
    """
  expect_drivers_add(input, "--until 00:04 --trips", sections)
}

test "after --until the signs are dark, and the bridges carry on" with scenarios {
  lines = """
    07:30 announce Lock barge 08:02 08:20
    08:15 extend Lock barge 08:25
    drivers Home Quay 07:58 08:10 1m
    drivers Mill Quay 09:00 09:00 1s
    """
  sections = """
    Drivers
    from  to    drivers  helped  harmed  with signs  no signs  hindsight  worst harm
    Home  Quay        4       2       0     1h1m40s  1h35m20s        32m           -
    Mill  Quay        0       0       0          0s        0s         0s           -
    all   -           4       2       0     1h1m40s  1h35m20s        32m           -

    Trips
    from  to    leaves    with signs  no signs  hindsight  route
    Home  Quay  08:00:00          8m    25m20s         8m  Market Mill Quay
    Home  Quay  08:01:00          8m    24m20s         8m  Market Mill Quay
    Home  Quay  08:02:00      23m20s    23m20s         8m  Market [Lock 20m20s] Quay
    Home  Quay  08:03:00      22m20s    22m20s         8m  Market [Lock 19m20s] Quay
    """
  expect_drivers_add(mill_town + lines, "--from 08:00 --until 08:04 --every 10m --trips", sections)
}

test "if nobody takes part, the trips have just their headings" with scenarios {
  sections = """
    Drivers
    from    to    drivers  helped  harmed  with signs  no signs  hindsight  worst harm
    Market  Quay        0       0       0          0s        0s         0s           -
    all     -           0       0       0          0s        0s         0s           -

    Trips
    from  to  leaves  with signs  no signs  hindsight  route
    """
  expect_drivers_add(
    "{lock}\ndrivers Market Quay 00:10 00:20 1s",
    "--until 00:10 --trips",
    sections,
  )
}

test "with no drivers line, --trips adds nothing" with scenarios {
  with_tool(() => {
    expect run_command("lock --until 00:10 --trips") == run_command("lock --until 00:10")
  })
}

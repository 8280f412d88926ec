import ./network { Faults }
import ./scenario { parse }
import ./survey { Window, run }

fn report_on(text: Str, loss: Int) -> Text {
  require 0 <= loss <= 100

  scenario = parse(text)
  faults = Faults { loss, duplicates: 0, max_delay: 1, seed: 1 }
  format_report(scenario, run(scenario, faults, Window { start: 0, end: 600, step: 1 }))
}

const lock = """
  bridge Lock Market Quay 20s 40s
  road Market Park 1m
  road Park Quay 2m
  destination Quay
  sign Market
  00:00:10 announce Lock barge 00:02 00:07
  00:05:00 extend Lock barge 00:07:30
  00:07:00 cancel Lock barge
  """

test "a report has the news, each sign's day and the totals" {
  expect report_on(lock, 0) == """
    Announcements
    time      bridge  news                             settled after
    00:00:10  Lock    barge from 00:02:00 to 00:07:00  5s
    00:05:00  Lock    barge extended to 00:07:30       5s
    00:07:00  Lock    barge canceled                   3s

    Sign at Market, for Quay
    from      to        advice  trip             route        with full knowledge
    00:00:00  00:01:39  clear   takes 1m         [Lock] Quay  same
    00:01:40  00:04:39  detour  takes 3m         Park Quay    same
    00:04:40  00:04:59  wait    arrive 00:07:40  [Lock] Quay  same
    00:05:00  00:05:00  wait    arrive 00:07:40  [Lock] Quay  up to 10s faster by Park Quay
    00:05:01  00:05:09  detour  takes 3m         Park Quay    same
    00:05:10  00:06:59  wait    arrive 00:08:10  [Lock] Quay  same
    00:07:00  00:07:00  wait    arrive 00:08:10  [Lock] Quay  same route, but arrives up to 10s sooner
    00:07:01  00:09:59  clear   takes 1m         [Lock] Quay  same

    Totals
    readings                    news settled  news spreading  worst error
    best route, exact time               587              11            -
    best route, time too early             0               0            -
    best route, time too late              0               1          10s
    as fast, but more driving              0               0            -
    slower route                           0               1          10s
    missed a route                         0               0            -
    Messages: 40 sent, 0 duplicated, 0 lost

    """
}

test "with a dead network, the report says what each driver lost" {
  report = report_on(lock, 100)
  expect report.contains("barge canceled                   not by the end\n")
  expect report.contains(
    "00:01:40  00:04:39  clear   takes 1m  [Lock] Quay  up to 3m faster by Park Quay\n"
  )
  expect report.contains("[Lock] Quay  same route, but arrives up to 2m later\n")
}

test "a sign says so if its destination can't be reached" {
  expect report_on("road A B 1m oneway\ndestination A", 0)
    .contains("00:00:00  00:09:59  no route  -     -      same\n")
}

test "news that comes after the run has ended isn't listed as unsettled" {
  expect report_on(lock + "\n00:10 announce Lock tug 00:20 00:30", 0) == report_on(lock, 0)
}

// Market never hears that the yacht is canceled, and sends drivers around it to wait for the barge.
test "a detour that gains nothing isn't called the same as waiting" {
  day = """
    bridge Swing Market Mill 10s 10s
    road Market Mill 1m
    bridge Lock Mill Quay 10s 10s
    destination Quay
    sign Market
    outage Swing 00:00:50 00:10
    00:00:10 announce Swing yacht 00:02 00:07
    00:00:10 announce Lock barge 00:02 00:07
    00:01:00 cancel Swing yacht
    """
  expect report_on(day, 0).contains(
    "00:01:50  00:05:49  detour  arrive 00:07:10  Mill [Lock] Quay          "
      + "as fast with up to 40s less driving by [Swing] Mill [Lock] Quay\n"
  )
}

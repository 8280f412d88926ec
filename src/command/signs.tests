// Whole reports of what the signs say through a day, with news that comes early, late or never.
import server/scenarios
import /src/main { expect_report, no_faults }
import ./cities { one_bridge, side_street }

test "openings can be announced hours ahead and in any order" with scenarios {
  input = """
    road Home Near 1m
    bridge Lock Near Quay 10s 10s
    road Near Side 30s
    road Side Quay 2m
    destination Quay
    sign Home
    01:00 announce Lock late 20:00 20:05
    01:10 announce Lock early 08:00 08:05
    01:20 announce Lock noon 12:00 12:05
    02:00 cancel Lock noon
    09:00 shorten Lock late 20:02
    """
  report = """
    Announcements
    time      bridge  news                             settled after
    01:00:00  Lock    late from 20:00:00 to 20:05:00   17s
    01:10:00  Lock    early from 08:00:00 to 08:05:00  17s
    01:20:00  Lock    noon from 12:00:00 to 12:05:00   29s
    02:00:00  Lock    noon canceled                    13s
    09:00:00  Lock    late shortened to 20:02:00       9s

    Sign at Home, for Quay
    from      to        advice  trip             route             with full knowledge
    00:00:00  07:58:49  clear   takes 1m20s      Near [Lock] Quay  same
    07:58:50  08:01:39  detour  takes 3m30s      Near Side Quay    same
    08:01:40  08:03:49  wait    arrive 08:05:10  Near [Lock] Quay  same
    08:03:50  19:58:49  clear   takes 1m20s      Near [Lock] Quay  same
    19:58:50  20:00:49  wait    arrive 20:02:10  Near [Lock] Quay  same
    20:00:50  23:59:59  clear   takes 1m20s      Near [Lock] Quay  same

    Totals
    readings                    news settled  news spreading  worst error
    best route, exact time            86,315              85            -
    best route, time too early             0               0            -
    best route, time too late              0               0            -
    as fast, but more driving              0               0            -
    slower route                           0               0            -
    missed a route                         0               0            -
    Messages: 125 sent, 8 duplicated, 12 lost
    """
  expect_report(input, "", report)
}

test "outages that overlap and touch keep a sign cut off until the last has ended" with scenarios {
  lines = """
    07:55 announce Lock barge 08:00 08:25
    outage Near 08:04 08:06
    outage Near 07:50 08:03
    outage Near 07:56 07:57
    outage Near 08:02 08:04
    outage Lock 08:06 08:07
    """
  report = """
    Announcements
    time      bridge  news                             settled after
    07:55:00  Lock    barge from 08:00:00 to 08:25:00  12m11s

    Sign at Near, for Quay
    from      to        advice  trip             route        with full knowledge
    07:55:00  07:59:49  clear   takes 20s        [Lock] Quay  same
    07:59:50  08:07:00  clear   takes 20s        [Lock] Quay  up to 22m50s faster by Side Quay
    08:07:01  08:22:39  detour  takes 2m30s      Side Quay    same
    08:22:40  08:24:49  wait    arrive 08:25:10  [Lock] Quay  same
    08:24:50  08:34:59  clear   takes 20s        [Lock] Quay  same

    Totals
    readings                    news settled  news spreading  worst error
    best route, exact time             1,669             300            -
    best route, time too early             0               0            -
    best route, time too late              0               0            -
    as fast, but more driving              0               0            -
    slower route                           0             431       22m50s
    missed a route                         0               0            -
    Messages: 161 sent, 6 duplicated, 147 lost
    """
  expect_report(side_street + lines, "--from 07:55 --until 08:35", report)
}

test "a detour can have a wait of its own" with scenarios {
  input = """
    bridge Lock Market Quay 40s 20s
    road Market Mill 1m
    bridge Swing Mill Quay 30s 30s
    destination Quay
    sign Market
    07:00 announce Lock regatta 08:00 08:30
    07:10 announce Swing regatta 08:05 08:15
    """
  report = """
    Announcements
    time      bridge  news                               settled after
    07:00:00  Lock    regatta from 08:00:00 to 08:30:00  3s
    07:10:00  Swing   regatta from 08:05:00 to 08:15:00  4s

    Sign at Market, for Quay
    from      to        advice  trip             route              with full knowledge
    07:55:00  07:59:19  clear   takes 1m         [Lock] Quay        same
    07:59:20  08:03:29  detour  takes 2m         Mill [Swing] Quay  same
    08:03:30  08:13:29  detour  arrive 08:15:30  Mill [Swing] Quay  same
    08:13:30  08:28:19  detour  takes 2m         Mill [Swing] Quay  same
    08:28:20  08:29:19  wait    arrive 08:30:20  [Lock] Quay        same
    08:29:20  08:34:59  clear   takes 1m         [Lock] Quay        same

    Totals
    readings                    news settled  news spreading  worst error
    best route, exact time             2,400               0            -
    best route, time too early             0               0            -
    best route, time too late              0               0            -
    as fast, but more driving              0               0            -
    slower route                           0               0            -
    missed a route                         0               0            -
    Messages: 20 sent, 0 duplicated, 0 lost
    """
  expect_report(input, "{no_faults} --from 07:55 --until 08:35", report)
}

test "another route that is just as short is clear, and no detour" with scenarios {
  input = """
    bridge Lock Market Quay 40s 20s
    road Market Mill 30s
    road Mill Quay 30s
    destination Quay
    sign Market
    07:00 announce Lock barge 08:00 08:10
    """
  report = """
    Announcements
    time      bridge  news                             settled after
    07:00:00  Lock    barge from 08:00:00 to 08:10:00  3s

    Sign at Market, for Quay
    from      to        advice  trip      route        with full knowledge
    07:55:00  07:59:19  clear   takes 1m  [Lock] Quay  same
    07:59:20  08:09:19  clear   takes 1m  Mill Quay    same
    08:09:20  08:14:59  clear   takes 1m  [Lock] Quay  same

    Totals
    readings                    news settled  news spreading  worst error
    best route, exact time             1,200               0            -
    best route, time too early             0               0            -
    best route, time too late              0               0            -
    as fast, but more driving              0               0            -
    slower route                           0               0            -
    missed a route                         0               0            -
    Messages: 8 sent, 0 duplicated, 0 lost
    """
  expect_report(input, "{no_faults} --from 07:55 --until 08:15", report)
}

test "a day can run past midnight, and news after --until is left out" with scenarios {
  lines = """
    23:00 announce Lock barge 23:55 24:10
    24:30 announce Lock tug 24:40 24:50
    """
  report = """
    Announcements
    time      bridge  news                             settled after
    23:00:00  Lock    barge from 23:55:00 to 24:10:00  3s

    Sign at Market, for Quay
    from      to        advice  trip             route        with full knowledge
    23:50:00  23:54:00  clear   takes 1m         [Lock] Quay  same
    23:55:00  24:07:00  detour  takes 3m         Quay         same
    24:08:00  24:09:00  wait    arrive 24:10:20  [Lock] Quay  same
    24:10:00  24:19:00  clear   takes 1m         [Lock] Quay  same

    Totals
    readings                    news settled  news spreading  worst error
    best route, exact time                30               0            -
    best route, time too early             0               0            -
    best route, time too late              0               0            -
    as fast, but more driving              0               0            -
    slower route                           0               0            -
    missed a route                         0               0            -
    Messages: 6 sent, 0 duplicated, 0 lost
    """
  expect_report(one_bridge + lines, "{no_faults} --from 23:50 --until 24:20 --every 1m", report)
}

test "if every message is lost, the signs never hear of an opening" with scenarios {
  lines = """
    07:59 announce Lock barge 08:00 08:05
    """
  report = """
    Announcements
    time      bridge  news                             settled after
    07:59:00  Lock    barge from 08:00:00 to 08:05:00  not by the end

    Sign at Market, for Quay
    from      to        advice  trip      route        with full knowledge
    07:58:00  07:59:19  clear   takes 1m  [Lock] Quay  same
    07:59:20  08:02:19  clear   takes 1m  [Lock] Quay  up to 3m faster by Quay
    08:02:20  08:04:19  clear   takes 1m  [Lock] Quay  same route, but arrives up to 2m later
    08:04:20  08:07:59  clear   takes 1m  [Lock] Quay  same

    Totals
    readings                    news settled  news spreading  worst error
    best route, exact time                60             240            -
    best route, time too early             0             120           2m
    best route, time too late              0               0            -
    as fast, but more driving              0               0            -
    slower route                           0             180           3m
    missed a route                         0               0            -
    Messages: 216 sent, 0 duplicated, 216 lost
    """
  expect_report(one_bridge + lines, "--loss 100 --duplicates 0 --from 07:58 --until 08:08", report)
}

test "if a cancellation is cut off, a sign can give a detour that gains nothing" with scenarios {
  input = """
    bridge Swing Market Mill 10s 10s
    road Market Mill 1m
    bridge Lock Mill Quay 10s 10s
    destination Quay
    sign Market
    07:00 announce Swing yacht 08:00 08:10
    07:10 announce Lock barge 08:00 08:10
    outage Swing 07:20 09:00
    07:30 cancel Swing yacht
    """
  report = """
    Announcements
    time      bridge  news                             settled after
    07:00:00  Swing   yacht from 08:00:00 to 08:10:00  3s
    07:10:00  Lock    barge from 08:00:00 to 08:10:00  4s
    07:30:00  Swing   yacht canceled                   not by the end

    Sign at Market, for Quay
    from      to        advice  trip             route                     with full knowledge
    07:55:00  07:59:29  clear   takes 40s        [Swing] Mill [Lock] Quay  same
    07:59:30  07:59:49  wait    arrive 08:10:10  [Swing] Mill [Lock] Quay  same
    07:59:50  08:08:49  detour  arrive 08:10:10  Mill [Lock] Quay          as fast with up to 40s less driving by [Swing] Mill [Lock] Quay
    08:08:50  08:08:50  detour  takes 1m20s      Mill [Lock] Quay          as fast with up to 40s less driving by [Swing] Mill [Lock] Quay
    08:08:51  08:09:09  detour  takes 1m20s      Mill [Lock] Quay          up to 19s faster by [Swing] Mill [Lock] Quay
    08:09:10  08:09:49  wait    arrive 08:10:30  [Swing] Mill [Lock] Quay  same route, but arrives up to 20s sooner
    08:09:50  08:14:59  clear   takes 40s        [Swing] Mill [Lock] Quay  same

    Totals
    readings                    news settled  news spreading  worst error
    best route, exact time                 0             600            -
    best route, time too early             0               0            -
    best route, time too late              0              40          20s
    as fast, but more driving              0             541          40s
    slower route                           0              19          19s
    missed a route                         0               0            -
    Messages: 1,096 sent, 0 duplicated, 1,080 lost
    """
  expect_report(input, "{no_faults} --from 07:55 --until 08:15", report)
}

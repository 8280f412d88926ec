// Whole reports of what the signs say through a day, with news that comes early, late or never.
import server/scenarios
import /src/main { expect_report }
import ./cities { side_street }

test "openings can be announced hours ahead and in any order" with scenarios {
  input = """
    road Home Near 1m
    bridge Lock Near Quay 10s 10s
    road Near Side 30s
    road Side Quay 2m
    destination Quay
    sign Home
    01:00 announce Lock late 20:00 20:05
    01:10 announce Lock early 08:00 08:05
    01:20 announce Lock noon 12:00 12:05
    02:00 cancel Lock noon
    09:00 shorten Lock late 20:02
    """
  report = """
    Announcements
    time      bridge  news                             settled after
    01:00:00  Lock    late from 20:00:00 to 20:05:00   17s
    01:10:00  Lock    early from 08:00:00 to 08:05:00  17s
    01:20:00  Lock    noon from 12:00:00 to 12:05:00   29s
    02:00:00  Lock    noon canceled                    13s
    09:00:00  Lock    late shortened to 20:02:00       9s

    Sign at Home, for Quay
    from      to        advice  trip             route             with full knowledge
    00:00:00  07:58:49  clear   takes 1m20s      Near [Lock] Quay  same
    07:58:50  08:01:39  detour  takes 3m30s      Near Side Quay    same
    08:01:40  08:03:49  wait    arrive 08:05:10  Near [Lock] Quay  same
    08:03:50  19:58:49  clear   takes 1m20s      Near [Lock] Quay  same
    19:58:50  20:00:49  wait    arrive 20:02:10  Near [Lock] Quay  same
    20:00:50  23:59:59  clear   takes 1m20s      Near [Lock] Quay  same

    Totals
    readings                    news settled  news spreading  worst error
    best route, exact time            86,315              85            -
    best route, time too early             0               0            -
    best route, time too late              0               0            -
    as fast, but more driving              0               0            -
    slower route                           0               0            -
    missed a route                         0               0            -
    Messages: 125 sent, 8 duplicated, 12 lost
    """
  expect_report(input, "", report)
}

test "outages that overlap and touch keep a sign cut off until the last has ended" with scenarios {
  lines = """
    07:55 announce Lock barge 08:00 08:25
    outage Near 08:04 08:06
    outage Near 07:50 08:03
    outage Near 07:56 07:57
    outage Near 08:02 08:04
    outage Lock 08:06 08:07
    """
  report = """
    Announcements
    time      bridge  news                             settled after
    07:55:00  Lock    barge from 08:00:00 to 08:25:00  12m11s

    Sign at Near, for Quay
    from      to        advice  trip             route        with full knowledge
    07:55:00  07:59:49  clear   takes 20s        [Lock] Quay  same
    07:59:50  08:07:00  clear   takes 20s        [Lock] Quay  up to 22m50s faster by Side Quay
    08:07:01  08:22:39  detour  takes 2m30s      Side Quay    same
    08:22:40  08:24:49  wait    arrive 08:25:10  [Lock] Quay  same
    08:24:50  08:34:59  clear   takes 20s        [Lock] Quay  same

    Totals
    readings                    news settled  news spreading  worst error
    best route, exact time             1,669             300            -
    best route, time too early             0               0            -
    best route, time too late              0               0            -
    as fast, but more driving              0               0            -
    slower route                           0             431       22m50s
    missed a route                         0               0            -
    Messages: 161 sent, 6 duplicated, 147 lost
    """
  expect_report(side_street + lines, "--from 07:55 --until 08:35", report)
}

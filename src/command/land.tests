// Whole reports of days on which a link is down, so that a sign may need its route with no bridge.
import server/scenarios
import /src/main { expect_report, no_faults }
import ./cities { side_street }

test "a neighbor's old table puts no wait on a route that has no bridge" with scenarios {
  lines = """
    07:00 announce Lock tug 08:20 08:30
    07:55 announce Lock barge 08:00 08:25
    outage Side 07:50 08:30
    """
  report = """
    Announcements
    time      bridge  news                             settled after
    07:00:00  Lock    tug from 08:20:00 to 08:30:00    12s
    07:55:00  Lock    barge from 08:00:00 to 08:25:00  35m8s

    Sign at Near, for Quay
    from      to        advice  trip             route        with full knowledge
    07:55:00  07:59:49  clear   takes 20s        [Lock] Quay  same
    07:59:50  08:27:39  detour  takes 2m30s      Side Quay    same
    08:27:40  08:29:49  wait    arrive 08:30:10  [Lock] Quay  same
    08:29:50  08:34:59  clear   takes 20s        [Lock] Quay  same

    Totals
    readings                    news settled  news spreading  worst error
    best route, exact time               292           2,108            -
    best route, time too early             0               0            -
    best route, time too late              0               0            -
    as fast, but more driving              0               0            -
    slower route                           0               0            -
    missed a route                         0               0            -
    Messages: 452 sent, 19 duplicated, 437 lost
    """
  expect_report(side_street + lines, "--from 07:55 --until 08:35", report)
}

test "a canceled opening puts no wait on a route that has no bridge" with scenarios {
  lines = """
    07:00 announce Lock tug 08:20 08:30
    07:52 cancel Lock tug
    07:55 announce Lock barge 08:00 08:25
    outage Side 07:50 08:30
    """
  report = """
    Announcements
    time      bridge  news                             settled after
    07:00:00  Lock    tug from 08:20:00 to 08:30:00    5s
    07:52:00  Lock    tug canceled                     38m3s
    07:55:00  Lock    barge from 08:00:00 to 08:25:00  35m3s

    Sign at Near, for Quay
    from      to        advice  trip             route        with full knowledge
    07:55:00  07:59:49  clear   takes 20s        [Lock] Quay  same
    07:59:50  08:22:39  detour  takes 2m30s      Side Quay    same
    08:22:40  08:24:49  wait    arrive 08:25:10  [Lock] Quay  same
    08:24:50  08:34:59  clear   takes 20s        [Lock] Quay  same

    Totals
    readings                    news settled  news spreading  worst error
    best route, exact time               297           2,103            -
    best route, time too early             0               0            -
    best route, time too late              0               0            -
    as fast, but more driving              0               0            -
    slower route                           0               0            -
    missed a route                         0               0            -
    Messages: 486 sent, 0 duplicated, 456 lost
    """
  expect_report(side_street + lines, "{no_faults} --from 07:55 --until 08:35", report)
}

test "signs and drivers go by land while that's quicker, and wait on a tie" with scenarios {
  lines = """
    07:55 announce Lock barge 08:00 08:25
    outage Side 07:50 08:30
    drivers Near Quay 08:22:38 08:22:41 1s
    """
  report = """
    Announcements
    time      bridge  news                             settled after
    07:55:00  Lock    barge from 08:00:00 to 08:25:00  35m3s

    Sign at Near, for Quay
    from      to        advice  trip             route        with full knowledge
    07:55:00  07:59:49  clear   takes 20s        [Lock] Quay  same
    07:59:50  08:22:39  detour  takes 2m30s      Side Quay    same
    08:22:40  08:24:49  wait    arrive 08:25:10  [Lock] Quay  same
    08:24:50  08:34:59  clear   takes 20s        [Lock] Quay  same

    Totals
    readings                    news settled  news spreading  worst error
    best route, exact time               297           2,103            -
    best route, time too early             0               0            -
    best route, time too late              0               0            -
    as fast, but more driving              0               0            -
    slower route                           0               0            -
    missed a route                         0               0            -
    Messages: 428 sent, 0 duplicated, 420 lost

    Drivers
    from  to    drivers  helped  harmed  with signs  no signs  hindsight  worst harm
    Near  Quay        4       2       0       9m59s     10m2s      9m59s           -
    all   -           4       2       0       9m59s     10m2s      9m59s           -

    Trips
    from  to    leaves    with signs  no signs  hindsight  route
    Near  Quay  08:22:38       2m30s     2m32s      2m30s  Side Quay
    Near  Quay  08:22:39       2m30s     2m31s      2m30s  Side Quay
    Near  Quay  08:22:40       2m30s     2m30s      2m30s  [Lock 2m10s] Quay
    Near  Quay  08:22:41       2m29s     2m29s      2m29s  [Lock 2m9s] Quay
    """
  expect_report(side_street + lines, "{no_faults} --from 07:55 --until 08:35 --trips", report)
}

test "of two land routes that tie, a sign takes the street that's first in the file"
    with scenarios {
  input = """
    bridge Lock Near Quay 10s 10s
    road Quay Near 1m oneway
    road Near Yard 1m
    road Near Side 30s
    road Side Quay 2m
    road Yard Quay 1m30s
    road Near Hill 3m
    road Hill Quay 1m
    destination Quay
    sign Near
    07:55 announce Lock barge 08:00 08:25
    outage Side 07:50 08:30
    outage Yard 07:50 08:30
    """
  report = """
    Announcements
    time      bridge  news                             settled after
    07:55:00  Lock    barge from 08:00:00 to 08:25:00  35m3s

    Sign at Near, for Quay
    from      to        advice  trip             route        with full knowledge
    07:55:00  07:59:49  clear   takes 20s        [Lock] Quay  same
    07:59:50  08:22:39  detour  takes 2m30s      Yard Quay    same
    08:22:40  08:24:49  wait    arrive 08:25:10  [Lock] Quay  same
    08:24:50  08:34:59  clear   takes 20s        [Lock] Quay  same

    Totals
    readings                    news settled  news spreading  worst error
    best route, exact time               297           2,103            -
    best route, time too early             0               0            -
    best route, time too late              0               0            -
    as fast, but more driving              0               0            -
    slower route                           0               0            -
    missed a route                         0               0            -
    Messages: 852 sent, 0 duplicated, 840 lost
    """
  expect_report(input, "{no_faults} --from 07:55 --until 08:35", report)
}

test "a sign that hasn't heard of an opening keeps to its bridge" with scenarios {
  lines = """
    sign Side
    07:55 announce Lock barge 08:00 08:25
    outage Side 07:50 08:30
    """
  report = """
    Announcements
    time      bridge  news                             settled after
    07:55:00  Lock    barge from 08:00:00 to 08:25:00  35m3s

    Sign at Near, for Quay
    from      to        advice  trip             route        with full knowledge
    07:55:00  07:59:49  clear   takes 20s        [Lock] Quay  same
    07:59:50  08:22:39  detour  takes 2m30s      Side Quay    same
    08:22:40  08:24:49  wait    arrive 08:25:10  [Lock] Quay  same
    08:24:50  08:34:59  clear   takes 20s        [Lock] Quay  same

    Sign at Side, for Quay
    from      to        advice  trip       route             with full knowledge
    07:55:00  07:59:19  clear   takes 50s  Near [Lock] Quay  same
    07:59:20  08:23:09  clear   takes 50s  Near [Lock] Quay  up to 23m50s faster by Quay
    08:23:10  08:24:19  clear   takes 50s  Near [Lock] Quay  same route, but arrives up to 1m10s later
    08:24:20  08:34:59  clear   takes 50s  Near [Lock] Quay  same

    Totals
    readings                    news settled  news spreading  worst error
    best route, exact time               594           2,706            -
    best route, time too early             0              70        1m10s
    best route, time too late              0               0            -
    as fast, but more driving              0               0            -
    slower route                           0           1,430       23m50s
    missed a route                         0               0            -
    Messages: 428 sent, 0 duplicated, 420 lost
    """
  expect_report(side_street + lines, "{no_faults} --from 07:55 --until 08:35", report)
}

test "a sign can still miss a way around that has a bridge of its own" with scenarios {
  input = """
    bridge Lock Near Quay 10s 10s
    road Near Side 30s
    bridge Swing Side Quay 1m 1m
    destination Quay
    sign Near
    07:55 announce Lock barge 08:00 08:25
    outage Side 07:50 08:30
    """
  report = """
    Announcements
    time      bridge  news                             settled after
    07:55:00  Lock    barge from 08:00:00 to 08:25:00  35m3s

    Sign at Near, for Quay
    from      to        advice  trip             route        with full knowledge
    07:55:00  07:59:49  clear   takes 20s        [Lock] Quay  same
    07:59:50  08:22:39  wait    arrive 08:25:10  [Lock] Quay  up to 22m50s faster by Side [Swing] Quay
    08:22:40  08:24:49  wait    arrive 08:25:10  [Lock] Quay  same
    08:24:50  08:34:59  clear   takes 20s        [Lock] Quay  same

    Totals
    readings                    news settled  news spreading  worst error
    best route, exact time               297             733            -
    best route, time too early             0               0            -
    best route, time too late              0               0            -
    as fast, but more driving              0               0            -
    slower route                           0           1,370       22m50s
    missed a route                         0               0            -
    Messages: 428 sent, 0 duplicated, 420 lost
    """
  expect_report(input, "{no_faults} --from 07:55 --until 08:35", report)
}

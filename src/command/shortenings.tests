// Whole reports of days on which an opening is shortened.
import server/scenarios
import /src/main { expect_report, no_faults }
import ./cities { barge }

test "an opening that's shortened before it starts is short from the first" with scenarios {
  lines = "07:45 shorten Lock barge 08:04"
  report = """
    Announcements
    time      bridge  news                             settled after
    07:30:00  Lock    barge from 08:00:00 to 08:20:00  4s
    07:45:00  Lock    barge shortened to 08:04:00      4s

    Sign at Market, for Quay
    from      to        advice  trip             route        with full knowledge
    00:00:00  07:59:19  clear   takes 1m         [Lock] Quay  same
    07:59:20  08:03:19  wait    arrive 08:04:20  [Lock] Quay  same
    08:03:20  23:59:59  clear   takes 1m         [Lock] Quay  same

    Totals
    readings                    news settled  news spreading  worst error
    best route, exact time            86,392               8            -
    best route, time too early             0               0            -
    best route, time too late              0               0            -
    as fast, but more driving              0               0            -
    slower route                           0               0            -
    missed a route                         0               0            -
    Messages: 24 sent, 0 duplicated, 0 lost
    """
  expect_report(barge + lines, no_faults, report)
}

test "signs, drivers and hindsight go by an end that's given while the opening lasts"
    with scenarios {
  lines = """
    08:05 shorten Lock barge 08:08
    drivers Market Quay 08:04 08:08 1m
    """
  report = """
    Announcements
    time      bridge  news                             settled after
    07:30:00  Lock    barge from 08:00:00 to 08:20:00  4s
    08:05:00  Lock    barge shortened to 08:08:00      4s

    Sign at Market, for Quay
    from      to        advice  trip             route        with full knowledge
    00:00:00  07:59:19  clear   takes 1m         [Lock] Quay  same
    07:59:20  08:04:59  detour  takes 6m         Mill Quay    same
    08:05:00  08:05:00  detour  takes 6m         Mill Quay    up to 2m40s faster by [Lock] Quay
    08:05:01  08:07:19  wait    arrive 08:08:20  [Lock] Quay  same
    08:07:20  23:59:59  clear   takes 1m         [Lock] Quay  same

    Totals
    readings                    news settled  news spreading  worst error
    best route, exact time            86,392               7            -
    best route, time too early             0               0            -
    best route, time too late              0               0            -
    as fast, but more driving              0               0            -
    slower route                           0               1        2m40s
    missed a route                         0               0            -
    Messages: 24 sent, 0 duplicated, 0 lost

    Drivers
    from    to    drivers  helped  harmed  with signs  no signs  hindsight  worst harm
    Market  Quay        5       0       2      16m40s    12m20s     12m20s       2m40s
    all     -           5       0       2      16m40s    12m20s     12m20s       2m40s

    Trips
    from    to    leaves    with signs  no signs  hindsight  route
    Market  Quay  08:04:00          6m     4m20s      4m20s  Mill Quay
    Market  Quay  08:05:00          6m     3m20s      3m20s  Mill Quay
    Market  Quay  08:06:00       2m20s     2m20s      2m20s  [Lock 1m20s] Quay
    Market  Quay  08:07:00       1m20s     1m20s      1m20s  [Lock 20s] Quay
    Market  Quay  08:08:00          1m        1m         1m  [Lock] Quay
    """
  expect_report(barge + lines, "{no_faults} --trips", report)
}

test "an opening that's shortened to this second frees its drivers at once" with scenarios {
  lines = """
    08:17 shorten Lock barge 08:17
    drivers Market Quay 08:15 08:17 1m
    """
  report = """
    Announcements
    time      bridge  news                             settled after
    07:30:00  Lock    barge from 08:00:00 to 08:20:00  4s
    08:17:00  Lock    barge shortened to 08:17:00      4s

    Sign at Market, for Quay
    from      to        advice  trip             route        with full knowledge
    00:00:00  07:59:19  clear   takes 1m         [Lock] Quay  same
    07:59:20  08:14:19  detour  takes 6m         Mill Quay    same
    08:14:20  08:16:59  wait    arrive 08:20:20  [Lock] Quay  same
    08:17:00  08:17:00  wait    arrive 08:20:20  [Lock] Quay  same route, but arrives up to 2m20s sooner
    08:17:01  23:59:59  clear   takes 1m         [Lock] Quay  same

    Totals
    readings                    news settled  news spreading  worst error
    best route, exact time            86,392               7            -
    best route, time too early             0               0            -
    best route, time too late              0               1        2m20s
    as fast, but more driving              0               0            -
    slower route                           0               0            -
    missed a route                         0               0            -
    Messages: 24 sent, 0 duplicated, 0 lost

    Drivers
    from    to    drivers  helped  harmed  with signs  no signs  hindsight  worst harm
    Market  Quay        3       0       0       4m40s     4m40s      4m40s           -
    all     -           3       0       0       4m40s     4m40s      4m40s           -

    Trips
    from    to    leaves    with signs  no signs  hindsight  route
    Market  Quay  08:15:00       2m20s     2m20s      2m20s  [Lock 1m20s] Quay
    Market  Quay  08:16:00       1m20s     1m20s      1m20s  [Lock 20s] Quay
    Market  Quay  08:17:00          1m        1m         1m  [Lock] Quay
    """
  expect_report(barge + lines, "{no_faults} --trips", report)
}

test "shortening an opening twice and canceling it leave one that overlaps it alone"
    with scenarios {
  lines = """
    07:40 announce Lock tug 08:10 08:14
    07:50 shorten Lock barge 08:12
    08:02 shorten Lock barge 08:06
    08:05 cancel Lock barge
    drivers Market Quay 08:03 08:12 3m
    """
  report = """
    Announcements
    time      bridge  news                             settled after
    07:30:00  Lock    barge from 08:00:00 to 08:20:00  4s
    07:40:00  Lock    tug from 08:10:00 to 08:14:00    2s
    07:50:00  Lock    barge shortened to 08:12:00      4s
    08:02:00  Lock    barge shortened to 08:06:00      4s
    08:05:00  Lock    barge canceled                   3s

    Sign at Market, for Quay
    from      to        advice  trip             route        with full knowledge
    00:00:00  07:59:19  clear   takes 1m         [Lock] Quay  same
    07:59:20  08:01:59  detour  takes 6m         Mill Quay    same
    08:02:00  08:02:00  detour  takes 6m         Mill Quay    up to 1m40s faster by [Lock] Quay
    08:02:01  08:04:59  wait    arrive 08:06:20  [Lock] Quay  same
    08:05:00  08:05:00  wait    arrive 08:06:20  [Lock] Quay  same route, but arrives up to 20s sooner
    08:05:01  08:09:19  clear   takes 1m         [Lock] Quay  same
    08:09:20  08:13:19  wait    arrive 08:14:20  [Lock] Quay  same
    08:13:20  23:59:59  clear   takes 1m         [Lock] Quay  same

    Totals
    readings                    news settled  news spreading  worst error
    best route, exact time            86,383              15            -
    best route, time too early             0               0            -
    best route, time too late              0               1          20s
    as fast, but more driving              0               0            -
    slower route                           0               1        1m40s
    missed a route                         0               0            -
    Messages: 50 sent, 0 duplicated, 0 lost

    Drivers
    from    to    drivers  helped  harmed  with signs  no signs  hindsight  worst harm
    Market  Quay        4       0       0       6m40s     6m40s      6m40s           -
    all     -           4       0       0       6m40s     6m40s      6m40s           -

    Trips
    from    to    leaves    with signs  no signs  hindsight  route
    Market  Quay  08:03:00       2m20s     2m20s      2m20s  [Lock 1m20s] Quay
    Market  Quay  08:06:00          1m        1m         1m  [Lock] Quay
    Market  Quay  08:09:00          1m        1m         1m  [Lock] Quay
    Market  Quay  08:12:00       2m20s     2m20s      2m20s  [Lock 1m20s] Quay
    """
  expect_report(barge + lines, "{no_faults} --trips", report)
}

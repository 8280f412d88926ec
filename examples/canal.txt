# A canal runs between the north bank and the south bank, with two drawbridges and a tunnel.
#
#   Station --- Market ------ Mill ------ Docks
#                 |             |           |
#              [Lock]        [Swing]     (tunnel)
#                 |             |           |
#   Hospital --- Quay ------- Park ------ Arena

road Station Market 2m
road Market Mill 2m30s
road Mill Docks 3m
road Hospital Quay 1m30s
road Quay Park 2m
road Park Arena 3m
road Docks Arena 2m
bridge Lock Market Quay 40s 20s
bridge Swing Mill Park 30s 45s

destination Hospital
destination Arena

sign Station
sign Market

# Early in the barge's opening it pays to drive around, and near its end to wait.
07:30 announce Lock barge 08:00 08:12
08:05 extend Lock barge 08:16

# The yacht never comes, and in the end nobody is sent around.
10:00 announce Lock yacht 11:00 11:20
10:40 cancel Lock yacht

# With both bridges open, only the tunnel is left.
13:00 announce Lock regatta 14:00 14:40
13:00 announce Swing regatta 14:10 14:50

# Market's link is down when the tug is announced, so the signs are wrong for a while.
outage Market 17:00 17:24
17:10 announce Lock tug 17:20 17:30

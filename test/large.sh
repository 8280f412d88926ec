#!/bin/sh
# Runs a busy day in a grid of 400 junctions, with 15 bridges, 300 openings and a sign everywhere.
# Then runs it again with 50,000 drivers, which should add only a second or so.
set -eu
. "$(dirname "$0")/days.sh"

grid 20 'street(y, x)' '
  for (boat = 0; boat < 20; boat++) {
    start = 3600 + boat * 4000 + (x * 811 + y * 277) % 3000
    print clock(start - 1800), "announce", bridge, boat, clock(start), clock(start + 600)
    if (boat % 5 == 1) print clock(start + 300), "extend", bridge, boat, clock(start + 900)
    if (boat % 5 == 2) print clock(start - 1799), "cancel", bridge, boat
  }' > city

# The program exits with 1 if any sign is wrong after news has settled.
"$PROGRAM" city --every 5m > out
[ "$(grep -c '^Sign at' out)" = 1197 ]
[ "$(grep -c 'not by the end' out)" = 0 ]
grep -q '  detour  ' out
grep -q '  wait  ' out

awk 'BEGIN {
  split("0_0 19_19 10_10", destinations)
  for (n = 0; n < 100; n++) {
    print "drivers", n % 20 "_" 1 + 4 * int(n / 20), destinations[1 + n % 3], "0:00 23:35 170s"
  }
}' | cat city - > study

timeout 60 "$PROGRAM" study --every 5m --trips > studied
head -n "$(wc -l < out)" studied | cmp - out
grep -Eq '^all +- +50,000 +[1-9]' studied
[ "$(sed '1,/^Trips$/d' studied | grep -c '^[0-9]')" = 50000 ]

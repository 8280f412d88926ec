#!/bin/sh
# Runs a busy day in a grid of 400 junctions, with 15 bridges, 300 openings and a sign everywhere.
# Then runs it again with 50,000 drivers, which should add only a second or so.
set -eu

awk 'function clock(t) { return sprintf("%d:%02d:%02d", t / 3600, t / 60 % 60, t % 60) }
function street(a, b, x, y) { print "road", a, b, 20 + (x * 37 + y * 53 + x * y) % 70 "s" }
function bridge(name, a, b, x, y,    boat, start) {
  print "bridge", name, a, b, "20s 20s"
  for (boat = 0; boat < 20; boat++) {
    start = 3600 + boat * 4000 + (x * 811 + y * 277) % 3000
    print clock(start - 1800), "announce", name, boat, clock(start), clock(start + 600)
    if (boat % 5 == 1) print clock(start + 300), "extend", name, boat, clock(start + 900)
    if (boat % 5 == 2) print clock(start - 1799), "cancel", name, boat
  }
}
BEGIN {
  for (y = 0; y < 20; y++) for (x = 0; x < 20; x++) {
    here = "J" x "_" y
    if (x < 19) street(here, "J" x + 1 "_" y, x, y)
    if (y % 5 < 4) street(here, "J" x "_" y + 1, y, x)
    else if (y < 19 && x % 4 == 0) bridge("B" x "_" y, here, "J" x "_" y + 1, x, y)
  }
  print "destination J0_0\ndestination J19_19\ndestination J10_10"
}' > city

# The program exits with 1 if any sign is wrong after news has settled.
"$PROGRAM" city --every 5m > out
[ "$(grep -c '^Sign at' out)" = 1197 ]
[ "$(grep -c 'not by the end' out)" = 0 ]
grep -q '  detour  ' out
grep -q '  wait  ' out

awk 'BEGIN {
  split("J0_0 J19_19 J10_10", destinations)
  for (n = 0; n < 100; n++) {
    print "drivers", "J" n % 20 "_" 1 + 4 * int(n / 20), destinations[1 + n % 3], "0:00 23:35 170s"
  }
}' | cat city - > study

timeout 60 "$PROGRAM" study --every 5m --trips > studied
head -n "$(wc -l < out)" studied | cmp - out
grep -Eq '^all +- +50,000 +[1-9]' studied
[ "$(sed '1,/^Trips$/d' studied | grep -c '^J')" = 50000 ]

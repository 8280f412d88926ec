#!/bin/sh
# Runs a busy day in a grid of 400 junctions, with 15 bridges, 300 openings and a sign everywhere.
set -eu

awk 'function clock(t) { return sprintf("%d:%02d:%02d", t / 3600, t / 60 % 60, t % 60) }
function street(a, b, x, y) { print "road", a, b, 20 + (x * 37 + y * 53 + x * y) % 70 "s" }
function bridge(name, a, b, x, y,    boat, start) {
  print "bridge", name, a, b, "20s 20s"
  for (boat = 0; boat < 20; boat++) {
    start = 3600 + boat * 4000 + (x * 811 + y * 277) % 3000
    print clock(start - 1800), "announce", name, boat, clock(start), clock(start + 600)
    if (boat % 5 == 1) print clock(start + 300), "extend", name, boat, clock(start + 900)
    if (boat % 5 == 2) print clock(start - 1799), "cancel", name, boat
  }
}
BEGIN {
  for (y = 0; y < 20; y++) for (x = 0; x < 20; x++) {
    here = "J" x "_" y
    if (x < 19) street(here, "J" x + 1 "_" y, x, y)
    if (y % 5 < 4) street(here, "J" x "_" y + 1, y, x)
    else if (y < 19 && x % 4 == 0) bridge("B" x "_" y, here, "J" x "_" y + 1, x, y)
  }
  print "destination J0_0\ndestination J19_19\ndestination J10_10"
}' > city

# The program exits with 1 if any sign is wrong after news has settled.
"$PROGRAM" city --every 5m > out
[ "$(grep -c '^Sign at' out)" = 1197 ]
[ "$(grep -c 'not by the end' out)" = 0 ]
grep -q '  detour  ' out
grep -q '  wait  ' out

#!/bin/sh
# A day takes about as long with many outages as with none.
set -eu
. "$(dirname "$0")/days.sh"

# Adds 50,000 outages to the small city. $2, $3 and $4 are awk expressions for the nth one's node,
# start and length.
try() {
  awk "$clock"'
  BEGIN {
    srand(1)
    for (n = 0; n < 50000; n++) {
      start = int('"$3"')
      print "outage", '"$2"', clock(start), clock(start + '"$4"')
    }
  }' | cat small - | expect_pace "$1"
}

city 20 20 'start - 1800' > small
set_pace small 2
try "outages of any junction" 'n % 20 "_" int(n / 20) % 20' 'rand() * 86400' 1
try "outages of any bridge" '"B" n % 5 * 4 "_" n % 3 * 5 + 4' 'rand() * 86400' 1

# Filing outages by node isn't enough. This hub hears from 100 junctions, and has them all.
awk 'BEGIN { for (n = 0; n < 400; n += 4) print "road Hub", n % 20 "_" int(n / 20), "1h oneway" }' \
  >> small
set_pace small 2
try "overlapping outages of a hub" '"Hub"' 'rand() * 10000' '1 + rand() * 10000'
try "a hub's outages in order" '"Hub"' '90000 + 4 * n' 2
try "a hub's outages in reverse" '"Hub"' '290000 - 4 * n' 2

city 63 5 'start - 1800' > large
set_pace large 2
awk "$clock"'
BEGIN {
  for (y = 0; y < 63; y++) for (x = 0; x < 63; x++) for (n = 0; n < 6; n++) {
    start = n * 14400 + (x * 811 + y * 277) % 14400
    print "outage", x "_" y, clock(start), clock(start + 30)
  }
}' | cat large - | expect_pace "six outages of each of 3,969 junctions"

#!/bin/sh
# A day takes about as long with many outages as with none.
set -eu
. "$(dirname "$0")/days.sh"

city 63 5 'start - 1800' > large
set_pace large 2
awk "$clock"'
BEGIN {
  for (y = 0; y < 63; y++) for (x = 0; x < 63; x++) for (n = 0; n < 6; n++) {
    start = n * 14400 + (x * 811 + y * 277) % 14400
    print "outage", x "_" y, clock(start), clock(start + 30)
  }
}' | cat large - | expect_pace "six outages of each of 3,969 junctions"

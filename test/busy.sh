#!/bin/sh
# Runs a day in which one bridge has 2,000 openings, each announced in a second of its own. A run
# takes a few seconds, and would take minutes if each crossing went through all the openings.
set -eu

# The openings begin 40 s apart, from 01:00. Each lasts for $1 seconds.
day() {
  awk -v span="$1" '
  function clock(t) { return sprintf("%d:%02d:%02d", t / 3600, t / 60 % 60, t % 60) }
  BEGIN {
    print "bridge Lock Market Quay 5s 5s\nroad Market Quay 20s\ndestination Quay"
    for (boat = 0; boat < 2000; boat++) {
      start = 3600 + boat * 40
      print clock(boat), "announce Lock", boat, clock(start), clock(start + span)
    }
  }' | timeout 60 "$PROGRAM" - > out
}

# With no time between them, they make one long wait.
day 40
tr -s ' ' < out | grep -qF '00:59:55 23:13:04 detour takes 20s Quay same'

day 20
[ "$(grep -c '  detour  ' out)" = 2000 ]

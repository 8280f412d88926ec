#!/bin/sh
# Runs days in which one bridge has 2,000 openings, each announced in a second of its own. A day
# takes a second or two, and some would take minutes if each crossing went through all the openings.
set -eu
. "$(dirname "$0")/days.sh"

# The openings begin 40 s apart, from 01:00, and last for $1 seconds. The nth announcement is for
# opening n * $2, modulo 2,000. If $3 is "cancel", they're all called off, and if it's
# "shorten", each loses all but its first 20 s.
day() {
  awk -v span="$1" -v stride="$2" -v fate="$3" "$clock"'
  BEGIN {
    print "bridge Lock Market Quay 5s 5s\nroad Market Quay 20s\ndestination Quay"
    for (n = 0; n < 2000; n++) {
      start = 3600 + n * stride % 2000 * 40
      print clock(n), "announce Lock", n, clock(start), clock(start + span)
      if (fate == "cancel") print clock(1000 + n), "cancel Lock", n
      if (fate == "shorten") print clock(1000 + n), "shorten Lock", n, clock(start + 20)
    }
  }' | timeout 60 "$PROGRAM" - > out
  tr -s ' ' < out > squeezed
}

# Forward, backward and scattered.
for stride in 1 1999 777; do
  day 20 $stride keep
  [ "$(grep -c ' detour ' squeezed)" = 2000 ]

  # Openings that touch or overlap make one long wait.
  day 40 $stride keep
  grep -qF '00:59:55 23:13:04 detour takes 20s Quay same' squeezed
  day 400 $stride keep
  grep -qF '00:59:55 23:19:04 detour takes 20s Quay same' squeezed

  # Shortening them parts that wait again.
  day 400 $stride shorten
  [ "$(grep -c ' detour ' squeezed)" = 2000 ]

  day 20 $stride cancel
  grep -qF '00:00:00 23:59:59 clear takes 10s [Lock] Quay same' squeezed
done

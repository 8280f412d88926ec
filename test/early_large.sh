#!/bin/sh
# As early.sh, for the largest city that README.md gives a time for. It has a script of its own
# because the two together take about a minute, and scripts run side by side.
set -eu
. "$(dirname "$0")/days.sh"

city 63 5 'start - 1800' > large
set_pace large 7
city 63 5 'start / 4' | expect_pace "3,969 junctions and openings announced in the night"

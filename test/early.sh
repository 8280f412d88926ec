#!/bin/sh
# Openings that are announced hours ahead make every table long, but a day still takes only a few
# times as long as with short notice.
set -eu
. "$(dirname "$0")/days.sh"

city 20 60 'start - 1800' > small
set_pace small 7
city 20 60 'start / 4' | expect_pace "400 junctions and openings announced in the night"

city 63 5 'start - 1800' > large
set_pace large 7
city 63 5 'start / 4' | expect_pace "3,969 junctions and openings announced in the night"

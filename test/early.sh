#!/bin/sh
# Openings that are announced hours ahead make every table long, but a day still takes only a few
# times as long as with short notice.
set -eu
. "$(dirname "$0")/days.sh"

city 20 60 'start - 1800' > small
set_pace small 7
city 20 60 'int(rand() * start)' | expect_pace "any amount of notice"
city 20 60 'int(rand() * 25200)' | expect_pace "openings announced in any order"
city 20 60 '25200 - start / 4' | expect_pace "the last openings announced first"
city 20 60 'int(rand() * 900)' | expect_pace "openings announced faster than news settles"
city 20 60 0 | expect_pace "all openings announced at midnight"
city 20 60 'start / 4' | expect_pace "400 junctions and openings announced in the night"

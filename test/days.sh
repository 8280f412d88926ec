# Helpers for the scripts that compare how long two large days take. They count processor time, and
# go by a plain day on the same machine, so that a slow or busy one doesn't fail them.

clock='function clock(t) { return sprintf("%d:%02d:%02d", t / 3600, t / 60 % 60, t % 60) }'

# Prints a grid of $1 by $1 junctions, whose bridges each open $2 times from 07:00 to 23:00. $3 is an
# awk expression for the second in which the opening that begins at `start` is announced.
city() {
  awk -v n="$1" -v boats="$2" "$clock"'
  BEGIN {
    srand(1)
    for (y = 0; y < n; y++) for (x = 0; x < n; x++) {
      here = x "_" y; below = x "_" y + 1; length_ = 20 + (x * 37 + y * 53 + x * y) % 70 "s"
      if (x < n - 1) print "road", here, x + 1 "_" y, length_
      if (y == n - 1) continue
      if (y % 5 < 4) print "road", here, below, length_
      else if (x % 4 == 0) {
        print "bridge B" here, here, below, "20s 20s"
        for (boat = 0; boat < boats; boat++) {
          start = 25200 + int(boat * 57600 / boats) + (x * 811 + y * 277) % int(57600 / boats)
          print clock('"$3"'), "announce B" here, boat, clock(start), clock(start + 300)
        }
      }
    }
    print "destination 0_0\ndestination 10_10\ndestination " n - 1 "_" n - 1 "\nsign 3_7"
  }'
}

# Runs the day in the file $1, and allows the days that follow $2 times as long.
set_pace() {
  ("$PROGRAM" "$1" --every 1m > out; times > used)
  allowed=$(awk -F '[ms ]+' -v factor="$2" \
    'NR == 2 { print int(factor * (60 * ($1 + $3) + $2 + $4)) + 2 }' used)
}

# Runs the day on standard input, which $1 describes.
expect_pace() {
  (ulimit -t "$allowed"; "$PROGRAM" - --every 1m > out) ||
    { echo "a day with $1 failed, or took over $allowed s"; exit 1; }
}

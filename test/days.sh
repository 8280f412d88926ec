# Helpers for the scripts that make up large days, and for those that compare how long two take.

# An awk function that writes a second as a time of day.
clock='function clock(t) { return sprintf("%d:%02d:%02d", t / 3600, t / 60 % 60, t % 60) }'

# Prints a grid of $1 by $1 junctions, with three destinations and a canal below every fifth row. $2
# is an awk expression for the length of the street south from x, y. $3 is awk code that prints the
# news of the bridge there, whose name is in `bridge`.
grid() {
  awk -v n="$1" "$clock"'
  function street(x, y) { return 20 + (x * 37 + y * 53 + x * y) % 70 "s" }
  BEGIN {
    srand(1)
    for (y = 0; y < n; y++) for (x = 0; x < n; x++) {
      here = x "_" y; below = x "_" y + 1; bridge = "B" here
      if (x < n - 1) print "road", here, x + 1 "_" y, street(x, y)
      if (y == n - 1) continue
      if (y % 5 < 4) print "road", here, below, '"$2"'
      else if (x % 4 == 0) {
        print "bridge", bridge, here, below, "20s 20s"
        '"$3"'
      }
    }
    print "destination 0_0\ndestination 10_10\ndestination " n - 1 "_" n - 1
  }'
}

# Prints a grid of $1 by $1 junctions and one sign, whose bridges each open $2 times from 07:00 to
# 23:00. $3 is an awk expression for the second in which the opening that begins at `start` is
# announced.
city() {
  grid "$1" 'street(x, y)' '
    boats = '"$2"'
    for (boat = 0; boat < boats; boat++) {
      start = 25200 + int(boat * 57600 / boats) + (x * 811 + y * 277) % int(57600 / boats)
      print clock('"$3"'), "announce", bridge, boat, clock(start), clock(start + 300)
    }'
  echo "sign 3_7"
}

# Runs the day in the file $1, and allows the days that follow $2 times as long. That counts
# processor time on the same machine, so that a slow or busy one doesn't fail them.
set_pace() {
  ("$PROGRAM" "$1" --every 1m > out; times > used)
  allowed=$(awk -F '[ms ]+' -v factor="$2" \
    'NR == 2 { print int(factor * (60 * ($1 + $3) + $2 + $4)) + 2 }' used)
}

# Runs the day on standard input, which $1 describes.
expect_pace() {
  (ulimit -t "$allowed"; "$PROGRAM" - --every 1m > out) ||
    { echo "a day with $1 failed, or took over $allowed s"; exit 1; }
}

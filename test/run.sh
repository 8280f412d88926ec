#!/bin/sh
# Runs the built program, $PROGRAM, on the example city, on a good network and on a terrible one.
set -eu
example="$(dirname "$0")/../examples/canal.txt"

expect_text() {
  grep -qF -- "$2" "$1" || { echo "expected '$2' in $1, but got: $(cat "$1")"; exit 1; }
}

# The program exits with 1 if any sign is wrong after news has settled.
for faults in "" "--loss 60 --duplicates 50 --max-delay 30s"; do
  "$PROGRAM" "$example" $faults > out
  tr -s ' ' < out > squeezed
  expect_text squeezed '14:07:00 14:27:49 detour takes 14m Mill Docks Arena Park Quay Hospital same'
  expect_text squeezed '14:27:50 14:39:19 wait arrive 14:41:50 [Lock] Quay Hospital same'

  # The canceled yacht leaves no trace.
  expect_text squeezed '08:15:20 13:59:19 clear takes 2m30s [Lock] Quay Hospital same'

  "$PROGRAM" - $faults < "$example" | diff out -
done

code=0
"$PROGRAM" missing 2> err || code=$?
[ "$code" = 2 ]
expect_text err 'no such file or folder'

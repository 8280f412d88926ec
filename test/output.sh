#!/bin/sh
# Whatever the program prints, it exits with 0 only if all of that was written. Otherwise it says so
# and exits with 3.
set -eu
cp "$(dirname "$0")/../examples/canal.txt" canal

# Standard output has to be something that can't be written.
expect_incomplete() {
  code=0
  "$PROGRAM" "$@" 2> err || code=$?
  [ "$code" = 3 ] && [ "$(wc -l < err)" = 1 ] && grep -q '^detours: the output is incomplete' err ||
    { echo "'$*' exited with $code, and said: $(cat err)" >&2; exit 1; }
}

for arguments in "canal" "canal --until 00:01" "--help" "-h" "canal --loss 5 --help"; do
  "$PROGRAM" $arguments > out 2> err
  [ -s out ]
  [ ! -s err ]

  expect_incomplete $arguments > /dev/full
  expect_incomplete $arguments 1< canal
done

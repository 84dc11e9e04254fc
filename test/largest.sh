#!/bin/sh
# Takes the largest sizes through each command of the built program, $PROGRAM.
set -eu

message=$(yes 'FRIENDS FOR EVER' | head -n 5000 | tr '\n' ' ')

round_trip() {
  "$PROGRAM" design "$@" > key
  "$PROGRAM" weave key "$message" > chart
  "$PROGRAM" weave key "$message" --rows | tr ' ' '\n' > rows
  [ "$(wc -l < chart)" -gt "$(wc -l < rows)" ]

  # Cut the loop in the middle of a word.
  { tail -n +1002 rows; head -n 1001 rows; } | "$PROGRAM" read key > got
  printf '%s\n' "$message" | cmp - got
}

round_trip red white blue gold -n 11
round_trip red white -n 22 --budget 400000
round_trip $(seq -f 'c%g' 2048) -n 2 --budget 4000000

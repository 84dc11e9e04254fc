#!/bin/sh
# Takes the largest sizes through each command of the built program, $PROGRAM.
set -eu

message=$(yes 'FRIENDS FOR EVER' | head -n 5000 | tr '\n' ' ')

# A warning quotes a whole message, so standard error is saved, and only shown on a failure.
quietly() { "$PROGRAM" "$@" 2> err || { cut -c 1-200 err >&2; return 1; }; }

round_trip() {
  "$PROGRAM" design "$@" > key
  quietly weave key "$message" > chart
  quietly weave key "$message" --rows | tr ' ' '\n' > rows
  [ "$(wc -l < chart)" -gt "$(wc -l < rows)" ]

  # Cut the loop in the middle of a word.
  { tail -n +1002 rows; head -n 1001 rows; } | quietly read key > got
  printf '%s\n' "$message" | cmp - got
}

# Types the last round trip's bracelet backwards.
backwards() {
  { tail -n +1002 rows; head -n 1001 rows; } | tac | quietly read key > got
  printf '%s\n' "$message" | cmp - got
  echo 'This loop was typed backwards, so it was read in the other direction.' | cmp - err
}

round_trip red white blue gold -n 11
backwards
round_trip red white blue gold -n 11 --checked
backwards

# That bracelet, with a row knotted twice.
sed 500000p rows | quietly repair key > got
printf '"%s"\n' "$message" > wanted
sed -n 's/^Take out row [0-9]*: //p' got | grep -qxFf wanted
sed 500000p rows | tac | quietly repair key > got
sed -n 's/^Take out row [0-9]*, and read it backwards: //p' got | grep -qxFf wanted

round_trip red white -n 22 --budget 400000
round_trip $(seq -f 'c%g' 2048) -n 2 --budget 4000000

# Looking for a wrong row mustn't try every colour in every row, which takes over 30 s.
round_trip $(seq -f 'c%g' 2048) -n 2 --budget 4000000 --checked
(ulimit -t 10; quietly read key < rows > got; backwards)

# A message that nearly fills an argument, has to be cleaned, and reads both ways. It's E with a
# separate accent and then an emoji picker's heart, 14,000 times.
repeated() { yes "$(printf "$1")" | head -n 14000 | tr -d '\n'; }
message=$(repeated 'E\314\210♥\357\270\217')
"$PROGRAM" design red white blue gold -n 3 --letters "$message" > key
printf 'Read in the other direction, this loop says "%s".\n' "$(repeated '♥Ë')" > warning
quietly weave key "$message" --rows > rows
cmp warning err
quietly read key < rows > got
cmp warning err
printf '%s\n' "$(repeated 'Ë♥')" | cmp - got

#!/bin/sh
# Repairs a loop of 1,000 letters with the built program, $PROGRAM. Each run gets one second of the
# processor's time, so that a busy machine doesn't fail it.
set -eu

message=$(yes 'ZIGZAG 2027 FOR YOU' | head -n 50 | tr '\n' ' ')

for option in '' --checked; do
  "$PROGRAM" design red white blue gold -n 4 $option > key
  "$PROGRAM" weave key "$message" --rows 2> err | tr ' ' '\n' > rows

  # These rows are in the start word, a letter and the last word.
  for row in 2 2001 2002 2003 2004 4002; do
    for slip in '$0 = ($0 == "red" ? "blue" : "red")' print next; do
      awk "NR == $row { $slip } { print }" rows > slipped
      { tail -n +7 slipped; head -n 6 slipped; } > loop
      (ulimit -t 1; exec "$PROGRAM" repair key < loop > got 2> err)

      # Without a check word, a wrong colour may give another message.
      if [ -z "$option" ] && "$PROGRAM" read key < loop > said 2> err; then
        printf 'Nothing to repair: "%s"\n' "$(cat said)" | cmp - got
      else
        grep -E '^(Change|Take out|Add) ' got | grep -qF ": \"$message\""
        tac loop | (ulimit -t 1; exec "$PROGRAM" repair key > got 2> err)
        grep -qF ", and read it backwards: \"$message\"" got
      fi
    done
  done
done

#!/bin/sh
# Runs the built program, $PROGRAM, on searches of millions of choices.
set -eu

# The slow check of the key that was printed, which shares nothing with the program.
slow_check() {
  awk 'NR > 2 { word = ""; for (i = 2; i <= NF; i++) word = word " " $i; words[word] = 1; rows = NF - 1 }
    END {
      for (first in words) for (second in words) {
        split(first second, pair, " ")
        for (offset = 1; offset < rows; offset++) {
          across = ""
          for (i = 1; i <= rows; i++) across = across " " pair[offset + i]
          if (across in words) { print across " is in" first second; exit 1 }
        }
      }
    }' key
}

# Designs a key, and checks what the program says about it.
expect_design() {
  size=$1 verdict=$2
  shift 2
  "$PROGRAM" design "$@" > key 2> err
  if ! grep -qF "Found $size words" err || ! grep -qF "$verdict" err; then
    echo "design $*: expected $size words and '$verdict', but got: $(cat err)"
    exit 1
  fi

  [ "$(wc -l < key)" -eq $((size + 2)) ]
  slow_check
}

# The maximums for four rows, 57 and 139, are from Knuth's Art of Computer Programming, 7.2.2.
expect_design 57 'the search ruled out every larger code' red white blue green -n 4
expect_design 139 'A larger code may exist' red white blue green gold -n 4
expect_design 21 'the search ruled out every larger code' a b c d e f g h -n 2
expect_design 99 'a word from every family' red white -n 10

# A key that couldn't be written whole isn't reported as a success.
if [ -w /dev/full ]; then
  status=0
  "$PROGRAM" design red white -n 4 > /dev/full 2> err || status=$?
  [ "$status" -eq 3 ]
  grep -qF 'the output is incomplete' err
fi

#!/bin/sh
# At an odd length the built program, $PROGRAM, takes Scholtz's picks without a search, and would
# stop if its check found that two of them clash. A family's pick doesn't depend on how many colours
# there are, so the most colours that each length allows cover every smaller palette too.
set -eu

# Takes the colours, the rows and the number of families, which is from Moreau's formula.
expect_every_family() {
  "$PROGRAM" design $(seq -f 'c%g' "$1") -n "$2" > key 2> err
  grep -qF 'a word from every family' err
  [ "$(wc -l < key)" -eq $(($3 + 2)) ]

  # One more colour is refused.
  status=0
  "$PROGRAM" design $(seq -f 'c%g' $(($1 + 1))) -n "$2" > key 2> err || status=$?
  [ "$status" -eq 2 ]
}

expect_every_family 161 3 1391040
expect_every_family 21 5 816816
expect_every_family 8 7 299592
expect_every_family 5 9 217000
expect_every_family 4 11 381300
expect_every_family 3 13 122640
expect_every_family 2 15 2182
expect_every_family 2 17 7710
expect_every_family 2 19 27594
expect_every_family 2 21 99858

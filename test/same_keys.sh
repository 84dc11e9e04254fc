#!/bin/sh
# With the default budget, the built program, $PROGRAM, has to print exactly what the plain search in
# src/reference does. These checksums were taken from a build of that.
set -eu

expect_checksum() {
  got=$("$PROGRAM" design $(seq -f 'c%g' "$1") -n "$2" 2>&1 | cksum)
  if [ "$got" != "$3" ]; then
    echo "$1 colours in $2 rows: expected '$3', but got '$got'"
    exit 1
  fi
}

expect_checksum 4 4 '4136800016 1384'
expect_checksum 5 4 '3942551216 3192'
expect_checksum 6 4 '1443385109 6539'
expect_checksum 8 4 '1003358619 20319'
expect_checksum 3 6 '82888093 3518'
expect_checksum 4 6 '2647512461 19211'
expect_checksum 5 6 '2466294332 71778'
expect_checksum 3 8 '205757380 29920'
expect_checksum 2 12 '1657336386 18053'

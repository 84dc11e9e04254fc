#!/bin/sh
# The built program, $PROGRAM, has to print exactly what the plain search in src/reference does.
# These checksums were taken from a build of that.
set -eu

# Takes the colours, the rows, the budget and the checksum.
expect_checksum() {
  got=$("$PROGRAM" design $(seq -f 'c%g' "$1") -n "$2" --budget "$3" 2>&1 | cksum)
  if [ "$got" != "$4" ]; then
    echo "$1 colours in $2 rows: expected '$4', but got '$got'"
    exit 1
  fi
}

expect_checksum 4 4 20000000 '4136800016 1384'
expect_checksum 5 4 20000000 '3942551216 3192'
expect_checksum 6 4 20000000 '1443385109 6539'
expect_checksum 8 4 20000000 '1003358619 20319'
expect_checksum 3 6 20000000 '82888093 3518'
expect_checksum 4 6 20000000 '2647512461 19211'
expect_checksum 5 6 20000000 '2466294332 71778'
expect_checksum 3 8 20000000 '205757380 29920'
expect_checksum 2 12 20000000 '1657336386 18053'

# These are on each side of the sizes where the grid's lines get wider.
expect_checksum 64 2 1000000 '1502021125 21949'
expect_checksum 65 2 1000000 '2308249014 22725'
expect_checksum 2 14 1000000 '657997287 68080'
expect_checksum 129 2 1000000 '2437389139 95517'
expect_checksum 12 4 1000000 '103003589 113167'
expect_checksum 2 18 1000000 '3293902226 894868'
expect_checksum 8 6 1000000 '4231685129 994948'
expect_checksum 513 2 2000000 '805140432 1539930'
expect_checksum 23 4 2000000 '3397550884 1340061'
expect_checksum 2 20 600000 '1096862950 3584866'

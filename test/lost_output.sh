#!/bin/sh
# Runs the built program, $PROGRAM, with streams that can't be written.
set -u

[ -w /dev/full ] || { echo 'there is no /dev/full' > "$SKIP_FILE"; exit 0; }

failed=0

# Compares the last command's exit code with this one.
exits() {
  status=$?
  [ "$status" -eq "$1" ] || { echo "$2: exited with $status, not $1"; failed=1; }
}

printf 'colours red blue\nstart r r r b\no b r r b\nh b b r b\n' > key

"$PROGRAM" --help > /dev/full 2> err
exits 3 'help'
"$PROGRAM" weave --help > /dev/full 2> err
exits 3 "weave's help"
"$PROGRAM" read key b r b b b r r r > out 2> /dev/full
exits 3 'a loop that is turned round'
[ ! -s out ]
exits 0 'the test that nothing was printed'

exit $failed

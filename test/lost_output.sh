#!/bin/sh
# Runs the built program, $PROGRAM, with streams that can't be written. Each run is compared with
# one whose streams work.
set -eu

[ -w /dev/full ] || { echo 'there is no /dev/full' > "$SKIP_FILE"; exit 0; }

# Descriptor 3 is a pipe that nobody reads.
mkfifo pipe
exec 4<> pipe 3> pipe 4<&-

failed=0

# Runs $line with these redirections, and expects this exit code and this file's text as its output.
expect() {
  status=0
  eval "\"\$PROGRAM\" $line > out 2> err $1" || status=$?
  if [ "$status" -ne "$2" ] || ! cmp -s out "$3"; then
    echo "$line $1: expected $2 and the text of $3, but got $status and '$(cat out)'"
    failed=1
  fi
}

# Takes the exit code of a write that fails, and then ways to spoil standard output and error.
spoil() {
  if [ -s printed ]; then expect "$2" "$1" /dev/null; else expect "$2" "$usual" /dev/null; fi

  # Anything on standard error is a notice or a warning, unless it's an error or from design.
  if [ "${line%% *}" != design ] && grep -qv '^bracelet: ' told; then
    expect "$3" "$1" /dev/null
  else
    expect "$3" "$usual" printed
  fi
}

# Takes a command's usual exit code, and its arguments.
try() {
  usual=$1 line=$2
  "$PROGRAM" $line > printed 2> told || true
  expect '' "$usual" printed
  spoil 3 '> /dev/full' '2> /dev/full'
  spoil 3 '>&-' '2>&-'
  spoil 141 '>&3' '2>&3'

  # Some callers ignore the signal that a closed pipe sends.
  trap '' PIPE
  spoil 141 '>&3' '2>&3'
  trap - PIPE
}

printf 'colours red blue\nstart r r r b\no b r r b\nh b b r b\n' > key
printf 'colours a b c d\nchecked\nstart a\nX b\nY c\nZ d\n' > checked

for command in '' design weave read repair; do try 0 "$command --help"; done
try 0 'design a b -n 3'
try 1 'design a b -n 3 --letters xy'
try 2 'design --unknown'
try 0 'weave key oh'
try 1 'weave key no'
try 0 'weave checked XYZ'
try 0 'weave checked XYZ --rows'
try 0 'repair key r r r b b'

# These loops read as typed, do but may be backwards with a wrong row, read both ways, and read
# neither way. The last isn't a loop.
for command in read repair; do
  try 0 "$command key r r r b b b r b"
  try 0 "$command checked a b c"
  try 0 "$command checked a b c d b"
  try 1 "$command key b"
  try 2 "$command key green"
done

# These only read in reverse.
try 0 'read key b r b b b r r r'
try 1 'repair key b r b b b r r r'
try 0 'repair checked a c b'

exit $failed

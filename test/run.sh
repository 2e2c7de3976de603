#!/bin/sh
# Tests the output and exit codes of the built program, $PROGRAM. It runs in an empty folder.
set -e
set -u

# Runs a command, saves what it prints in the files out and err, and checks its exit code.
expect_exit() {
  expected_code=$1
  shift
  code=0
  "$@" > out 2> err || code=$?
  if [ "$code" != "$expected_code" ]; then
    echo "$*: expected exit code $expected_code, but got $code: $(cat err)"
    exit 1
  fi
}

expect_text() {
  grep -qF -- "$2" "$1" || { echo "expected '$2' in $1, but got: $(cat "$1")"; exit 1; }
}

printf 'hold ±0.01\naxis X from left\nleft to a 20 ±0.1\na to b 30 ±0.1\n' > in
expect_exit 0 "$PROGRAM" in
expect_text out '50.000  49.950  50.050'

expect_exit 3 sh -c '"$PROGRAM" in > /dev/full'
expect_text err 'the output is incomplete'

printf 'part,axis,feature,measured_mm\np,X,a,21\n' > readings
expect_exit 4 "$PROGRAM" --parts readings in
expect_text out 'p: reject'

expect_exit 4 sh -c 'cat readings | "$PROGRAM" --parts /dev/stdin in'
expect_text out 'p: reject'

expect_exit 3 sh -c '"$PROGRAM" --parts readings in > /dev/full'
expect_text err 'the output is incomplete'

mkdir batch
expect_exit 2 "$PROGRAM" --parts batch in
expect_text err batch

echo 'left to b 51 ±0.1' >> in
expect_exit 1 "$PROGRAM" in
expect_text err 'these dimensions conflict'
test ! -s out

expect_exit 2 "$PROGRAM" missing
expect_text err 'no such file or folder'

expect_exit 0 "$PROGRAM" --help
expect_text out usage

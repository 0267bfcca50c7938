#!/bin/sh
# Tests the output and exit codes of the built program, $PROGRAM. It runs in an empty folder.
set -eu

# Runs a command, saves what it prints in the files out and err, and checks its exit code.
expect_exit() {
  expected_code=$1
  shift
  code=0
  "$@" > out 2> err || code=$?
  if [ "$code" != "$expected_code" ]; then
    echo "$*: expected exit code $expected_code, but got $code: $(cat err)"
    exit 1
  fi
}

expect_text() {
  grep -qF -- "$2" "$1" || { echo "expected '$2' in $1, but got: $(cat "$1")"; exit 1; }
}

examples=$(dirname "$0")/../examples

expect_exit 0 "$PROGRAM" solve "$examples/kidney.track"
expect_text out 'Par is 33 turns.'
expect_text out '   6      31,5       5,1      5  braking has to begin'

expect_exit 0 "$PROGRAM" mark "$examples/kidney.track" "$examples/kidney.runs"
expect_text out 'Ada: finished in 35 turns, 2 over par.'
expect_text out 'After move 6, to 33,4, a crash could no longer be avoided.'

expect_exit 2 "$PROGRAM" solve missing
expect_text err 'no such file or folder'

# A search that's too large ends with one line, and no answer. The timeout bounds its memory if not.
expect_too_large() {
  expect_exit 4 env STET_MEMORY=100M timeout 20 "$PROGRAM" "$@"
  expect_text err "par: there isn't enough memory to search this track."
  [ ! -s out ] && [ "$(wc -l < err)" -eq 1 ] || { echo "$*: printed more: $(cat out err)"; exit 1; }
}

printf 'paper 1000,1000\nlimit 30\nstart 500,500\ncheckpoint 505,495 505,505 right\n' > short
printf 'paper 400,400\nlimit 30\nstart 5,5\ncheckpoint 395,390 395,400 right\n' > long
echo 'Ada: 5,5 6,6' > runs
expect_too_large draw short --velocity 2,0
expect_too_large solve long
expect_too_large mark long runs
expect_too_large draw long
expect_exit 0 env STET_MEMORY=100M "$PROGRAM" solve short
expect_text out 'Par is 3 turns.'

# Par is found at once here. What's large is showing that nothing can save Bo, who reaches speed 30.
awk 'BEGIN { printf "Bo:"; for (n = 0; n <= 30; n++) printf " %d,500", 101 + n * (n + 1) / 2 }' > runs
printf 'paper 1000,1000\nlimit 30\nstart 101,500\ncheckpoint 96,495 96,505 left\n' > runway
expect_too_large mark runway runs

# A huge file that's named by mistake isn't read into memory.
dd if=/dev/null of=video bs=1048576 seek=200 2> err
expect_exit 2 env STET_MEMORY=100M "$PROGRAM" solve video
expect_text err "par: video: it's too large"

printf 'paper 400,400\nlimit 30\nstart 5,5\ncheckpoint 500,0 500,400 right\n' > beyond
expect_exit 1 env STET_MEMORY=100M timeout 20 "$PROGRAM" solve beyond
expect_text out 'No legal run finishes this track.'

if [ -w /dev/full ]; then
  expect_exit 3 sh -c '"$0" draw "$1" > /dev/full' "$PROGRAM" "$examples/kidney.track"
  expect_text err 'par: the output is incomplete'
fi

expect_exit 0 "$PROGRAM" --help
expect_text out usage

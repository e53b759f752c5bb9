#!/bin/sh
# Runs the built program, $PROGRAM, on a large group and checks its exit codes.
set -eu

expect_exit() {
  expected_code=$1
  shift
  code=0
  "$PROGRAM" "$@" > out 2> err || code=$?
  if [ "$code" != "$expected_code" ]; then
    echo "$*: expected exit code $expected_code, but got $code: $(cat err)"
    exit 1
  fi
}

expect_text() {
  grep -qF -- "$2" "$1" || { echo "expected '$2' in $1, but got: $(cat "$1")"; exit 1; }
}

# The first 100 of 301 nodes exaggerate, which moves the figure by all 50 places that it may.
expect_exit 0 run $(seq -f '%g:exaggerate' 100) $(seq 201)
expect_text out '151 cm, from every honest node'
expect_text out '51 to 151 cm'

# Only the last of the 101 leaders is honest.
expect_exit 0 run $(seq -f '%g:divisive' 100) $(seq 201)
expect_text out 'from every honest node'

expect_exit 0 attack $(seq 101)
expect_text out 'exaggerate  first       76  76 of 101'

# A seed gives the same run in another process, and the next seed gives a different one.
unreliable="$(seq -f '%g:late' 5) $(seq -f '%g:erratic' 5) $(seq 21)"
expect_exit 0 run --rounds --seed 7 $unreliable
mv out first
expect_exit 0 run --rounds --seed 7 $unreliable
cmp first out
expect_exit 0 run --rounds --seed 8 $unreliable
if cmp -s first out; then
  echo "expected seeds 7 and 8 to give different runs"
  exit 1
fi

expect_exit 1 run 0:divisive 200 220
expect_exit 2 run 2.5

# With standard output closed, the report or the help is lost.
for command in 'run 1 2 3' 'attack 1 2 3' --help; do
  code=0
  "$PROGRAM" $command >&- 2> err || code=$?
  [ "$code" = 3 ] || { echo "$command: expected exit code 3, but got $code"; exit 1; }
  expect_text err 'surge: output was lost'
done

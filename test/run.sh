#!/bin/sh
# Runs the built program, $PROGRAM, on a large group and a real bulletin, and checks its exit codes.
set -eu

expect_exit() {
  expected_code=$1
  shift
  code=0
  "$PROGRAM" "$@" > out 2> err || code=$?
  if [ "$code" != "$expected_code" ]; then
    echo "$*: expected exit code $expected_code, but got $code: $(cat err)"
    exit 1
  fi
}

expect_text() {
  grep -qF -- "$2" "$1" || { echo "expected '$2' in $1, but got: $(cat "$1")"; exit 1; }
}

# The first 100 of 301 nodes exaggerate, which moves the figure by all 50 places that it may.
expect_exit 0 run $(seq -f '%g:exaggerate' 100) $(seq 201)
expect_text out '151 cm, from every honest node'
expect_text out '51 to 151 cm'

# Only the last of the 101 leaders is honest.
expect_exit 0 run $(seq -f '%g:divisive' 100) $(seq 201)
expect_text out 'from every honest node'

expect_exit 0 attack $(seq 101)
expect_text out 'exaggerate  first       76  76 of 101'

# A seed gives the same run in another process, and the next seed gives a different one.
unreliable="$(seq -f '%g:late' 5) $(seq -f '%g:erratic' 5) $(seq 21)"
expect_exit 0 run --rounds --seed 7 $unreliable
mv out first
expect_exit 0 run --rounds --seed 7 $unreliable
cmp first out
expect_exit 0 run --rounds --seed 8 $unreliable
if cmp -s first out; then
  echo "expected seeds 7 and 8 to give different runs"
  exit 1
fi

# A real bulletin: 100 stations for 120 hours, from 13 nodes. Each hour's honest forecasts are the
# nine levels around station + hour. Only from station 81 on does that reach the warning level.
awk 'BEGIN {
  print "nodes a b c d e f g h i j k l m"
  for (station = 1; station <= 100; station++) {
    print "station Pier", station, 200
    for (hour = 0; hour < 120; hour++) {
      line = hour " - - 0:exaggerate 0:downplay"
      for (offset = -4; offset <= 4; offset++) line = line " " (station + hour + offset)
      print line
    }
  }
}' > surge.txt
expect_exit 0 bulletin surge.txt
[ "$(wc -l < out)" -eq 12301 ] || { echo "expected 123 lines for each station, and 1 more"; exit 1; }
expect_text out 'Pier 78 (200 cm): CLEAR'
expect_text out 'Pier 79 (200 cm): WATCH from +119h'
expect_text out 'Pier 81 (200 cm): WARNING from +119h, possibly from +117h'
expect_text out 'peak 219 cm at +119h'
expect_text out 'Missed deadlines: a 12000, b 12000'

expect_exit 0 bulletin --brief surge.txt
awk 'BEGIN {
  for (station = 100; station >= 81; station--)
    printf "Pier %d (200 cm): WARNING from +%dh, possibly from +%dh, peak %d cm at +119h\n",
      station, 200 - station, 198 - station, station + 119
  print "Pier 80 (200 cm): WATCH from +118h, peak 199 cm at +119h"
  print "Pier 79 (200 cm): WATCH from +119h, peak 198 cm at +119h"
  print "CLEAR: 78 stations"
  print "Missed deadlines: a 12000, b 12000"
}' | diff - out

echo '120 -' >> surge.txt
expect_exit 2 bulletin surge.txt
expect_text err 'line 12102:'
expect_exit 2 bulletin .

printf 'nodes a\nstation Rye 300\n0 -\n' > surge.txt
expect_exit 1 bulletin surge.txt
expect_exit 1 run 0:divisive 200 220
expect_exit 2 run 2.5

# With standard output closed, the report or the help is lost.
for command in 'run 1 2 3' 'attack 1 2 3' 'bulletin surge.txt' --help; do
  code=0
  "$PROGRAM" $command >&- 2> err || code=$?
  [ "$code" = 3 ] || { echo "$command: expected exit code 3, but got $code"; exit 1; }
  expect_text err 'surge: output was lost'
done

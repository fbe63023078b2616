#!/bin/sh
# Tests the output and exit codes of the built program, $PROGRAM. It runs in an empty folder.
set -eu

# Runs a command, saves what it prints in the files out and err, and checks its exit code.
expect_exit() {
  expected_code=$1
  shift
  code=0
  "$@" > out 2> err || code=$?
  if [ "$code" != "$expected_code" ]; then
    echo "$*: expected exit code $expected_code, but got $code: $(cat err)"
    exit 1
  fi
}

expect_text() {
  grep -qF -- "$2" "$1" || { echo "expected '$2' in $1, but got: $(cat "$1")"; exit 1; }
}

printf 'departure,passengers\n09:00,6700\n' > flights.csv
expect_exit 0 "$PROGRAM" flights.csv
expect_text out NaN
tr -s ' ' < out > squeezed
expect_text squeezed '07:15 34 +1 0 35 204 176 numerical: not a number'

expect_exit 2 "$PROGRAM" missing
expect_text err 'no such file or folder'

# A report that couldn't be written mustn't look like a success.
if [ -c /dev/full ]; then
  expect_exit 3 sh -c '"$PROGRAM" flights.csv > /dev/full'
  expect_text err 'the output is incomplete'
fi

expect_exit 0 "$PROGRAM" --help
expect_text out usage

# The most passengers that a day can have, first with too few lanes and then with plenty.
printf 'departure,passengers\n12:00,2147483647\n' > largest.csv
expect_exit 0 "$PROGRAM" largest.csv
expect_text out '2147483647 arrived = 81000 served + 2147402647 still waiting'
expect_exit 0 "$PROGRAM" largest.csv --lanes 2147483647 --wait 0s
expect_text out '2147483647 served + 0 still waiting'
expect_text out 'Periods with a numerical failure: 10'

{ echo departure,passengers; yes 12:00,200 | head -n 1000000; } > many.csv
expect_exit 0 "$PROGRAM" many.csv
expect_text out 'Passengers: 200000000 arrived'

# A million of the largest shifts, against the largest day.
{ echo start,end,staff; yes 00:00-1d,24:00,2147483647 | head -n 1000000; } > shifts.csv
expect_exit 0 "$PROGRAM" largest.csv --lanes 2147483647 --roster shifts.csv
expect_text out 'CALL IN: nobody'
expect_text out 'Roster passengers: 2147483647 arrived = 2147483647 served + 0 still waiting'
expect_text out 'Staff quarter hours: 231928233876000000 on duty'

# The largest day with nobody on duty, in the shortest shifts.
echo start,end,staff > nobody.csv
expect_exit 0 "$PROGRAM" largest.csv --lanes 40000 --rate 4 --lane-staff 65535 --pair-staff 0 \
  --roster nobody.csv --longest-shift 1h
expect_text out '09:00  10:00  2621400000'
expect_text out '23:00  24:00  2621400000'

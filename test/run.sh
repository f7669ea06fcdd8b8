#!/bin/sh
# Tests the output and exit codes of the built program, $PROGRAM. It runs in an empty folder.
set -eu

# Runs a command, saves what it prints in the files out and err, and checks its exit code.
expect_exit() {
  expected_code=$1
  shift
  code=0
  "$@" > out 2> err || code=$?
  if [ "$code" != "$expected_code" ]; then
    echo "$*: expected exit code $expected_code, but got $code: $(cat err)"
    exit 1
  fi
}

expect_text() {
  grep -qF -- "$2" "$1" || { echo "expected '$2' in $1, but got: $(cat "$1")"; exit 1; }
}

examples=$(dirname "$0")/../examples
office=$examples/office.txt
draft=$examples/draft.txt

expect_exit 0 "$PROGRAM" timeline "$office" "$draft" --day 3
expect_text out '09:30 checkup: '

# Prints the last figure of the first row with this label.
figure() { awk -v label="  $1  " 'index($0, label) == 1 { print $NF + 0; exit }' out; }

expect_below() {
  awk "BEGIN { exit !($2 < $3) }" || { echo "expected $1 to be below $3, but got $2"; exit 1; }
}

visits() { awk '/^[0-9]/ { print $2 }' "$1" | sort; }

# The example's draft has waits of 8 minutes and 11 of overtime, and breaks the lunch limit.
expect_exit 0 "$PROGRAM" replay "$office" "$draft"
expect_text out 'The draft breaks the lunch limit'

expect_exit 0 "$PROGRAM" revise "$office" "$draft"
expect_text out 'The revised template keeps the lunch limit'
wait=$(figure 'Wait per patient')
expect_below 'the wait' "$wait" 4.5
expect_below 'the overtime' "$(figure Overtime)" 3

# The saved template has the draft's visits, and replays to the figure that was promised.
"$PROGRAM" revise "$office" "$draft" --template-only > revised
[ "$(visits revised)" = "$(visits "$draft")" ]
expect_exit 0 "$PROGRAM" replay "$office" revised
expect_text out 'The draft keeps the lunch limit'
[ "$(figure 'Wait per patient')" = "$wait" ]

# Five moves have to keep the lunch limit, with a wait of 5.8 or less.
expect_exit 0 "$PROGRAM" revise "$office" "$draft" --max-moves 5
expect_text out 'The revised template keeps the lunch limit'
expect_text out 'Bookings moved: 5 of 28.'
expect_below 'the wait after five moves' "$(figure 'Wait per patient')" 5.85

# On these days, the best use of one move is to take an 11:00 filling to 16:50.
expect_exit 0 "$PROGRAM" revise "$office" "$draft" --max-moves 1 --seed 7 --template-only
expect_text out '16:50 filling'

expect_exit 2 "$PROGRAM" timeline "$office" missing
expect_text err 'no such file or folder'

# A revision that can't be saved, as on a full disk, mustn't look as if it was.
if [ -w /dev/full ]; then
  expect_exit 3 sh -c '"$@" > /dev/full' sh "$PROGRAM" revise "$office" "$draft" --days 1 --template-only
  expect_text err 'the output is incomplete'
fi

expect_exit 0 "$PROGRAM" --help
expect_text out usage

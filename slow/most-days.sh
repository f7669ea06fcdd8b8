#!/bin/sh
# Revises the example on the most days that are allowed, with the built program, $PROGRAM.
# It takes about 23 minutes on four cores, and 700 MB.
set -eu

examples=$(dirname "$0")/../examples
report=$("$PROGRAM" revise "$examples/office.txt" "$examples/draft.txt" --days 100000)
echo "$report" | grep '^The revised template keeps the lunch limit'

report=$("$PROGRAM" revise "$examples/office.txt" "$examples/draft.txt" --days 100000 --max-moves 5)
echo "$report" | grep '^The revised template keeps the lunch limit'
echo "$report" | grep '^Bookings moved: 5 of 28'

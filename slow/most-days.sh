#!/bin/sh
# Revises the example on the most days that are allowed, with the built program, $PROGRAM.
# It takes three or four minutes on four cores, and 700 MB.
set -eu

examples=$(dirname "$0")/../examples
report=$("$PROGRAM" revise "$examples/office.txt" "$examples/draft.txt" --days 100000)
echo "$report" | grep '^The revised template keeps the lunch limit'

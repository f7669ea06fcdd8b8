#!/bin/sh
# Runs the built program, $PROGRAM, at the ends of its ranges.
set -eu

examples=$(dirname "$0")/../examples

"$PROGRAM" replay "$examples/office.txt" "$examples/draft.txt" --days 100000 > out
grep -q '^Rehearsed 100,000 days of 28 visits' out

# A hundred days' visits in one day, which runs far past midnight.
for _ in $(seq 100); do cat "$examples/draft.txt"; done > crowded
"$PROGRAM" timeline "$examples/office.txt" crowded --day 100000 > out
[ "$(grep -c '^[0-9]' out)" = 2800 ]

cat > largest <<'END'
hours 00:00-24:00
lunch 12:00-12:01
lunch-limit 1440 100%
grid 1
chairs 1000
hygienists 1000
walk 1440
turnover 1440
overtime-weight 1000
set kit count 1000 sterilize 1440
visit long
  late 100% 1-720-1440
  step all-day 1-1440-1440 both kit
END
printf '12:01 long\n23:59 long\n23:59 long\n' > draft
"$PROGRAM" revise largest draft --seed -9223372036854775808 > out
grep -q '^The revised template keeps the lunch limit' out

# Every slot counts for a named booking, even one that's only in the last of many ranges.
ranges=$(for _ in $(seq 10000); do printf '23:59-24:00 '; done)
printf '12:01 long for Abe fixed\n23:59 long for Ito window %s 12:00-12:01\n23:59 long for Kato\n' "$ranges" > draft
"$PROGRAM" revise largest draft --days 10 --max-moves 9223372036854775807 --template-only > out
grep -q '^12:01 long for Abe fixed$' out
grep -q '^12:01 long for Ito window' out

# With the rarest rounds and the longest sterilizing, the one set is back every 48 hours.
sed 's/count 1000 sterilize 1440/count 1 sterilize 1440 restock 1440/; /^walk/d; /late/d' largest > rounds
for _ in $(seq 2000); do echo '00:00 long'; done > draft
"$PROGRAM" timeline rounds draft > out
grep -q "^  00:00-$((1999 * 48)):00  waits for a sterile kit set$" out

# A round every minute brings each of the example's sets back just as it's sterile.
sed 's/^set .*/& restock 1/' "$examples/office.txt" > rounds
"$PROGRAM" replay rounds "$examples/draft.txt" --days 100000 > out
"$PROGRAM" replay "$examples/office.txt" "$examples/draft.txt" --days 100000 | cmp - out

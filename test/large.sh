#!/bin/sh
# Runs inputs far larger than a real poem or table through the built program, $PROGRAM.
set -eu
. "$(dirname "$0")/helpers.sh"

# A long poem against a long table, where only the last line rules out the last meter.
awk 'BEGIN { for (i = 0; i < 500; i++) print "meter M" i ": -== / -== | --= / =-= / == / (-)" }' > table
echo 'meter Last: -== / -== / -== / -=' >> table
repeat 5000 '-=~ -== -~= -=\n' > poem
expect_exit 0 "$PROGRAM" table poem
[ "$(grep -c '^Line .* fits Last:$' out)" = 5000 ]
expect_exit 0 "$PROGRAM" --brief table poem
printf "Every line fits 1 meter:\n  Last\n\n5,000 lines scan, and aren't shown.\n" | diff - out

echo '-== -== -== ==' >> poem
expect_exit 1 "$PROGRAM" table poem
grep -q '^Line 5001 fails Last at syllable 10:' out

mv out full
expect_exit 1 "$PROGRAM" --brief table poem
{ head -1 full; tail -3 full; printf "\n5,000 lines scan, and aren't shown.\n"; } | diff - out

# A meter with 2^1000 forms, and a line that's flexible throughout.
{ printf 'meter Branching: '; repeat 999 '= | -- / '; echo '= | --'; } > table
repeat 1500 '~' > poem
expect_exit 0 "$PROGRAM" table poem
grep -q '^Line 1 fits Branching:$' out

# A meter with very many feet.
{ printf 'meter Long: '; repeat 199999 '= / '; echo '='; } > table
repeat 200000 '~' > poem
expect_exit 0 "$PROGRAM" table poem
grep -q '^Line 1 fits Long:$' out

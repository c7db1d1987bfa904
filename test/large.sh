#!/bin/sh
# Runs inputs far larger than a real poem or table through the built program, $PROGRAM.
set -eu

repeat() {
  awk -v count="$1" -v text="$2" 'BEGIN { for (i = 0; i < count; i++) printf "%s", text }'
}

# A long poem against a long table, where only the last line rules out the last meter.
awk 'BEGIN { for (i = 0; i < 500; i++) print "meter M" i ": -== / -== | --= / =-= / == / (-)" }' > table
echo 'meter Last: -== / -== / -== / -=' >> table
repeat 5000 '-=~ -== -~= -=\n' > poem
timeout 60 "$PROGRAM" table poem > out
[ "$(grep -c '^Line .* fits Last:$' out)" = 5000 ]
timeout 60 "$PROGRAM" --brief table poem > out
printf "Every line fits 1 meter:\n  Last\n\n5,000 lines scan, and aren't shown.\n" | diff - out

echo '-== -== -== ==' >> poem
code=0
timeout 60 "$PROGRAM" table poem > out || code=$?
[ "$code" = 1 ]
grep -q '^Line 5001 fails Last at syllable 10:' out

code=0
timeout 60 "$PROGRAM" --brief table poem > brief || code=$?
[ "$code" = 1 ]
{ head -1 out; tail -3 out; printf "\n5,000 lines scan, and aren't shown.\n"; } | diff - brief

# A meter with 2^1000 forms, and a line that's flexible throughout.
{ printf 'meter Branching: '; repeat 999 '= | -- / '; echo '= | --'; } > table
repeat 1500 '~' > poem
timeout 60 "$PROGRAM" table poem > out
grep -q '^Line 1 fits Branching:$' out

# A meter with very many feet.
{ printf 'meter Long: '; repeat 199999 '= / '; echo '='; } > table
repeat 200000 '~' > poem
timeout 60 "$PROGRAM" table poem > out
grep -q '^Line 1 fits Long:$' out

#!/bin/sh
# Runs --mend on inputs far larger than a real poem or table, in the built program, $PROGRAM.
set -eu
. "$(dirname "$0")/helpers.sh"

# 100,000 lines with a slip in every tenth, whose meter is the last in the table.
awk 'BEGIN { for (i = 0; i < 13; i++) print "meter M" i ": -=== / -=== / -=== / -=== / (-)" }' > table
echo 'meter Last: =-== | --== / -=-= / == | --= / (-)' >> table
repeat 10000 "$(repeat 9 '=-== -~-= =~\\n')=-== ~-= =~\n" > poem
expect_exit 1 "$PROGRAM" --mend table poem
grep -q '^The poem is 10,000 changes away from 1 meter:$' out
[ "$(grep -c '^Line .*0 needs 1 change to fit Last:$' out)" = 10000 ]

# A meter with 2^200 forms. Each of the first 20 lines has some 36 million mends.
{ printf 'meter Branching: '; repeat 199 '== | --= / '; echo '== | --='; } > table
repeat 20 "$(repeat 603 '~')\n" > poem
{ repeat 2000 '~'; echo; echo '~'; } >> poem
expect_exit 1 "$PROGRAM" --mend table poem
grep -q '^The poem is 1,859 changes away from 1 meter:$' out
[ "$(grep -c '^  \[drop ~\] \[drop ~\] .*\[drop ~\]' out)" = 200 ]
[ "$(grep -c '^  and more$' out)" = 20 ]
grep -q '^Line 21 needs 1,400 changes to fit Branching\.$' out
grep -q '^Line 22 needs 399 changes to fit Branching\.$' out

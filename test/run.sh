#!/bin/sh
# Tests the output and exit codes of the built program, $PROGRAM. It runs in an empty folder.
set -eu
. "$(dirname "$0")/helpers.sh"

printf 'meter A: == / - / (-)\n' > table
printf '= ~ -\n' > poem
printf 'Every line fits 1 meter:\n  A\n\nLine 1 fits A:\n  = ~  /  -\n  = =  /  -\n' > expected
expect_exit 0 "$PROGRAM" table poem
diff expected out
cat poem | expect_exit 0 "$PROGRAM" table
diff expected out

printf '= - -\n' | expect_exit 1 "$PROGRAM" table
expect_text out 'Line 1 fails A at syllable 2'

expect_exit 2 "$PROGRAM" table missing
expect_text err 'no such file or folder'

if [ -w /dev/full ]; then
  expect_exit 3 sh -c '"$PROGRAM" table poem > /dev/full'
  expect_text err 'the output is incomplete'
  expect_exit 3 sh -c 'echo = | "$PROGRAM" --mend table > /dev/full'
  expect_exit 3 sh -c '"$PROGRAM" --brief table poem > /dev/full'
fi

expect_exit 0 "$PROGRAM" --help
expect_text out usage
expect_text out --brief
expect_text out "2 lines scan, and aren't shown."
expect_text out --mend
expect_text out 'dil= [add -] hai='

# The help's examples are true.
echo 'meter A: =-=' > table
echo 'dil= hai=' | expect_exit 1 "$PROGRAM" --mend table
expect_text out '  dil= [add -] hai='

printf '=-=\n==\n=~=\n' | expect_exit 1 "$PROGRAM" --brief table
expect_text out 'Line 2 fails A'
expect_text out "2 lines scan, and aren't shown."

#!/bin/sh
# Tests the output and exit codes of the built program, $PROGRAM. It runs in an empty folder.
set -eu

printf 'what,amount,paid by,shared by\nCheese,30,Ann,Ann;Bob\n' > picnic.csv
"$PROGRAM" picnic.csv 2> repayments
test "$(cat repayments)" = 'Bob pays Ann 15.00'

code=0
"$PROGRAM" missing.csv 2> complaint || code=$?
test "$code" = 2
grep -q 'no such file or folder' complaint

cp picnic.csv original
code=0
"$PROGRAM" - -o picnic.csv < picnic.csv 2> complaint || code=$?
cmp picnic.csv original
test "$code" = 2

for option in '' --statement; do
  rm -f new.csv
  code=0
  (sleep 1; cat picnic.csv) | tee new.csv | "$PROGRAM" - $option -o new.csv 2> complaint || code=$?
  cmp new.csv original
  test "$code" = 2
done

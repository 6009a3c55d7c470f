#!/bin/sh
# Saves a statement for a party far too large to draw, replaces it, and checks every sum in pence.
set -eu

check() {
  people=$1 bills=$2

  awk -v people="$people" -v bills="$bills" 'BEGIN {
    print "what,amount,paid by,shared by"
    for (bill = 0; bill < bills; bill++) {
      printf "Thing %d,%d.%02d,P%d,everyone; P%d x0; P%d x2.5\n", bill, 1 + bill * 7919 % 2000,
        bill % 100, bill % people, (bill + 1) % people, (bill + 2) % people
    }
  }' > party.csv

  timeout 50 "$PROGRAM" --statement party.csv -o owed.csv 2> repayments
  test "$(wc -l < owed.csv)" -eq $((bills + 4))
  tr -d ., < repayments | tr ' ' , > repaid
  tr -d . < owed.csv | awk -F , -v people="$people" '
    function expect(holds, what) { if (!holds) { print "line " FNR ": " what; exit 1 } }
    FILENAME == "repaid" { owed[$1] -= $4; owed[$3] += $4; next }
    { expect(NF == 3 + people, "a column for each person") }
    FNR == 1 { for (at = 4; at <= NF; at++) name[at] = $at; next }
    { sum = 0; for (at = 4; at <= NF; at++) sum += $at; expect(sum == $2 + 0, "the row adds up") }
    $3 != "" { paid[$3] += $2; for (at = 4; at <= NF; at++) had[name[at]] += $at; next }
    {
      for (at = 4; at <= NF; at++) {
        who = name[at]
        expect($at + 0 == ($1 == "Had" ? had[who] : $1 == "Paid" ? paid[who] : owed[who]), who)
      }
    }
  ' repaid -
}

check 200 5000
check 3 10

cp party.csv original
code=0
"$PROGRAM" - --statement -o party.csv < party.csv 2> complaint || code=$?
cmp party.csv original
test "$code" = 2

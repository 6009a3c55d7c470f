#!/bin/sh
# Draws a long holiday and a big wedding, and checks in pence that the repayments square everybody.
set -eu

check() {
  people=$1 bills=$2
  shift 2

  # Each bill divides exactly, so that the balances can be worked out here.
  awk -v people="$people" -v bills="$bills" -v uneven="${uneven:-}" 'BEGIN {
    print "what,amount,paid by,shared by"
    for (bill = 0; bill < bills; bill++) {
      payer = bill * 7 % people; share = 13 + bill * 7919 % 2000; total = 0; sharers = ""
      for (person = 0; person < people; person++) {
        if ((person + 1) * (bill + 3) % 5 == 1) continue
        owed = share; mark = ""
        if (uneven && person % 3 == 1) { owed = share * (person % 4); mark = " x" person % 4 }
        if (uneven && person % 3 == 2) { owed = 100 * person; mark = " = " person }
        sharers = sharers "P" person mark ";"; total += owed; balance[person] -= owed
      }
      balance[payer] += total
      printf "Thing %d,%d.%02d,P%d,%s\n", bill, total / 100, total % 100, payer, sharers
    }
    for (person in balance) print "P" person, balance[person] > "balances"
  }' > party.csv

  timeout 50 "$PROGRAM" party.csv -o party.svg "$@" 2> repayments
  test "$(tail -n 1 party.svg)" = '</svg>'
  test "$(grep -c ' paid [0-9,.]*</title>' party.svg)" = "$bills"
  awk 'NF == 2 { balance[$1] = $2 }
    NF == 4 { gsub(/[,.]/, "", $4); balance[$1] += $4; balance[$3] -= $4 }
    END { for (person in balance) if (balance[person] != 0) { print person " is not square"; exit 1 } }
  ' balances repayments
}

check 10 400
check 120 6

# The file never names the last ten guests, who must neither pay nor be paid.
check 120 6 --guests "$(seq -f 'P%g' 0 129)"
grep -q '130 friends' party.svg

uneven=yes
check 10 400
grep -q 'split unevenly' party.svg
check 120 6

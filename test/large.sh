#!/bin/sh
# Settles a million forms with the built program, $PROGRAM, and checks the rules on what it prints.
set -eu
scratch="$(mktemp -d)"
trap 'rm -rf "$scratch"' EXIT
cd "$scratch"

# Each holder has two forms, and one holder in five is small. Amounts are compared in cents.
awk 'BEGIN {
  print "holder,shares" > "register.csv"
  print "form,holder,shares,ask,minimum" > "forms.csv"
  for (form = 0; form < 1000000; form++) {
    holder = (form * 7919) % 500000
    shares = holder % 5 == 0 ? 1 + form % 49 : 50 + form % 1999
    minimum = form % 3 == 0 ? 1 + form % shares : ""
    printf "h%d,%d\n", holder, shares > "register.csv"
    printf "f%d,h%d,%d,%d.%02d,%s\n", form, holder, shares, 10 + (form % 7 == 0), form % 2, minimum > "forms.csv"
  }
}'

"$PROGRAM" register.csv forms.csv --budget 2000000000 --seed 7 > result.csv

paste -d, forms.csv result.csv | awk -F, '
  function cents(amount) { sub(/\./, "", amount); return amount + 0 }
  function check(holds, rule) { if (!holds) { print "line " NR ": " rule; failed = 1; exit 1 } }
  NR > 1 {
    check($1 == $6, "rows are in the order of the forms")
    check($12 + $13 == $3, "shares are sold or returned")
    check($8 == "false" || (substr($2, 2) % 5 == 0 && $13 == 0), "priority is for small holders, who sell it all")
    spent += cents($15)
    if ($12 > 0) {
      if (price == "") price = cents($14)
      check(cents($14) == price && price >= cents($4), "there is one price, at or above the ask")
      check(cents($15) == $12 * price, "the payment is for the shares sold")
      check($12 >= $5 + 0, "the minimum is met")
    }
  }
  END {
    if (failed) exit 1
    check(NR == 1000001, "every form is answered")
    check(spent <= 200000000000 && spent > 200000000000 - price, "the budget is spent, and no more")
  }'

# The same rows in another order get the same answers.
export LC_ALL=C
for sheet in register forms; do
  { head -n 1 $sheet.csv; tail -n +2 $sheet.csv | sort -r; } > $sheet-reordered.csv
done

"$PROGRAM" register-reordered.csv forms-reordered.csv --budget 2000000000 --seed 7 > reordered.csv
sort result.csv > expected.csv
sort reordered.csv | cmp expected.csv -

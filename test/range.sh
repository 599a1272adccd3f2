#!/bin/sh
# Has the built program, $PROGRAM, report on a million forms at 300 announced prices. It takes
# seconds, and would take many minutes if it settled at each price or went through a wide range.
set -eu
scratch="$(mktemp -d)"
trap 'rm -rf "$scratch"' EXIT
cd "$scratch"

# One form in ten has a minimum, and one in five has priority. The asks run from 9.90 to 13.08, and
# a few are `any`. The budget is oversubscribed at most of the prices.
awk 'BEGIN {
  print "form,holder,shares,ask,minimum"
  for (form = 0; form < 1000000; form++) {
    cents = 990 + (form * 7919) % 319
    ask = form % 97 == 0 ? "any" : sprintf("%d.%02d", int(cents / 100), cents % 100)
    shares = form % 5 == 1 ? 50 : 100 + form % 1999
    printf "f%d,h%d,%d,%s,%s\n", form, form, shares, ask, form % 10 == 0 ? 1 + form % shares : ""
  }
}' > forms.csv
cut -d, -f2,3 forms.csv > register.csv

run() { timeout 120 "$PROGRAM" register.csv "$@" --budget 1000000000 --seed 1; }

run forms.csv --lowest 10 --highest 12.99 --report > report.csv 2> totals
test "$(wc -l < report.csv)" -eq 301

# The chosen row is what's bought and spent. No row buys more, and no lower one as many.
awk -F, '
  NR > 1 && $3 > most { most = $3; best = NR }
  $6 == "true" { chosen = chosen NR; print "bought " $3 " shares at " $1 " for " $4 }
  END { if (chosen != best "") exit 1 }' report.csv > chosen
sed 's/, leaving.*//; s/,//g' totals | diff chosen -

# Without the forms that are out of range, the report is the same. It's also the same for a range of
# nearly 10^14 prices, since no form is entered at the others.
awk -F, 'NR == 1 || $4 == "any" || $4 < 13' forms.csv > fewer.csv
test "$(wc -l < fewer.csv)" -lt 980000
run fewer.csv --lowest 10 --highest 1000000000000 --report 2> /dev/null | cmp report.csv -

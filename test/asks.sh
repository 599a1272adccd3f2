#!/bin/sh
# Has the built program, $PROGRAM, find the price of a million forms with many different asks. Each
# book takes seconds, and would take many minutes if it were settled in full at every ask.
set -eu
scratch="$(mktemp -d)"
trap 'rm -rf "$scratch"' EXIT
cd "$scratch"

# Each holder holds what they offer. Prints the totals for this budget.
totals() {
  cut -d, -f2,3 forms.csv > register.csv
  timeout 120 "$PROGRAM" register.csv forms.csv --budget "$1" --seed 1 2>&1 > result.csv
}

# No minimums, and 100 shares at each cent from 0.01 to 10000.00.
awk 'BEGIN {
  print "form,holder,shares,ask,minimum"
  for (form = 1; form <= 1000000; form++) {
    printf "f%d,h%d,100,%d.%02d,\n", form, form, int(form / 100), form % 100
  }
}' > forms.csv
totals 250000000000 > totals
echo "bought 50,000,000 shares at 5000.00 for 250000000000.00, leaving 0.00" | diff - totals

# One form in ten has a minimum, and no ask can be skipped. Each of the 300 asks has an offer that
# would take the whole budget or nothing, and is withdrawn. The other forms, which have all the asks
# but the last, are bought in full, and half of them have priority.
awk 'BEGIN {
  print "form,holder,shares,ask,minimum"
  for (form = 0; form < 1000000; form++) {
    ask = 1000 + (form < 300 ? form : form % 299)
    shares = form < 300 ? int(1000000000000 / ask) : form % 2 ? 50 : 150
    minimum = form < 300 || form % 10 == 0 ? shares : ""
    printf "f%d,h%d,%d,%d.%02d,%s\n", form, form, shares, int(ask / 100), ask % 100, minimum
  }
}' > forms.csv
totals 10000000000 > totals
echo "bought 99,970,000 shares at 12.98 for 1297610600.00, leaving 8702389400.00" | diff - totals

#!/bin/sh
# Has the built program, $PROGRAM, trim a million forms, and compares that with correcting them.
set -eu
scratch="$(mktemp -d)"
trap 'rm -rf "$scratch"' EXIT
cd "$scratch"

# One holder sends half the forms, and the others two each. The asks never fall, so each holding
# goes to its holder's forms in the order listed. The corrected file has just what's left of them.
# One form in ten has a minimum, and is passed over if the rest of the holding is less than that.
awk 'BEGIN {
  print "holder,shares" > "register.csv"
  print "form,holder,shares,ask,minimum" > "forms.csv"
  print "form,holder,shares,ask,minimum" > "corrected.csv"
  print "trimmed" > "trimmed"
  for (form = 1; form <= 1000000; form++) {
    holder = form % 2 ? 250000 : (form / 2 * 7919) % 250000
    if (!(holder in rest)) {
      rest[holder] = form % 2 ? 40000000 : holder % 500
      printf "h%d,%d\n", holder, rest[holder] > "register.csv"
    }

    shares = 1 + form % 199
    left = shares < rest[holder] ? shares : rest[holder]
    minimum = form % 10 == 0 ? 1 + form % shares : 0
    if (left > 0 && left < minimum) { left = 0; passed_over++ }
    rest[holder] -= left
    terms = sprintf("10.%02d,%s", int(form / 100000), minimum ? minimum : "")
    printf "f%d,h%d,%d,%s\n", form, holder, shares, terms > "forms.csv"
    if (left) printf "f%d,h%d,%d,%s\n", form, holder, left, terms > "corrected.csv"
    print shares - left > "trimmed"
  }

  if (passed_over < 1000) exit 1
}'

run() { timeout 120 "$PROGRAM" register.csv "$@" --budget 600000000 --seed 1; }

run corrected.csv > expected.csv 2> expected-totals
run forms.csv --trim > result.csv 2> totals
diff expected-totals totals
cut -d, -f11 result.csv | cmp trimmed -
grep -v ',void,' result.csv | cut -d, -f1-10 | cmp expected.csv -

# The same forms, listed backward, get the same report.
{ head -n 1 forms.csv; tail -n +2 forms.csv | tac; } > backward.csv
run corrected.csv --report > report.csv 2> /dev/null
run backward.csv --trim --report 2> /dev/null | cmp report.csv -

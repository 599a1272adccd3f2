#!/bin/sh
# Runs README.md's examples through the built program, $PROGRAM.
set -eu
example="$PWD/example"
scratch="$(mktemp -d)"
trap 'rm -rf "$scratch"' EXIT
cd "$scratch"

"$PROGRAM" "$example/register.csv" "$example/forms.csv" --budget 10600 --seed 1 > out 2> err
diff "$example/result.csv" out
echo "bought 1,060 shares at 10.00 for 10600.00, leaving 0.00" | diff - err

"$PROGRAM" "$example/register.csv" "$example/forms.csv" --budget 10600 --seed 1 --report > out 2> totals
diff "$example/report.csv" out
diff err totals

# Nobody offers too much, so --trim only adds its column.
"$PROGRAM" "$example/register.csv" "$example/forms.csv" --budget 10600 --seed 1 --trim > out 2> totals
sed '1s/$/,trimmed/; 2,$s/$/,0/' "$example/result.csv" | diff - out
diff err totals

# README.md's example of trimming.
"$PROGRAM" "$example/trim/register.csv" "$example/trim/forms.csv" --budget 10000 --seed 1 --trim > out 2> err
diff "$example/trim/result.csv" out
echo "bought 500 shares at 10.50 for 5250.00, leaving 4750.00" | diff - err

#!/bin/sh
# Runs README.md's example through the built program, $PROGRAM. It runs in an empty folder.
set -eu
example="$(dirname "$0")/../example"

"$PROGRAM" "$example/register.csv" "$example/forms.csv" --budget 10600 --seed 1 > out 2> err
diff "$example/result.csv" out
echo "bought 1,060 shares at 10.00 for 10600.00, leaving 0.00" | diff - err

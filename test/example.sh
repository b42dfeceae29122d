#!/bin/sh
# Runs the built program, $PROGRAM, on the example meet.
set -eu
meet="$(dirname "$0")/../examples/invitational.json"

# Chase Ada scores best, and Bea runs out near the first mile.
"$PROGRAM" compare "$meet" > report
diff "$(dirname "$0")/example_compare.txt" report

# The report is the same on one core as on many.
"$PROGRAM" compare "$meet" --races 100 > many
STET_CORES=1 "$PROGRAM" compare "$meet" --races 100 > one
diff many one
[ "$(grep -c '^Target splits: ' many)" = 4 ]

# Waiting for the slowest runner costs points when there's no wind to shelter from.
grep -v '"wind"' "$meet" > calm.json
"$PROGRAM" compare calm.json --races 100 > calm
awk '/^Own pace +[0-9]/ { own = $3 } /^Team pack +[0-9]/ { pack = $3 } END { exit !(own > 0 && pack > own + 3) }' calm

# A close runner-up that's steadily worse doesn't make a winner of one of two plans that are level.
sed -e 's/12 mph/11 mph/' -e '/Team pack/s/1 mi/1100 m/' -e '/Middle pack/d' \
  -e '/Chase Ada/s/{.*/{"name": "Rest Gwen", "rests": ["Gwen"]}/' "$meet" > close.json
"$PROGRAM" compare close.json > close
diff "$(dirname "$0")/example_too_close.txt" close

# Each printed score is the sum of the places printed for that team's runners.
"$PROGRAM" race "$meet" --number 3 > sheet
awk -F '  +' '
  { sub(/^ +/, "") }
  /^Race / { race++ }
  NF == 4 && $3 ~ /^[0-9]+$/ { scores[race, $2] = $3; teams++ }
  NF == 5 && $2 ~ /^[0-9]+$/ { sums[race, $4] += $2 }
  END { for (key in scores) if (scores[key] != sums[key]) exit 1; exit teams != 20 }
' sheet

code=0
echo '{}' > empty.json
"$PROGRAM" compare empty.json > out 2> err || code=$?
[ "$code" = 1 ]
[ ! -s out ]
grep -q 'is needed' err

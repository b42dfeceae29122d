#!/bin/sh
# Checks that README.md's examples run as shown, with the built program, $PROGRAM. example.sh and
# suggest.sh have the invitational's report and its suggested plan.
set -eu
top="$(dirname "$0")/.."

# Its meet file gives its verdict.
sed -n '/^```json$/,/^```$/p' "$top/README.md" | grep -v '^```' > dual.json
"$PROGRAM" compare dual.json > report
grep -qxF "    $(grep 'scores best' report)" "$top/README.md"

# An easy trial leaves Gwen 15 m of reserve, and she runs out at her own pace.
sed '/Gwen/s/\["/["1600 m in 6:55", "/' "$top/examples/invitational.json" > easy.json
"$PROGRAM" compare easy.json > report
grep -q '^Gwen .*/mi  *15 m$' report
sed -n '/^Target splits: Own pace$/,/^$/p' report | grep -q '^Gwen .* on 42% of days$'

# A sprint takes a minute off a 5 km.
alone_with() {
  cat > alone.json <<END
{"our_team": "North", "scoring": {"scorers": 1, "displacers": 0, "tiebreaks": []},
"variation": {"speed_percent": 0, "reserve_percent": 0},
"course": {"profile": [{"at": "0 m", "elevation": "0 m"}, {"at": "5 km", "elevation": "0 m"}]},
"teams": [{"name": "North", "runners": [{"trials": [$1]}]}], "plans": [{"name": "Own pace"}]}
END
  "$PROGRAM" compare alone.json --races 1
}

alone_with '"1600 m in 5:45"' | grep -q ' 19:43 '
alone_with '"400 m in 1:10", "1600 m in 5:45"' | grep -q ' 18:44 '

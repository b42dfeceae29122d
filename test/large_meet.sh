#!/bin/sh
# Times the built program on a very large invitational: 60 teams of 7, on a profile with a point
# every 5 m. Set RACES to run more than a few.
set -eu
races=${RACES:-20}

awk 'BEGIN {
  print "{\"our_team\": \"T0\", \"wind\": {\"speed\": \"10 mph\", \"from\": \"W\"},"
  print "\"scoring\": {\"scorers\": 5, \"displacers\": 2, \"tiebreaks\": [\"head_to_head\"]},"
  print "\"plans\": [{\"name\": \"Own\"}, {\"name\": \"Pack\", \"packs\": [{\"until\": \"1 mi\"}]}],"
  print "\"course\": {\"narrows\": [{\"from\": \"200 m\", \"to\": \"5 km\", \"abreast\": 8},"
  print "{\"from\": \"600 m\", \"to\": \"700 m\", \"abreast\": 1}], \"profile\": ["
  for (at = 0; at <= 5000; at += 5)
    printf "%s{\"at\": \"%d m\", \"elevation\": \"%.2f m\", \"heading\": \"%s\"}\n",
      (at ? "," : ""), at, 10 * sin(at / 200), (at < 2500 ? "W" : "E")
  print "]}, \"teams\": ["
  for (team = 0; team < 60; team++) {
    printf "%s{\"name\": \"T%d\", \"runners\": [", (team ? "," : ""), team
    for (runner = 0; runner < 7; runner++) {
      time = 1080 + 5 * team + 31 * runner
      printf "%s{\"trials\": [\"5 km in %d:%02d\"]}", (runner ? "," : ""), time / 60, time % 60
    }
    print "]}"
  }
  print "]}"
}' > meet.json

start=$(date +%s)
"$PROGRAM" compare meet.json --races "$races" > out
grep -q '420 runners in 60 teams' out
grep -q 'Target splits: Pack' out
echo "$races races of 420 runners under 2 plans took $(( $(date +%s) - start )) s"

# With two of ours resting, the other 418 are on that plan's sheet.
sed 's/"name": "Pack",/& "rests": ["#7", "#2"],/' meet.json > resting.json
"$PROGRAM" compare resting.json --races "$races" > out
grep -qx 'Resting: #2, #7' out
"$PROGRAM" race resting.json > sheet
[ "$(grep -c ':[0-9][0-9]\.[0-9]$' sheet)" = $((420 + 418)) ]

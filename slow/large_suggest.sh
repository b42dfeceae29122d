#!/bin/sh
# Times a search in the meet of 420 runners that test/large_meet.sh writes. It takes minutes, so run
# it by hand, in an empty folder, with the built program's path in PROGRAM.
set -eu
"$(dirname "$0")/../test/large_meet.sh"

start=$(date +%s)
"$PROGRAM" suggest meet.json > out
grep -q '420 runners in 60 teams' out
head -n 2 out
echo "the search and its report took $(( $(date +%s) - start )) s"

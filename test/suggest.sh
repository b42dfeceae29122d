#!/bin/sh
# Has the built program, $PROGRAM, suggest a plan for the example meet, and pastes it in.
set -eu
meet="$(dirname "$0")/../examples/invitational.json"

# It finds the README's plan, and not the one that empties Gwen.
"$PROGRAM" suggest "$meet" --races 100 > suggested
sed -n 2p suggested > plan
echo '{"name": "Suggested", "packs": [{"runners": ["Ada", "Bea", "Cleo", "Dara", "Esme"], "pacer": "Cleo", "until": "1 mi"}]}' | diff - plan

# With that line pasted after the last plan, compare prints the rest.
sed "/Chase Ada/s/\$/, $(cat plan)/" "$meet" > pasted.json
"$PROGRAM" compare pasted.json --races 100 > compared
sed 1,3d suggested | diff - compared

#!/bin/sh
# Runs the built program, $PROGRAM, on the example resort.
set -eu
example=$(dirname "$0")/../examples/alp-sura.json

"$PROGRAM" check "$example" | grep -F 'Alp Sura: 4 lifts'

# The days run on several cores, which mustn't change the report.
"$PROGRAM" compare "$example" > first
"$PROGRAM" compare "$example" > second
diff first second
grep -F 'attendants: Fills chairs. Shortens the queues.' first

# A change that isn't meant to affect the example leaves its comparison and every move as they are.
diff "$(dirname "$0")/data/compare/alp-sura.compare.txt" first
while read -r plan checksum; do
  "$PROGRAM" moves "$example" --plan "$plan" | cksum | grep -Fx "$checksum"
done <<'END'
today 2094132516 5004727
singles-at-sattel 2414610141 5873208
singles 1984206890 7189955
attendants 1765126999 8001218
peak 1161119098 6839752
END

# Four attendants cover the lifts' opening hours, and two work four hours and a little overtime.
grep -E '^attendants +28\.5 ' first
grep -E '^peak +8\.1 ' first

# These guests need two lifts to get back from the village, and the signs are too late to warn them.
sed -e 's/"station": "Dorf"/"station": "Sattel"/' -e 's/"16:15"/"14:00"/' \
  -e 's/"delay_minutes": 5/"delay_minutes": 600/' "$example" > high.json

# Every guest's day ends exactly once, and the report counts the same stranded guests as the moves.
for resort in "$example" high.json; do
  "$PROGRAM" moves "$resort" > moves.csv
  awk -F, '$5 == "home" || $5 == "stranded" { print $2 }' moves.csv | sort -n > ended
  seq 2500 | diff - ended
done

stranded=$(grep -c ',stranded,' moves.csv)
"$PROGRAM" day high.json | grep -Fx "Stranded by closing times: $stranded guests"

# In the example itself, the last queues are carried and everyone gets home.
"$PROGRAM" day "$example" | grep -Fx 'Nobody was stranded.'

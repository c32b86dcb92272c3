#!/bin/sh
# Runs the built program, $PROGRAM, on the example resort.
set -eu
example=$(dirname "$0")/../examples/alp-sura.json

"$PROGRAM" check "$example" | grep -F 'Alp Sura: 4 lifts'

# The days run on several cores, which mustn't change the report.
"$PROGRAM" compare "$example" > first
"$PROGRAM" compare "$example" > second
diff first second
grep -F 'attendants: Fills chairs. Shortens the queues.' first

# Every guest's day ends exactly once, and the report counts the same stranded guests as the moves.
"$PROGRAM" moves "$example" > moves.csv
awk -F, '$5 == "home" || $5 == "stranded" { print $2 }' moves.csv | sort -n > ended
seq 2500 | diff - ended
stranded=$(grep -c ',stranded,' moves.csv)
"$PROGRAM" day "$example" | grep -Fx "Stranded by closing times: $stranded guests"

#!/bin/sh
# Runs the built program, $PROGRAM, on the example resort.
set -eu
example=$(dirname "$0")/../examples/alp-sura.json

"$PROGRAM" check "$example" | grep -F 'Alp Sura: 4 lifts'

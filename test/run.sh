#!/bin/sh
# Runs the built program, $PROGRAM, as a gardener would.
set -eu

printf '500 1000\n500 61000000\n' > capture.txt
"$PROGRAM" inspect capture.txt | grep -q '2 pulses in 0:01:01'

#!/bin/sh
# Runs the built program, $PROGRAM, as a gardener would.
set -eu

for code in pulse-width gap-width transitions; do
  "$PROGRAM" simulate --code $code > capture.txt
  "$PROGRAM" inspect capture.txt > out
  grep -q "code: $code, in frames of 36 bits" out
done

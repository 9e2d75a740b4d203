#!/bin/sh
# Streams a year of one probe's pulses, about 870 MB, and a line of 200 MB, through the program.
set -eu

"$PROGRAM" simulate > hour.txt
"$PROGRAM" learn hour.txt 0:00:00=71 0:10:00=66 0:50:00=46 > table.txt

"$PROGRAM" simulate --minutes 525600 --damage 0 | "$PROGRAM" decode table.txt > year.csv
test "$(wc -l < year.csv)" = 525601
test "$(tail -n 1 year.csv)" = 8759:59:00,84,5,5

{ printf '#'; head -c 200000000 /dev/zero; echo; cat hour.txt; } |
  "$PROGRAM" decode table.txt > hour.csv
sed '1,/^$/d' table.txt | cmp - hour.csv

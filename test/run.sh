#!/bin/sh
# Runs the built program, $PROGRAM, as a gardener would.
set -eu

# Checks that each line of a log is what the display showed, that no burst is logged twice, and
# that at least 95% are logged.
check_log() {
  sed -n 's/^# display: //p' "$1" | sort > shown
  awk -F, 'NR > 1 { print $2 "@" $1 "=" $3 }' "$2" | sort > logged
  test -z "$(comm -13 shown logged)"
  test $(($(wc -l < logged) * 100)) -ge $(($(wc -l < shown) * 95))
}

for code in pulse-width gap-width transitions; do
  # The table comes from an hour, and is then used on ten days with other noise, through a pipe.
  "$PROGRAM" simulate --code $code --probes 3 > hour.txt
  "$PROGRAM" learn hour.txt beans@0:00:00=71 leeks@0:10:20=43 squash@0:00:40=33 > table.txt
  grep -qx "code       $code" table.txt
  sed '1,/^$/d' table.txt > hour.csv
  check_log hour.txt hour.csv

  "$PROGRAM" simulate --code $code --probes 3 --minutes 14400 --seed 2 | tee days.txt |
    "$PROGRAM" decode table.txt > days.csv
  check_log days.txt days.csv
done

# Codes are only tried on a sample of a long capture. Here the probe isn't heard until late, and its
# sync pulses make the likeliest code a wrong one.
{
  yes 50 200000 | head -n 3000000
  "$PROGRAM" simulate --code pulse-width --minutes 600 |
    awk '{ print } /^[0-9]/ && $2 > 7000 { for (n = 0; n < 20; n++) print "3000 3000" }'
} > late.txt
"$PROGRAM" inspect late.txt > seen
grep -qx 'code: pulse-width, in frames of 36 bits' seen

# A pipe can't be read twice, so it's refused without waiting for its end.
status=0
yes 500 1000 | timeout 60 "$PROGRAM" learn /dev/stdin 0:00:00=71 2> err || status=$?
test $status = 1
grep -q 'save it in a file first' err

status=0
cat hour.txt | "$PROGRAM" learn /dev/stdin 0:00:00=71 2> err || status=$?
test $status = 1
grep -q 'save it in a file first' err

status=0
"$PROGRAM" inspect . 2> err || status=$?
test $status = 2
grep -q folder err

# A table that never ends is refused, whether it's one line or many. A program that kept it all
# would reach the end of these 300 MB, and so would let the writer leave its mark.
for filler in 'cat /dev/zero' 'yes 500 1000' 'yes probe beans 1'; do
  status=0
  { sed '/^$/,$d' table.txt; $filler | head -c 300000000 && touch read-it-all; } |
    "$PROGRAM" decode /dev/stdin hour.txt 2> err || status=$?
  test $status = 1
  test ! -e read-it-all
done

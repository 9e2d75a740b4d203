#!/bin/sh
# Measures the peak memory of each command, on an hour and on the largest inputs. It needs GNU time
# and 2 GB of disk, and the gate doesn't run it. Usage: slow/memory.sh PROGRAM
set -eu

program=$(realpath "$1")
folder=$(mktemp -d)
trap 'rm -r "$folder"' EXIT
cd "$folder"

# Takes a limit in KB, the exit code to expect, and a command.
measure() {
  limit=$1 expected=$2 status=0
  shift 2
  env time -q -f %M -o peak "$program" "$@" > /dev/null 2>&1 || status=$?
  echo "$(cat peak) KB: $*"
  test $status = "$expected"
  test "$(cat peak)" -le "$limit"
}

readings='0:00:00=71 0:10:00=66 0:50:00=46'
named=$(printf 'beans@%s ' $readings)
"$program" simulate > hour
"$program" learn hour $readings > table 2> /dev/null
"$program" simulate --minutes 525600 > year
{ cat hour; printf '#'; head -c 300000000 /dev/zero; } > long-comment

# This has no silence, so its millions of copies are all one burst.
{ cat hour; awk 'NF == 2 && $2 > 100000 { $2 = 4000 } /^[0-9]/' year | head -n 30000000; } > long-burst

for capture in hour year long-comment long-burst; do
  measure 2048 0 decode table $capture
  measure 2048 0 learn $capture $readings
  measure 2048 0 inspect $capture
  measure 2048 0 inspect $capture --id-bits 8
  measure 2048 0 learn $capture --glance --id-bits 8 $named
done

# With 36 bits for an id, the year has thousands of senders.
measure 2048 0 inspect year --id-bits 36
measure 2048 1 learn year --glance --id-bits 36 beans@8759:59:00=84

# Four widths of pulse and five of gap give the most codes to try.
for pulse in '100 100' '200 250' '1500 8000'; do yes "$pulse" | head -n 1000; done |
  cat hour - > many-widths
measure 2048 0 learn many-widths $readings

# Mostly hiss, which gets a second survey and has several signals rehearsed.
awk 'BEGIN { for (n = 0; n < 30000000; n++) print 20 + int(981 * rand()), 20 + int(981 * rand()) }' |
  cat hour - > hiss
measure 2048 0 learn hiss $readings

# A table of the shortest lines costs the most for its 256 KB.
head -c 300000000 /dev/zero > one-line
{ head -n 1 table; yes x | head -c 300000000; } > many-lines
measure 2048 1 decode one-line hour
measure 8192 1 decode many-lines hour

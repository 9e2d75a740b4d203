#!/bin/sh
# Runs the built program, $PROGRAM, on the README's glance and on the most senders that it allows.
set -eu

"$PROGRAM" simulate --probes 3 > garden.txt
"$PROGRAM" learn garden.txt beans@0:00:00=71 leeks@0:10:20=43 squash@0:00:40=33 > probes.txt
"$PROGRAM" learn garden.txt --glance --id-bits 8 beans@0:05:50=69 leeks@0:05:50=46 squash@0:05:50=31 |
  cmp - probes.txt

# Takes a number of probes, which send two seconds apart and all show 100. Their frames are of the
# largest size, with a byte of id, a byte of moisture and then any bits.
write_rain() {
  awk -v probes="$1" 'BEGIN {
    for (id = 0; id < probes; id++) {
      left = 2000000
      for (at = 0; at < 256; at++) {
        bit = at < 16 ? int((id * 256 + 100) / 2 ^ (15 - at)) % 2 : rand() < 0.5
        print 500, 1000 + 1000 * bit
        left -= 1500 + 1000 * bit
      }
      print 500, left - 500
    }
  }' > rain.txt
}

# Takes the seconds allowed, the exit code to expect, and the readings.
glance() {
  seconds=$1 expected=$2 status=0
  shift 2
  timeout "$seconds" "$PROGRAM" learn rain.txt --glance --id-bits 8 "$@" > out 2> err || status=$?
  test $status = "$expected"
}

write_rain 20
glance 5 3 $(seq -f 'bed%g@0:00:40=100' 20)
test "$(grep -cE 'could be 00000000( or [01]{8}){19}$' err)" = 20
glance 5 1 $(seq -f 'bed%g@0:00:40=100' 21)
grep -q 'no field' err

write_rain 256
glance 60 3 $(seq -f 'bed%g@0:08:32=100' 256)
test "$(grep -c 'could be 00000000 or .* or 11111111$' err)" = 256
glance 60 1 $(seq -f 'bed%g@0:08:32=100' 257)
grep -q 'no field' err

# Each bed is read just after its probe first sends, so it's only settled by all those before it.
glance 60 0 $(seq 255 -1 0 | awk '{ printf "bed%d@0:%02d:%02d=100\n", $1, $1 / 30, $1 % 30 * 2 }')
test "$(sed -n 's/^0:.*,bed\([0-9]*\),100,1,1$/\1/p' out)" = "$(seq 0 255)"

# The same, on a display that shows 20 less than is sent.
glance 60 0 --zero 20 $(seq 255 -1 0 | awk '{ printf "bed%d@0:%02d:%02d=80\n", $1, $1 / 30, $1 % 30 * 2 }')
test "$(sed -n 's/^0:.*,bed\([0-9]*\),80,1,1$/\1/p' out)" = "$(seq 0 255)"
sed '1,/^$/d' out > log
"$PROGRAM" decode out rain.txt | cmp - log

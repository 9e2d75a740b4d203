#!/bin/sh
# Learns a probe from captures that are nearly all hiss, of up to 17 million pulses.
set -eu

# Takes a code and some readings. The capture in hiss.txt has to give the log that quiet.txt does.
check_is_learned() {
  code=$1
  shift
  "$PROGRAM" learn quiet.txt "$@" > quiet.out
  "$PROGRAM" learn hiss.txt "$@" > hiss.out
  grep -qx "code       $code" hiss.out
  grep -qx 'frame-bits 36' hiss.out
  sed '1,/^time/d' quiet.out > log
  sed '1,/^time/d' hiss.out | cmp - log
}

# Each awk has its own rand(), so this makes the same hiss everywhere.
draw='function draw() { seed = seed * 48271 % 2147483647; return seed / 2147483647 } BEGIN { seed = 1 }'

# Each silence is filled with widths of 20 to 1,000 us.
for code in pulse-width gap-width transitions; do
  "$PROGRAM" simulate --code $code --damage 0 --minutes 20 > quiet.txt
  awk "$draw"'
    !/#/ {
      on = $1; left = $2; gap = 20000
      while (left - gap > 50000) {
        print on, gap
        on = 20 + int(981 * draw()); left -= gap + on; gap = 20 + int(981 * draw())
      }
      print on, left
    }' quiet.txt > hiss.txt
  check_is_learned $code 0:00:00=71 0:10:00=66 0:18:00=62
  test "$(wc -l < log)" = 20
done

# The probe sends each half hour for twelve hours. The other minutes have widths of 16 us to 16 ms.
"$PROGRAM" simulate --damage 0 --minutes 720 |
  awk '/#/ { sends = minute++ % 30 == 10; if (!sends) print 0, 60000000 } sends' > quiet.txt
awk "$draw"'
  $1 != "0"
  $1 == "0" {
    for (left = $2; left > 50000; left -= on + off) {
      on = int(2 ^ (4 + 10 * draw())); off = int(2 ^ (4 + 10 * draw()))
      print on, off
    }
    print 50, left - 50
  }' quiet.txt > hiss.txt
check_is_learned gap-width 0:10:00=66 0:40:00=51 1:10:00=36
test "$(wc -l < log)" = 24

#!/bin/sh
# Checks what the built program, $PROGRAM, does when its output can't be written.
set -eu

if [ ! -w /dev/full ]; then
  echo "there's no /dev/full" > "$SKIP_FILE"
  exit 0
fi

# The command has to stop with 101 and say why, and mustn't say that it logged anything.
check_stops() {
  status=0
  timeout 20 "$PROGRAM" "$@" > /dev/full 2> err || status=$?
  echo "$*: exit code $status: $(cat err)"
  test $status = 101
  test "$(cat err)" = "pulsecode: output was lost: the disk is full"
}

"$PROGRAM" simulate > hour.txt
readings='0:00:00=71 0:10:00=66 0:50:00=46'
"$PROGRAM" learn hour.txt $readings > table.txt

# A live stream never ends, so the loss can't wait for the exit.
"$PROGRAM" simulate --minutes 1000000000 | check_stops decode table.txt

check_stops decode table.txt hour.txt
check_stops decode table.txt /dev/null
check_stops learn hour.txt $readings
check_stops inspect hour.txt
check_stops simulate --minutes 1
check_stops simulate --minutes 1000000000

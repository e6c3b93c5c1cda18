#!/bin/sh
# Changes a plan's file while $PROGRAM is checking it. The report is too long for a pipe to hold, so
# the check can't end before the change is made.
set -eu

write_plan() {
  awk 'BEGIN {
    print "margin 5\nslot A 10 0 10 10\nlabware plate A 14.4\nstart 0 5 1"
    for (i = 0; i < 10000; i++) print "move 30 5 1\nmove 0 5 1"
  }' > plan
  touch -t 202001010000 plan  # So the change shows, however coarse the disk's clock is.
}

by_name() { "$PROGRAM" plan; }
as_input() { "$PROGRAM" < plan; }

add_a_move() { echo 'move 15 5 1' >> plan; }
change_the_margin() { echo 'margin 9' 1<> plan; }

for check in by_name as_input; do
  for change in add_a_move change_the_margin; do
    write_plan
    { code=0; "$check" 2> err || code=$?; echo "$code" > code; } | {
      read -r _
      "$change"
      cat > out
    }

    if [ "$(cat code)" != 2 ] || ! grep -q changed err || grep -q checked out; then
      echo "$check, $change: expected no verdict, but got exit code $(cat code): $(tail -n 1 out)"
      exit 1
    fi
  done
done

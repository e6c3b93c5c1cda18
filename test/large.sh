#!/bin/sh
# Runs $PROGRAM on a plan that's far longer than a real run: 100 slots, and 100,000 moves across
# them, while a stack grows to 50,000 lids. The lids are 0.001 mm each, so only the last one blocks.
set -eu

awk 'BEGIN {
  print "margin 5"
  for (i = 0; i < 100; i++) {
    print "slot s" i, 140 * (i % 10), 90 * int(i / 10), 127.76, 85.48
    print "labware plate" i, "s" i, 14.4
  }
  print "start -10 -10 69.399"
  for (i = 0; i < 50000; i++) {
    print "move 1400 900 69.399"
    print "lid s55 0.001"
    print "move -10 -10 69.399"
  }
  print "remove_lids s55"
  print "move 1400 900 69.399"
}' > plan

cat > expected <<'END'
line 150202: the move from (1400, 900, 69.399) to (-10, -10, 69.399) collides
  hits plate55 with 50000 lids in slot s55 at (827.76, 530.682, 69.399): needs 69.4 mm
  safe travel height: 69.4 mm
100001 moves checked: 1 would collide
END

code=0
"$PROGRAM" plan > out || code=$?
diff expected out
test "$code" = 1

# Each of 100,000 lids is put down on the head, and they're all gone before it moves.
awk 'BEGIN {
  print "margin 5\nslot A 0 0 9 9\nstart 5 5 5"
  for (i = 0; i < 100000; i++) print "lid A 0.001"
  print "remove_lids A\nmove 20 5 5"
}' > plan

cat > expected <<'END'
line 100003: the placement collides with the head
  hits 100000 lids in slot A at (5, 5, 5): needs 105 mm
1 move checked: 0 would collide; 100000 placements would collide with the head
END

code=0
"$PROGRAM" plan > out || code=$?
tail -n 3 out | diff expected -
test "$(wc -l < out)" -eq 200001
test "$code" = 1

# A deep head picks up and drops tips 25,000 times, and carries each set across 100 stacks. Only its
# last move is too low.
awk 'BEGIN {
  print "margin 5\nhead 4 4 63 4"
  for (i = 0; i < 100; i++) {
    print "slot s" i, 140 * (i % 10), 90 * int(i / 10), 127.76, 85.48
    print "labware rack" i, "s" i, 64.5
  }
  print "start 14 74 119.5"
  for (i = 0; i < 25000; i++) {
    print "pick rack0 50\nmove 1274 884 119.5\ndrop rack99\nmove 14 74 119.5"
  }
  print "pick rack0 50\nmove -4 74 119.5\nmove -4 74 49.999"
}' > plan

cat > expected <<'END'
line 100206: the move from (-4, 74, 119.5) to (-4, 74, 49.999) collides
  carrying 50 mm tips from line 100204
  hits rack0 in slot s0 at (-4, 74, 49.999): needs 119.5 mm
  hits the deck at (-4, 74, 49.999): needs 55 mm
  safe travel height: 119.5 mm
  the move's end is too low as well: raise it to 119.5 mm
50002 moves checked: 1 would collide
END

code=0
"$PROGRAM" plan > out || code=$?
diff expected out
test "$code" = 1

# The head crosses 100 stacks at its ceiling 100,000 times, and one of them is too tall to clear.
# The last move goes above the ceiling, so there's no closing count.
awk 'BEGIN {
  print "margin 5\nceiling 150"
  for (i = 0; i < 100; i++) {
    print "slot s" i, 140 * (i % 10), 90 * int(i / 10), 127.76, 85.48
    print "labware rack" i, "s" i, (i == 55 ? 145.001 : 145)
  }
  print "start -10 -10 150"
  for (i = 0; i < 50000; i++) print "move 1400 900 150\nmove -10 -10 150"
  print "move -10 -10 150.001"
}' > plan

cat > expected <<'END'
line 100203: the move from (1400, 900, 150) to (-10, -10, 150) collides
  hits rack55 in slot s55 at (827.76, 530.682, 150): needs 150.001 mm
  no height up to the ceiling of 150 mm clears this path
deckcheck: line 100204: Z is 150.001 mm, above the ceiling of 150 mm
END

code=0
"$PROGRAM" plan > out 2> err || code=$?
tail -n 3 out | cat - err | diff expected -
test "$(wc -l < out)" -eq 300000
test "$code" = 2

# The head starts across 2,500 stacks, and then makes 100 moves. The plan has lost its last two
# bytes, so there's no closing count.
awk 'BEGIN {
  print "margin 5\nhead 0 500 0 500"
  for (i = 0; i < 2500; i++) {
    print "slot s" i, 10 * (i % 50), 10 * int(i / 50), 10, 10
    print "lid s" i, 10
  }
  print "start 0 0 14.999"
  for (i = 0; i < 2500; i++) print "remove_lids s" i
  for (i = 0; i < 100; i++) print "move 0 0 100"
  printf "move 0 0 10"
}' > plan

awk 'BEGIN {
  print "line 5003: the start collides"
  for (i = 0; i < 2500; i++) print "  hits 1 lid in slot s" i " at (0, 0, 14.999): needs 15 mm"
}' > expected

code=0
"$PROGRAM" plan > out 2> err || code=$?
diff expected out
grep -q 'line 7604: the plan may be cut off' err
test "$code" = 2

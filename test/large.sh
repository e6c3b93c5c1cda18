#!/bin/sh
# Runs $PROGRAM on five plans that are far larger than a real run. They try many lids, many
# placements that collide, many sets of tips, a long report under a ceiling, and a very wide start.
set -eu

# Prints 100 slots in a square, each with labware of this name and height. The one in slot s55, near
# the middle, may be given another height.
full_deck() {
  awk -v name="$1" -v height="$2" -v middle="${3:-$2}" 'BEGIN {
    for (i = 0; i < 100; i++) {
      print "slot s" i, 140 * (i % 10), 90 * int(i / 10), 127.76, 85.48
      print "labware " name i, "s" i, (i == 55 ? middle : height)
    }
  }'
}

# Prints some lines this many times.
repeat() {
  count=$1
  shift
  yes "$(printf '%s\n' "$@")" | head -n "$((count * $#))"
}

# Checks the file `plan`, and expects this exit code and this many lines of report. The report, and
# then any error, have to end with the lines on standard input.
expect_check() {
  cat > expected
  code=0
  "$PROGRAM" plan > out 2> err || code=$?
  cat out err | tail -n "$(($(wc -l < expected)))" | diff expected -
  lines=$(($(wc -l < out)))
  if [ "$code" != "$1" ] || [ "$lines" != "$2" ]; then
    echo "expected exit code $1 and $2 lines, but got $code and $lines"
    exit 1
  fi
}

# The head crosses 100 stacks 100,000 times, while one of them grows to 50,000 lids. The lids are
# 0.001 mm each, so only the last one blocks.
{
  echo 'margin 5'
  full_deck plate 14.4
  echo 'start -10 -10 69.399'
  repeat 50000 'move 1400 900 69.399' 'lid s55 0.001' 'move -10 -10 69.399'
  printf 'remove_lids s55\nmove 1400 900 69.399\n'
} > plan
expect_check 1 4 <<'END'
line 150202: the move from (1400, 900, 69.399) to (-10, -10, 69.399) collides
  hits plate55 with 50000 lids in slot s55 at (827.76, 530.682, 69.399): needs 69.4 mm
  safe travel height: 69.4 mm
100001 moves checked: 1 would collide
END

# Each of 100,000 lids is put down on the head, and they're all gone before it moves.
{
  printf 'margin 5\nslot A 0 0 9 9\nstart 5 5 5\n'
  repeat 100000 'lid A 0.001'
  printf 'remove_lids A\nmove 20 5 5\n'
} > plan
expect_check 1 200001 <<'END'
line 100003: the placement collides with the head
  hits 100000 lids in slot A at (5, 5, 5): needs 105 mm
1 move checked: 0 would collide; 100000 placements would collide with the head
END

# A deep head picks up and drops tips 25,000 times, and carries each set across 100 stacks. Only its
# last move is too low.
{
  printf 'margin 5\nhead 4 4 63 4\n'
  full_deck rack 64.5
  echo 'start 14 74 119.5'
  repeat 25000 'pick rack0 50' 'move 1274 884 119.5' 'drop rack99' 'move 14 74 119.5'
  printf 'pick rack0 50\nmove -4 74 119.5\nmove -4 74 49.999\n'
} > plan
expect_check 1 7 <<'END'
line 100206: the move from (-4, 74, 119.5) to (-4, 74, 49.999) collides
  carrying 50 mm tips from line 100204
  hits rack0 in slot s0 at (-4, 74, 49.999): needs 119.5 mm
  hits the deck at (-4, 74, 49.999): needs 55 mm
  safe travel height: 119.5 mm
  the move's end is too low as well: raise it to 119.5 mm
50002 moves checked: 1 would collide
END

# The head crosses 100 stacks at its ceiling 100,000 times, and one of them is too tall to clear.
# The last move goes above the ceiling, so there's no closing count.
{
  printf 'margin 5\nceiling 150\n'
  full_deck rack 145 145.001
  echo 'start -10 -10 150'
  repeat 50000 'move 1400 900 150' 'move -10 -10 150'
  echo 'move -10 -10 150.001'
} > plan
expect_check 2 300000 <<'END'
line 100203: the move from (1400, 900, 150) to (-10, -10, 150) collides
  hits rack55 in slot s55 at (827.76, 530.682, 150): needs 150.001 mm
  no height up to the ceiling of 150 mm clears this path
deckcheck: line 100204: Z is 150.001 mm, above the ceiling of 150 mm
END

# The head starts across 2,500 stacks, and then makes 100 moves. The plan has lost its last two
# bytes, so there's no closing count.
{
  printf 'margin 5\nhead 0 500 0 500\n'
  for i in $(seq 0 2499); do
    printf 'slot s%d %d %d 10 10\nlid s%d 10\n' "$i" "$((i % 50 * 10))" "$((i / 50 * 10))" "$i"
  done
  echo 'start 0 0 14.999'
  printf 'remove_lids s%d\n' $(seq 0 2499)
  repeat 100 'move 0 0 100'
  printf 'move 0 0 10'
} > plan
expect_check 2 2501 <<END
line 5003: the start collides
$(printf '  hits 1 lid in slot s%d at (0, 0, 14.999): needs 15 mm\n' $(seq 0 2499))
deckcheck: line 7604: the plan may be cut off, since this line has no ending. If it's whole, end the line
END

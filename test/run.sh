#!/bin/sh
# Tests the output and exit codes of the built program, $PROGRAM. It runs in an empty folder.
set -eu

# Runs a command, saves what it prints in the files out and err, and checks its exit code.
expect_exit() {
  expected_code=$1
  shift
  code=0
  "$@" > out 2> err || code=$?
  if [ "$code" != "$expected_code" ]; then
    echo "$*: expected exit code $expected_code, but got $code: $(cat err)"
    exit 1
  fi
}

expect_text() {
  grep -qF -- "$2" "$1" || { echo "expected '$2' in $1, but got: $(cat "$1")"; exit 1; }
}

cat > plan <<'END'
margin 5
slot A 10 0 10 10
labware plate A 14.4
start 0 5 20
move 30 5 20
END
expect_exit 0 "$PROGRAM" plan
expect_text out '1 move checked: all clear'

printf 'lid A 7\nmove 0 5 20\nremove_lids A\nmove 30 5 20\n' >> plan
cat > expected <<'END'
line 7: the move from (30, 5, 20) to (0, 5, 20) collides
  hits plate with 1 lid in slot A at (20, 5, 20): needs 26.4 mm
  safe travel height: 26.4 mm
3 moves checked: 1 would collide
END
expect_exit 1 "$PROGRAM" < plan
diff expected out

# A named pipe is written to while it's read, and that isn't a change to the plan.
mkfifo pipe
{ head -n 3 plan; sleep 0.2; tail -n +4 plan; } > pipe &
expect_exit 1 "$PROGRAM" pipe
wait
diff expected out

expect_exit 2 "$PROGRAM" missing
expect_text err 'no such file or folder'

expect_exit 0 "$PROGRAM" --help
expect_text out usage

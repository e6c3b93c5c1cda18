// Worked plans in which the head stands still, at its start or during a placement.
import server/scenarios
import ../main { all_clear, check, check_file, collides }

test "a head that starts inside lids collides, even if no move meets them" with scenarios {
  input = """
    margin 5
    slot A 0 0 10 10
    lid A 50
    start 5 5 10
    remove_lids A
    move 20 5 10

    """
  expected = """
    line 4: the start collides
      hits 1 lid in slot A at (5, 5, 10): needs 55 mm
    1 move checked: 0 would collide; the start would collide

    """
  expect check(input) == collides(expected)
}

test "a start hits each stack under the head in its slots' order, and the check goes on"
    with scenarios {
  input = """
    margin 5
    head 10 10 0 0
    ceiling 100
    slot C 20 0 10 10
    slot A 0 0 10 10
    slot B 10 0 10 10
    labware hotel C 210
    lid A 30.001
    labware plate B 30
    start 10 5 35
    lid B 1
    move 10 50 35

    """
  expected = """
    line 10: the start collides
      hits hotel in slot C at (10, 5, 35): needs 215 mm
      hits 1 lid in slot A at (10, 5, 35): needs 35.001 mm
    line 11: the placement collides with the head
      hits plate with 1 lid in slot B at (10, 5, 35): needs 36 mm
    line 12: the move from (10, 5, 35) to (10, 50, 35) collides
      hits hotel in slot C at (10, 5, 35): needs 215 mm
      hits 1 lid in slot A at (10, 5, 35): needs 35.001 mm
      hits plate with 1 lid in slot B at (10, 5, 35): needs 36 mm
      no height up to the ceiling of 100 mm clears this path
      the move's start is too low as well: no height up to the ceiling of 100 mm is clear there
    1 move checked: 1 would collide; 1 placement would collide with the head; the start would collide

    """
  expect check(input) == collides(expected)
}

test "nothing collides before the start" with scenarios {
  input = """
    slot A1 0 0 128 86
    lid A1 40
    remove_lid A1
    margin 0
    start 60 40 20
    lid A1 20
    lid A1 1
    remove_lids A1
    move 200 40 20

    """
  expected = """
    line 7: the placement collides with the head
      hits 2 lids in slot A1 at (60, 40, 20): needs 21 mm
    1 move checked: 0 would collide; 1 placement would collide with the head

    """
  expect check(input) == collides(expected)
}

const covered_plate = """
  margin 5
  slot A1 0 0 128 86
  labware plate A1 14.4
  start 200 40 20
  move 60 40 20
  dispense plate
  lid A1 9

  """

const covered_plate_report = """
  line 7: the placement collides with the head
    hits plate with 1 lid in slot A1 at (60, 40, 20): needs 28.4 mm

  """

test "a lid that's put down on the head collides, even if no move meets it" with scenarios {
  (rest, moves) = each(("", "1 move"), ("remove_lid A1\nmove 200 40 20\n", "2 moves"))
  closing = "{moves} checked: 0 would collide; 1 placement would collide with the head\n"
  expect check_file("{covered_plate}{rest}") == collides(covered_plate_report + closing)
}

test "a placement may leave exactly the margin, and no less" with scenarios {
  input = """
    margin 5
    slot A1 0 0 128 86
    labware plate A1 14.4
    start 200 40 28.4
    move 60 40 28.4
    lid A1 9
    lid A1 0.001
    remove_lids A1
    move 200 40 28.4

    """
  expected = """
    line 7: the placement collides with the head
      hits plate with 2 lids in slot A1 at (60, 40, 28.4): needs 28.401 mm
    2 moves checked: 0 would collide; 1 placement would collide with the head

    """
  expect check(input) == collides(expected)
}

test "a placement beside the head, or well below it, is clear" with scenarios {
  input = """
    margin 5
    slot A1 0 0 128 86
    labware plate A1 14.4
    start 200 40 20
    move 128.001 40 20
    lid A1 50
    move 128.001 40 80
    move 60 40 80
    lid A1 10

    """
  expect check(input) == all_clear(moves: 3)
}

test "a placement on an edge is judged by its own slot, and reported among the moves"
    with scenarios {
  input = """
    margin 5
    slot A1 0 0 128 86
    slot A2 128 0 128 86
    start 300 40 30
    move 128 40 30
    labware tips A1 64.5
    lid A2 10
    lid A2 16
    move 128 40 90

    """
  expected = """
    line 6: the placement collides with the head
      hits tips in slot A1 at (128, 40, 30): needs 69.5 mm
    line 8: the placement collides with the head
      hits 2 lids in slot A2 at (128, 40, 30): needs 31 mm
    line 9: the move from (128, 40, 30) to (128, 40, 90) collides
      hits tips in slot A1 at (128, 40, 30): needs 69.5 mm
      hits 2 lids in slot A2 at (128, 40, 30): needs 31 mm
      safe travel height: 69.5 mm
      the move's start is too low as well: raise it to 69.5 mm
    2 moves checked: 1 would collide; 2 placements would collide with the head

    """
  expect check(input) == collides(expected)
}

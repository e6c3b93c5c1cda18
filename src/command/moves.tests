// Worked plans of moves with no tips, and of the heights that are advised for them.
import server/scenarios
import ../main { check, check_file, clear_plan, collides }
import ../printed

test "a move is judged by the lids that are there at its own line" with scenarios {
  input = """
    margin 5
    slot A 10 0 10 10
    labware plate A 14
    start 0 5 26
    move 30 5 26
    lid A 7
    lid A 3
    move 0 5 26
    remove_lid A
    move 30 5 26
    lid A 2
    move 30 5 19
    move 0 5 19
    remove_lids A
    move 30 5 19

    """
  expected = """
    line 8: the move from (30, 5, 26) to (0, 5, 26) collides
      hits plate with 2 lids in slot A at (20, 5, 26): needs 29 mm
      safe travel height: 29 mm
    line 13: the move from (30, 5, 19) to (0, 5, 19) collides
      hits plate with 2 lids in slot A at (20, 5, 19): needs 28 mm
      safe travel height: 28 mm
    6 moves checked: 2 would collide

    """
  expect check_file(input) == collides(expected)
}

test "lids on the bare deck block a path only while they're there" with scenarios {
  input = """
    margin 5
    slot A1 0 0 127.76 85.48
    slot A2 140 0 127.76 85.48
    slot A3 280 0 127.76 85.48
    labware tips A1 64.5
    labware plate A3 14.4
    start 60 40 70
    pick tips
    move 340 40 70
    dispense plate
    lid A2 24
    lid A2 24
    lid A2 24
    move 60 40 70
    pick tips
    remove_lids A2
    move 340 40 70
    dispense plate

    """
  expected = """
    line 14: the move from (340, 40, 70) to (60, 40, 70) collides
      hits 3 lids in slot A2 at (267.76, 40, 70): needs 77 mm
      safe travel height: 77 mm
    3 moves checked: 1 would collide

    """
  expect check(input) == collides(expected)
}

test "the travel height also clears a stack that the move passed over" with scenarios {
  input = """
    margin 5
    slot A 10 0 10 10
    slot C 70 0 10 10
    labware rack A 60
    labware plate C 30
    start 0 5 114
    move 100 5 14

    """
  expected = """
    line 7: the move from (0, 5, 114) to (100, 5, 14) collides
      hits plate in slot C at (80, 5, 34): needs 35 mm
      safe travel height: 65 mm
    1 move checked: 1 would collide

    """
  expect check(input) == collides(expected)
}

test "a hit at negative coordinates is shown to the micrometer, with Z rounded down"
    with scenarios {
  input = """
    margin 0
    slot A -20 -30 10 40
    labware box A 20
    start 0 0 20
    move -30 -10 19

    """
  expected = """
    line 5: the move from (0, 0, 20) to (-30, -10, 19) collides
      hits box in slot A at (-20, -6.667, 19.333): needs 20 mm
      safe travel height: 20 mm
    1 move checked: 1 would collide

    """
  expect check(input) == collides(expected)
}

test "a deep head hits labware that's beside its path" with scenarios {
  input = """
    margin 5
    head 0 0 63 0
    slot A1 0 0 128 86
    slot B1 0 96 128 86
    labware tips A1 64.5
    labware plate B1 14.4
    start 200 149.001 20
    move 60 149.001 20
    dispense plate
    move 200 149.001 20
    move 200 149 20
    move 60 149 20

    """
  expected = """
    line 12: the move from (200, 149, 20) to (60, 149, 20) collides
      hits tips in slot A1 at (128, 149, 20): needs 69.5 mm
      safe travel height: 69.5 mm
      the move's end is too low as well: raise it to 69.5 mm
    4 moves checked: 1 would collide

    """
  expect check_file(input) == collides(expected)
}

test "each side of the head counts, and a diagonal move may pass a corner" with scenarios {
  input = """
    margin 5
    slot A 100 100 100 100
    labware box A 40
    head 1 2 3 4
    start 97.999 150 10
    move 98 150 10
    move 98 150 45
    move 201.001 150 45
    move 201.001 150 10
    move 201.001 203.001 10
    move 0 203.001 10
    move 0 193.999 10
    move 193.999 0 10
    move 150 50 10
    move 150 96 20

    """
  expected = """
    line 6: the move from (97.999, 150, 10) to (98, 150, 10) collides
      hits box in slot A at (98, 150, 10): needs 45 mm
      safe travel height: 45 mm
      the move's end is too low as well: raise it to 45 mm
    line 7: the move from (98, 150, 10) to (98, 150, 45) collides
      hits box in slot A at (98, 150, 10): needs 45 mm
      safe travel height: 45 mm
      the move's start is too low as well: raise it to 45 mm
    line 15: the move from (150, 50, 10) to (150, 96, 20) collides
      hits box in slot A at (150, 96, 20): needs 45 mm
      safe travel height: 45 mm
      the move's end is too low as well: raise it to 45 mm
    10 moves checked: 3 would collide

    """
  expect check(input) == collides(expected)
}

test "a point between two moves can get a height from each" with scenarios {
  input = "{clear_plan}lid A 7\nmove 15 5 9\nremove_lid A\nmove 0 5 9\n"
  report = printed.read(check(input).stdout)
  expect report.collisions.map(each => (each.raised_start, each.raised_end))
    == [(none, :go_to(26_400)), (:go_to(19_400), none)]
}

test "a height that no plan can hold is still given in full" with scenarios {
  tower = "{clear_plan}lid A 999985.6\nmove 0 5 9\n"
  report = printed.read(check(tower).stdout)
  expect report.collisions.map(each => each.travel_height) == [:go_to(1_000_005_000)]
  expect check("{clear_plan}move 30 5 1000005\n").exit_code == 2
}

// Worked plans in which the head picks up tips.
import server/scenarios
import ../main { all_clear, check, check_file, collides, stops }

test "a run that picks up, uses and drops tips is clear" with scenarios {
  input = """
    margin 5
    head 0 0 63 0
    slot A1 0 0 128 86
    slot A2 140 0 128 86
    slot A3 280 0 128 86
    labware tips A1 64.5
    labware plate A2 14.4
    labware trash A3 40
    start 14 74 69.5
    move 14 74 119.5
    pick tips 50
    move 154 74 119.5
    move 154 74 69.4
    pick plate
    dispense plate
    move 154 74 95
    move 340 40 95
    drop trash
    move 340 40 45
    move 154 74 45
    move 154 74 19.4

    """
  expect check_file(input) == all_clear(moves: 8)
}

test "the move after a pick is judged with its tips on" with scenarios {
  input = """
    margin 5
    slot A1 0 0 128 86
    slot A2 140 0 128 86
    labware tips A1 64.5
    labware plate A2 14.4
    start 60 40 70
    pick tips 50
    move 200 40 70
    pick plate
    move 200 40 20
    drop plate
    move 200 40 19.4

    """
  expected = """
    line 8: the move from (60, 40, 70) to (200, 40, 70) collides
      carrying 50 mm tips from line 7
      hits tips in slot A1 at (60, 40, 70): needs 119.5 mm
      safe travel height: 119.5 mm
      the move's start is too low as well: raise it to 119.5 mm
    line 10: the move from (200, 40, 70) to (200, 40, 20) collides
      carrying 50 mm tips from line 7
      hits plate in slot A2 at (200, 40, 20): needs 69.4 mm
      hits the deck at (200, 40, 20): needs 55 mm
      safe travel height: 69.4 mm
      the move's end is too low as well: raise it to 69.4 mm
    3 moves checked: 2 would collide

    """
  expect check(input) == collides(expected)
}

test "a placement is judged with the tips on, until they're dropped" with scenarios {
  input = """
    margin 5
    head 0 0 63 0
    slot A1 0 0 128 86
    slot B1 0 96 128 86
    labware tips B1 64.5
    start 14 149 119.5
    pick tips 50
    labware deep A1 64.5
    lid A1 9
    remove_lid A1
    move 14 170 119.5
    drop tips
    move 14 149 119.5
    lid A1 9

    """
  expected = """
    line 9: the placement collides with the head
      carrying 50 mm tips from line 7
      hits deep with 1 lid in slot A1 at (14, 149, 119.5): needs 128.5 mm
    2 moves checked: 0 would collide; 1 placement would collide with the head

    """
  expect check(input) == collides(expected)
}

test "a report names the latest tips, and a second set is a mistake" with scenarios {
  input = """
    margin 5
    slot A1 0 0 128 86
    labware tips A1 64.5
    start 14 74 120
    pick tips 50
    drop tips
    pick tips 60
    move 23 74 120
    pick tips 50

    """
  expected = """
    line 8: the move from (14, 74, 120) to (23, 74, 120) collides
      carrying 60 mm tips from line 7
      hits tips in slot A1 at (14, 74, 120): needs 129.5 mm
      safe travel height: 129.5 mm
      the move's start is too low as well: raise it to 129.5 mm
      the move's end is too low as well: raise it to 129.5 mm

    """
  expect check(input) == stops("line 9: the head already has tips, from line 7", report: expected)
}

test "tips may be as long as their labware is tall, and a longer set is a mistake" with scenarios {
  input = """
    margin 5
    slot A 0 0 10 10
    labware rack A 50
    start 5 5 120
    pick rack 50
    drop rack
    move 6 5 120
    pick rack 50.001

    """
  expect check(input) == stops("line 8: the tips are longer than rack, which is 50 mm tall")
}

test "tips hit the deck, which is listed among the other hits" with scenarios {
  input = """
    margin 5
    slot A1 0 0 128 86
    slot A2 400 0 128 86
    labware tips A1 50
    labware plate A2 10
    start 60 40 105
    pick tips 50
    move 200 40 105
    move 200 40 50
    move 300 40 49.999
    move 500 40 49.999
    move 400 40 49.999

    """
  expected = """
    line 9: the move from (200, 40, 105) to (200, 40, 50) collides
      carrying 50 mm tips from line 7
      hits the deck at (200, 40, 50): needs 55 mm
      safe travel height: 55 mm
      the move's end is too low as well: raise it to 55 mm
    line 10: the move from (200, 40, 50) to (300, 40, 49.999) collides
      carrying 50 mm tips from line 7
      hits the deck at (300, 40, 49.999): needs 55 mm
      safe travel height: 55 mm
      the move's start is too low as well: raise it to 55 mm
      the move's end is too low as well: raise it to 55 mm
    line 11: the move from (300, 40, 49.999) to (500, 40, 49.999) collides
      carrying 50 mm tips from line 7
      hits the deck at (300, 40, 49.999): needs 55 mm
      hits plate in slot A2 at (400, 40, 49.999): needs 65 mm
      safe travel height: 65 mm
      the move's start is too low as well: raise it to 55 mm
      the move's end is too low as well: raise it to 65 mm
    line 12: the move from (500, 40, 49.999) to (400, 40, 49.999) collides
      carrying 50 mm tips from line 7
      hits plate in slot A2 at (500, 40, 49.999): needs 65 mm
      hits the deck at (500, 40, 49.999): needs 55 mm
      safe travel height: 65 mm
      the move's start is too low as well: raise it to 65 mm
      the move's end is too low as well: raise it to 65 mm
    5 moves checked: 4 would collide

    """
  expect check(input) == collides(expected)
}

test "tips have to stay the margin above the deck, and a bare head may touch it" with scenarios {
  input = """
    margin 5
    slot A 0 0 10 10
    labware rack A 60
    start 5 5 115
    pick rack 50
    move 20 5 115
    move 20 5 55
    move 300 5 55
    move 300 5 54.999
    move 400 5 50
    move 400 5 115
    move 5 5 115
    drop rack
    move 20 5 65
    move 20 5 0

    """
  expected = """
    line 9: the move from (300, 5, 55) to (300, 5, 54.999) collides
      carrying 50 mm tips from line 5
      hits the deck at (300, 5, 54.999): needs 55 mm
      safe travel height: 55 mm
      the move's end is too low as well: raise it to 55 mm
    line 10: the move from (300, 5, 54.999) to (400, 5, 50) collides
      carrying 50 mm tips from line 5
      hits the deck at (400, 5, 50): needs 55 mm
      safe travel height: 55 mm
      the move's start is too low as well: raise it to 55 mm
      the move's end is too low as well: raise it to 55 mm
    line 11: the move from (400, 5, 50) to (400, 5, 115) collides
      carrying 50 mm tips from line 5
      hits the deck at (400, 5, 50): needs 55 mm
      safe travel height: 55 mm
      the move's start is too low as well: raise it to 55 mm
    9 moves checked: 3 would collide

    """
  expect check(input) == collides(expected)
}

test "tips meet the deck where they come down to the margin" with scenarios {
  input = """
    margin 5
    slot A 0 0 10 10
    slot B 200 0 10 10
    labware rack A 60
    labware plate B 10
    start 5 5 115
    pick rack 50
    move 100 5 115
    move 100 5 57
    move 300 5 51

    """
  expected = """
    line 10: the move from (100, 5, 57) to (300, 5, 51) collides
      carrying 50 mm tips from line 7
      hits the deck at (300, 5, 51): needs 55 mm
      hits plate in slot B at (210, 5, 53.7): needs 65 mm
      safe travel height: 65 mm
      the move's end is too low as well: raise it to 55 mm
    3 moves checked: 1 would collide

    """
  expect check(input) == collides(expected)
}

test "the largest head, tips, margin and stack are still exact" with scenarios {
  input = """
    margin 1000000
    head 1000000 1000000 1000000 1000000
    slot A -1000000 -1000000 0.001 0.001
    labware rack A 1000000
    start -1000000 -1000000 1000000
    pick rack 1000000
    move 1000000 1000000 0

    """
  expected = """
    line 5: the start collides
      hits rack in slot A at (-1000000, -1000000, 1000000): needs 2000000 mm
    line 7: the move from (-1000000, -1000000, 1000000) to (1000000, 1000000, 0) collides
      carrying 1000000 mm tips from line 6
      hits rack in slot A at (0.001, 0.001, 499999.999): needs 3000000 mm
      hits the deck at (1000000, 1000000, 0): needs 2000000 mm
      safe travel height: 3000000 mm
      the move's start is too low as well: raise it to 3000000 mm
      the move's end is too low as well: raise it to 2000000 mm
    1 move checked: 1 would collide; the start would collide

    """
  expect check(input) == collides(expected)
}

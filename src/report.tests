import ./replay

const row = [
  "margin 5",
  "slot A 10 0 10 10",
  "slot B 20 0 10 10",
  "slot C 50 0 10 10",
  "labware plate A 14.4",
  "labware rack B 30",
]

// Returns the lines of the report for a plan that begins with the row above.
fn reported(steps: Str) -> List<Text> {
  var text = ""
  for index, (_, collision) in replay.replayed("{row.join(";")};{steps}".split(';').list()) {
    if collision is some(found) { text.add(collision_text(index + 1, found)) }
  }

  text.lines().map(line => Text(line))
}

test "hits are listed in the order that the head meets them" {
  expect reported("lid A 7; lid C 7; lid C 7; start 70 5 18; move 0 5 18") == [
    "line 11: the move from (70, 5, 18) to (0, 5, 18) collides",
    "  hits 2 lids in slot C at (60, 5, 18): needs 19 mm",
    "  hits rack in slot B at (30, 5, 18): needs 35 mm",
    "  hits plate with 1 lid in slot A at (20, 5, 18): needs 26.4 mm",
    "  safe travel height: 35 mm",
  ]
}

test "a falling move that ends on an edge meets the slot that it crossed first" {
  expect reported("start 40 5 12; move 20 5 1")[1..=2] == [
    "  hits rack in slot B at (20, 5, 1): needs 35 mm",
    "  hits plate in slot A at (20, 5, 1): needs 19.4 mm",
  ]
}

test "a move straight down on an edge meets the taller stack first" {
  expect reported("start 20 5 90; move 20 5 1")[1..=2] == [
    "  hits rack in slot B at (20, 5, 1): needs 35 mm",
    "  hits plate in slot A at (20, 5, 1): needs 19.4 mm",
  ]
}

test "a falling move along an edge meets a stack where it's first too low over it" {
  beside = "slot D 0 10 100 10; labware tray D 5"
  expect reported("{beside}; lid C 7; start 40 10 9; move 70 10 3")[..=4] == [
    "line 10: the start collides",
    "  hits tray in slot D at (40, 10, 9): needs 10 mm",
    "line 11: the move from (40, 10, 9) to (70, 10, 3) collides",
    "  hits tray in slot D at (70, 10, 3): needs 10 mm",
    "  hits 1 lid in slot C at (60, 10, 5): needs 12 mm",
  ]

  // From higher up it's over the tray first, but isn't too low there until it has met the lid.
  expect reported("{beside}; lid C 7; start 40 10 15; move 70 10 3")[1..=2] == [
    "  hits 1 lid in slot C at (60, 10, 7): needs 12 mm",
    "  hits tray in slot D at (70, 10, 3): needs 10 mm",
  ]
}

test "a height that's short by less than a micrometer is shown as short" {
  expect reported("start 15 -1 19.399; move 15 0.001 19.4")[1]
    == "  hits plate in slot A at (15, 0, 19.399): needs 19.4 mm"
}

// This one is short by less than a float can tell.
test "the height on the longest move is still rounded down" {
  far = "slot D 999999.999 20 0.001 10; lid D 99995; start -1000000 25 99999.999"
  expect reported("{far}; move 1000000 25 100000")[1]
    == "  hits 1 lid in slot D at (999999.999, 25, 99999.999): needs 100000 mm"
}

test "an end that's too low itself is pointed out" {
  expect reported("start 15 5 19; move 40 5 90") == [
    "line 7: the start collides",
    "  hits plate in slot A at (15, 5, 19): needs 19.4 mm",
    "line 8: the move from (15, 5, 19) to (40, 5, 90) collides",
    "  hits plate in slot A at (15, 5, 19): needs 19.4 mm",
    "  hits rack in slot B at (20, 5, 33.2): needs 35 mm",
    "  safe travel height: 35 mm",
    "  the move's start is too low as well: raise it to 19.4 mm",
  ]

  // This one ends on the edge between two slots, so the taller one counts.
  expect reported("start 0 5 90; move 20 5 1")[3..]
    == ["  safe travel height: 35 mm", "  the move's end is too low as well: raise it to 35 mm"]
}

test "an end is still raised if only the rest of the path is out of reach" {
  expect reported("ceiling 34.999; start 15 5 19; move 25 5 34.999") == [
    "line 8: the start collides",
    "  hits plate in slot A at (15, 5, 19): needs 19.4 mm",
    "line 9: the move from (15, 5, 19) to (25, 5, 34.999) collides",
    "  hits plate in slot A at (15, 5, 19): needs 19.4 mm",
    "  hits rack in slot B at (20, 5, 26.999): needs 35 mm",
    "  no height up to the ceiling of 34.999 mm clears this path",
    "  the move's start is too low as well: raise it to 19.4 mm",
    "  the move's end is too low as well: no height up to the ceiling of 34.999 mm is clear there",
  ]
}

test "tips that are longer than the ceiling is high can't clear the deck" {
  expect reported("ceiling 20; start 25 5 20; pick rack 30; move 40 5 20") == [
    "line 8: the start collides",
    "  hits rack in slot B at (25, 5, 20): needs 35 mm",
    "line 10: the move from (25, 5, 20) to (40, 5, 20) collides",
    "  carrying 30 mm tips from line 9",
    "  hits rack in slot B at (25, 5, 20): needs 65 mm",
    "  hits the deck at (25, 5, 20): needs 35 mm",
    "  no height up to the ceiling of 20 mm clears this path",
    "  the move's start is too low as well: no height up to the ceiling of 20 mm is clear there",
    "  the move's end is too low as well: no height up to the ceiling of 20 mm is clear there",
  ]
}

test "a placement says what its stack needs, even if that's above the ceiling" {
  expect reported("ceiling 50; start 55 5 50; labware hotel C 210") == [
    "line 9: the placement collides with the head",
    "  hits hotel in slot C at (55, 5, 50): needs 215 mm",
  ]
}

test "a name can't send escapes to the terminal" {
  expect reported("labware \u{1b}[2J C 9; start 40 5 0; move 70 5 0")[1]
    == "  hits \u{fffd}[2J in slot C at (50, 5, 0): needs 14 mm"
  expect reported("start 50 5 0; labware \u{1b}[2J C 9")[1]
    == "  hits \u{fffd}[2J in slot C at (50, 5, 0): needs 14 mm"
}

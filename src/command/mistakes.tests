// A mistake in a plan stops the check at its line, with no verdict.
import server/scenarios { run_command }
import ../main { all_clear, check, check_steps, clear_plan, lid_report, stops, with_tool }
import ../model { Model }
import ../plan { Step }
import ../printed { Report }
import ../runs { Grid }

test "a plan that can't be checked to its end exits with 2, and gets no verdict" with scenarios {
  expect check("{clear_plan}move 0 5\n") == stops("line 8: expected move X Y Z")
  expect check("{clear_plan}lid A 7\nmove 0 5 19.4\nlid B 7\n")
    == stops("line 10: there's no slot called B", report: lid_report)
  expect check(each("", "margin 5\n")) == stops("the plan has no moves to check")
  with_tool(() => {
    expect run_command("x") == stops("\"x\": no such file or folder")
  })
}

test "a start before the margin is a mistake" with scenarios {
  (earlier, line_number) = each(("", 2), ("lid A 40\nremove_lid A\n", 4))
  input = """
    slot A 0 0 10 10
    {earlier}start 5 5 10
    lid A 10
    margin 5
    remove_lids A
    move 20 5 10

    """
  expect check(input) == stops("line {line_number}: a margin has to come before the start")
}

test "a move before any slot is a mistake" with scenarios {
  deck = each("", "slot A 10 0 10 10\nlabware plate A 60\n")
  expect check("margin 5\nstart 0 5 10\nmove 30 5 10\n{deck}")
    == stops("line 3: a slot has to come before the first move")
}

test "an empty slot is enough for a move, and it may come after the start" with scenarios {
  input = "margin 5\nstart 0 5 10\nslot A 10 0 10 10\nmove 30 5 10\nlabware plate A 60\n# The end"
  expect check(input) == all_clear(moves: 1)
}

// This is what joining a deck's file and a run's file in the wrong order gives.
test "a plan whose deck comes after its moves gets no verdict" (seed: u64, grid: Grid)
    with scenarios {
  steps = runs.without_mistakes(seed, grid)
  travel = steps.filter(step => step is :margin(_) | :head(_) | :ceiling(_) | :start(_) | :move(_))
  deck = steps.filter(step => step is :slot(_, _))
  first_move = travel.find_where(step => step is :move(_)) else return
  outcome = check_steps(travel + deck)
  expect outcome.exit_code == 2 and outcome.stdout == ""
  expect outcome.stderr.starts_with("deckcheck: line {first_move + 1}: ")
}

test "a dispense is refused once a lid is under another part of the head" with scenarios {
  input = """
    margin 5
    head 0 0 63 0
    slot A1 0 0 128 86
    slot B1 0 96 128 86
    labware plate B1 14.4
    start 200 120 80
    move 14 120 80
    dispense plate
    lid A1 9
    dispense plate

    """
  expect check(input) == stops("line 10: the head is partly over slot A1, which isn't empty")
}

test "a mistake after a placement stops the check, and keeps the report so far" with scenarios {
  input = """
    margin 5
    slot A1 0 0 128 86
    labware plate A1 14.4
    start 200 40 20
    move 60 40 20
    lid A1 9
    dispense plate

    """
  expected = """
    line 6: the placement collides with the head
      hits plate with 1 lid in slot A1 at (60, 40, 20): needs 28.4 mm

    """
  expect check(input) == stops("line 7: plate has a lid on it", report: expected)
}

test "a placement that collides doesn't make up for a plan's having no moves" with scenarios {
  (size, at) = each((1, 0), (10, 5))
  expected = """
    line 4: the placement collides with the head
      hits 1 lid in slot A at ({at}, {at}, 0): needs 1 mm

    """
  expect check("margin 0\nslot A 0 0 {size} {size}\nstart {at} {at} 0\nlid A 1\n")
    == stops("the plan has no moves to check", report: expected)
}

test "one mistake anywhere in a generated plan stops the check there" (
  seed: u64,
  grid: Grid,
  choice: u8,
) with scenarios {
  var plain = Model {}, steps = List<Step>(), mistakes = List<(Int, Step)>()
  for step in runs.with_mistakes(seed, grid) {
    if plain.allows(step) {
      _ = plain.apply(step)
      steps.push(step)
    } else {
      mistakes.push((steps.size, step))
    }
  }

  (index, mistake) = mistakes[Int(choice) % mistakes.size]
  steps.insert(index, mistake)
  before = printed.read(check_steps(steps[..index]).stdout)
  outcome = check_steps(steps)
  expect printed.read(outcome.stdout) == Report { ..before, moves_checked: none }
  expect outcome.exit_code == 2 and outcome.stderr.starts_with("deckcheck: line {index + 1}: ")
}

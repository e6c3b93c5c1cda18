// Plans that give a ceiling: worked ones first, and then generated ones.
import server/scenarios { CommandResult }
import ../geometry { Point }
import ../lengths { Length, millimeters }
import ../main { all_clear, check, check_file, check_steps, collides, stops }
import ../plan { Step }
import ../printed
import ../replay { Advice }
import ../runs { Grid }

// Checks a plan whose steps begin on line 7, after three slots in a row. The middle one is empty.
fn check_on_the_bench(steps: [Str]) -> CommandResult {
  bench = """
    margin 5
    slot A1 0 0 127.76 85.48
    slot A2 140 0 127.76 85.48
    slot A3 280 0 127.76 85.48
    labware tips A1 64.5
    labware plate A3 14.4
    """
  check_file("{bench}\n{steps.join("\n")}\n")
}

const under_the_ceiling_report = """
  line 10: the move from (60, 40, 70) to (340, 40, 70) collides
    hits 1 lid in slot A2 at (140, 40, 70): needs 77 mm
    safe travel height: 77 mm

  """

test "a collision well under the ceiling is reported as usual" with scenarios {
  expect check_on_the_bench(["ceiling 150", "start 60 40 70", "lid A2 72", "move 340 40 70"])
    == collides("{under_the_ceiling_report}1 move checked: 1 would collide\n")
}

test "a wide head with tips may go exactly to the ceiling" with scenarios {
  expect check_on_the_bench([
    "ceiling 150", "head 4.5 4.5 36 36", "start 60 40 150", "pick tips 50", "move 340 40 150",
    "dispense plate",
  ]) == all_clear(moves: 1)
}

test "a move above the ceiling stops the check, and keeps the report so far" with scenarios {
  expect check_on_the_bench([
    "ceiling 150",
    "start 60 40 70",
    "lid A2 72",
    "move 340 40 70",
    "move 340 40 150.001",
    "move 340 40 70",
  ])
    == stops(
      "line 11: Z is 150.001 mm, above the ceiling of 150 mm",
      report: under_the_ceiling_report,
    )
}

test "a start above the ceiling is a mistake" with scenarios {
  expect check_on_the_bench(["ceiling 150", "start 60 40 400", "move 60 40 100"])
    == stops("line 8: Z is 400 mm, above the ceiling of 150 mm")
}

test "labware may be taller than the ceiling" with scenarios {
  expect check_on_the_bench([
    "ceiling 150",
    "labware hotel A2 210",
    "start 60 40 70",
    "move 60 120 70",
    "move 340 120 70",
    "move 340 40 70",
  ]) == all_clear(moves: 3)
}

test "a move that can't be cleared under the ceiling collides, and gets no height" with scenarios {
  expected = """
    line 10: the move from (60, 40, 70) to (340, 40, 70) collides
      hits hotel in slot A2 at (140, 40, 70): needs 215 mm
      no height up to the ceiling of 150 mm clears this path
    2 moves checked: 1 would collide

    """
  expect check_on_the_bench([
    "ceiling 150",
    "labware hotel A2 210",
    "start 60 40 70",
    "move 340 40 70",
    "move 340 40 150",
  ]) == collides(expected)
}

test "advice may be exactly at the ceiling, and no higher" with scenarios {
  (ceiling, travel, raise) = each(
    ("119.5", "safe travel height: 119.5 mm", "raise it to 119.5 mm"),
    (
      "119.499",
      "no height up to the ceiling of 119.499 mm clears this path",
      "no height up to the ceiling of 119.499 mm is clear there",
    ),
  )

  expected = """
    line 10: the move from (60, 40, 70) to (340, 40, 70) collides
      carrying 50 mm tips from line 9
      hits tips in slot A1 at (60, 40, 70): needs 119.5 mm
      {travel}
      the move's start is too low as well: {raise}
    1 move checked: 1 would collide

    """
  steps = ["ceiling {ceiling}", "start 60 40 70", "pick tips 50", "move 340 40 70"]
  expect check_on_the_bench(steps) == collides(expected)
}

test "a move's path and each of its ends are advised apart" with scenarios {
  input = """
    margin 5
    ceiling 34.999
    slot A 10 0 10 10
    slot B 20 0 10 10
    labware plate A 14.4
    labware rack B 30
    start 15 5 20
    move 15 5 19
    move 25 5 34.999

    """
  expected = """
    line 8: the move from (15, 5, 20) to (15, 5, 19) collides
      hits plate in slot A at (15, 5, 19): needs 19.4 mm
      safe travel height: 19.4 mm
      the move's end is too low as well: raise it to 19.4 mm
    line 9: the move from (15, 5, 19) to (25, 5, 34.999) collides
      hits plate in slot A at (15, 5, 19): needs 19.4 mm
      hits rack in slot B at (20, 5, 26.999): needs 35 mm
      no height up to the ceiling of 34.999 mm clears this path
      the move's start is too low as well: raise it to 19.4 mm
      the move's end is too low as well: no height up to the ceiling of 34.999 mm is clear there
    2 moves checked: 2 would collide

    """
  expect check(input) == collides(expected)
}

test "a second ceiling, or one after the start, is a mistake" with scenarios {
  expect check_on_the_bench(["ceiling 150", "ceiling 150", "start 60 40 70", "move 340 40 70"])
    == stops("line 8: the ceiling is already set")
  expect check_on_the_bench(["start 60 40 70", "move 340 40 70", "ceiling 150", "move 60 40 70"])
    == stops("line 9: the ceiling has to come before the start")
}

fn highest_z(steps: [Step]) -> Length? {
  steps.filter_map(step => if step is :start(at) | :move(at) { at.z } else { none }).max()
}

fn without_its_ceiling(steps: [Step]) -> List<Step> {
  steps.filter(step => step is not :ceiling(_))
}

test "a plan that goes a micrometer above its ceiling gets no verdict" (seed: u64, grid: Grid)
    with scenarios {
  steps = without_its_ceiling(runs.with_clear_moves(seed, grid, most: 0).0)
  if not steps.any(step => step is :move(_)) { return }
  highest = highest_z(steps) else panic("a move has a Z")
  expect check_steps([:ceiling(highest)] + steps).exit_code == 0
  if highest == 0 { return }
  outcome = check_steps([:ceiling(highest - 1)] + steps)
  expect outcome.exit_code == 2 and outcome.stdout == ""
  expect outcome.stderr.ends_with("the ceiling of {millimeters(highest - 1)} mm\n")
}

fn kept_under(ceiling: Length, advice: Advice?) -> Advice? {
  if advice is some(:go_to(height)) and height > ceiling { :out_of_reach(ceiling) } else { advice }
}

// The head is kept low, so that much of the advice would be above the ceiling.
test "a ceiling takes away the advice above it, and changes nothing else" (seed: u64, grid: Grid)
    with scenarios {
  ceiling = each(2, 5) * grid.upward
  steps = without_its_ceiling(runs.without_mistakes(seed, grid)).map(step => match step {
    :start(point) => :start(Point { ..point, z: min(point.z, ceiling) })
    :move(point) => :move(Point { ..point, z: min(point.z, ceiling) })
    else => step
  })

  free = check("\n{runs.plan_text(steps)}")
  limited = check_steps([:ceiling(ceiling)] + steps)
  var expected = printed.read(free.stdout)
  for edit collision in expected.collisions {
    collision.travel_height = kept_under(ceiling, collision.travel_height)
    collision.raised_start = kept_under(ceiling, collision.raised_start)
    collision.raised_end = kept_under(ceiling, collision.raised_end)
  }

  expect printed.read(limited.stdout) == expected
  expect limited.exit_code == free.exit_code and limited.stderr == free.stderr
  expect not free.stdout.contains("ceiling")
}

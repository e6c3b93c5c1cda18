// Compares what's printed for generated plans with what the plain model finds.
import server/scenarios
import ../geometry { Footprint }
import ../main { check_steps }
import ../model { Crowding, Model, Slot, Strike, Verdict }
import ../plan { Step }
import ../printed { PrintedCollision, PrintedHit, PrintedPlacement, PrintedStart, PrintedTips }
import ../runs { Grid }

fn stack_name(slot: Slot) -> Text {
  lids = if slot.lids.is_empty() { none } else { printed.amount(slot.lids.size, "lid") }
  contents = [slot.labware.map(labware => labware.0), lids].filter_map(part => part).join(" with ")
  "{contents} in slot {slot.name}"
}

fn expect_hit(hit: PrintedHit, strike: Strike, size: Footprint?) {
  expect hit.name == (strike.slot.map(stack_name) else "the deck")
  expect hit.needed_height == strike.needed_height

  lowest = strike.lowest
  expect hit.at.z == lowest.z / lowest.whole and hit.at.z < hit.needed_height
  if strike.slot is some(slot) { expect slot.is_under(hit.at, size) }

  // X and Y are floats, so one that's within a millionth of halfway may be rounded either way.
  for (shown, exact) in [(hit.at.x, lowest.x), (hit.at.y, lowest.y)] {
    expect (shown * lowest.whole - exact).abs() * 1_000_000 <= 500_001 * lowest.whole
  }
}

fn expect_collision(collision: PrintedCollision, verdict: Verdict, size: Footprint?) {
  expect collision.move == verdict.move and collision.travel_height == verdict.travel_height
  expect collision.hits.size == verdict.strikes.size
  for index, hit in collision.hits { expect_hit(hit, verdict.strikes[index], size) }
  expect collision.raised_start == verdict.raised_start
  expect collision.raised_end == verdict.raised_end
}

// Looks back from a step for the last pick of tips, unless there's been a drop since.
fn tips_at(steps: [Step], line_number: Int) -> PrintedTips? {
  for index, step in reverse steps[..line_number] {
    if step is :drop(_) { return none }
    if step is :pick_tips(_, length) { return PrintedTips { length, line_number: index + 1 } }
  }

  none
}

fn printed_hit(crowding: Crowding) -> PrintedHit {
  Crowding { slot, head, needed_height } = crowding
  PrintedHit { name: stack_name(slot), at: head, needed_height }
}

test "a generated plan gets the plain model's report" (seed: u64, grid: Grid) with scenarios {
  steps = runs.without_mistakes(seed, grid)
  moves = steps.count(step => step is :move(_))
  var plain = Model {}, expected = List<(Int, Verdict)>()
  var placements = List<PrintedPlacement>(), start: PrintedStart? = none
  for index, step in steps {
    line_number = index + 1
    match plain.apply(step) {
      some(:move(verdict)) => expected.push((line_number, verdict))
      some(:placement(crowdings)) => for hit in crowdings.map(printed_hit) {
        placements.push(PrintedPlacement { line_number, tips: tips_at(steps, line_number), hit })
      }
      some(:start(crowdings)) => start = PrintedStart {
        line_number,
        hits: crowdings.map(printed_hit),
      }
      none => {}
    }
  }

  outcome = check_steps(steps)
  report = printed.read(outcome.stdout)
  expect report.collisions.map(each => each.line_number) == expected.map(each => each.0)
  for index, collision in report.collisions {
    expect_collision(collision, expected[index].1, plain.size)
    expect collision.tips == tips_at(steps, collision.line_number)
  }

  expect report.placements == placements and report.start == start
  expect report.moves_checked == if moves == 0 { none } else { moves }
  collisions = expected.size + placements.size + Int(start is not none)
  expect outcome.exit_code == if moves == 0 { 2 } else { min(collisions, 1) }
}

test "a plan with clear moves is only clear if its start and its placements are" (
  seed: u64,
  grid: Grid,
) with scenarios {
  (steps, crowdings) = runs.with_clear_moves(seed, grid, most: each(0, 1))
  has_moves = steps.any(step => step is :move(_))
  outcome = check_steps(steps)
  expect outcome.exit_code == if has_moves { crowdings } else { 2 }
  expect outcome.stdout.contains("all clear") == (has_moves and crowdings == 0)
}

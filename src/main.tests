// These tests run the real main, with the real model in C, on a simulated machine.
import server/scenarios { CommandResult, run_command, start_command, write_file }
import ./geometry { Footprint, Move, Point }
import ./lengths { Length, max_length }
import ./model { Crowding, Model, Slot, Strike, Verdict }
import ./plan { Step }
import ./printed {
  PrintedCollision, PrintedHit, PrintedPlacement, PrintedStart, PrintedTips, Report,
}
import ./replay { Advice }
import ./runs { Grid }

pub const clear_plan = """
  # One plate, and one move over it.
  margin 5
  slot A 10 0 10 10
  labware plate A 14.4

  start 0 5 19.4
  move 30 5 19.4

  """

// What `clear_plan` gets if it goes on with `lid A 7` and `move 0 5 19.4`.
pub const lid_report = """
  line 9: the move from (30, 5, 19.4) to (0, 5, 19.4) collides
    hits plate with 1 lid in slot A at (20, 5, 19.4): needs 26.4 mm
    safe travel height: 26.4 mm

  """

// Runs the scene on a new machine, where `run_command` and `start_command` run the checker.
pub fn with_tool(scene: fn()) { scenarios.run(main, autostart: false, scene) }

// Checks a plan that's given as standard input.
pub fn check(input: [u8]) -> CommandResult {
  var outcome = CommandResult {}
  with_tool(() => { outcome = run_command("", input: input) })
  outcome
}

pub fn check_file(input: [u8]) -> CommandResult {
  var outcome = CommandResult {}
  with_tool(() => {
    write_file("run.plan", input)
    outcome = run_command("run.plan")
  })

  outcome
}

pub fn check_steps(steps: [Step]) -> CommandResult { check(runs.plan_text(steps)) }

// These are the three ways that a check can end.
pub fn all_clear(moves: Int) -> CommandResult {
  CommandResult { stdout: "{printed.amount(moves, "move")} checked: all clear\n" }
}

pub fn collides(report: Str) -> CommandResult { CommandResult { exit_code: 1, stdout: report } }

pub fn stops(message: Str, report: Str = "") -> CommandResult {
  CommandResult { exit_code: 2, stdout: report, stderr: "deckcheck: {message}\n" }
}

test "a clear plan exits with 0, from a file or from standard input" with scenarios {
  expect check_file(clear_plan) == all_clear(moves: 1)
  expect check(clear_plan) == all_clear(moves: 1)
  expect check("\u{feff}" + clear_plan.replace("\n", "\r\n")) == all_clear(moves: 1)
}

const assay_plan: [u8] = embed "../examples/assay.plan"

test "the example plan gets the report that README.md shows" with scenarios {
  expected = """
    line 19: the move from (340, 40, 70) to (60, 40, 70) collides
      hits 3 lids in slot A2 at (267.76, 40, 70): needs 77 mm
      safe travel height: 77 mm
    3 moves checked: 1 would collide

    """
  expect check(assay_plan) == collides(expected)
}

test "a collision exits with 1, even if the moves after it are clear" with scenarios {
  expect check("{clear_plan}lid A 7\nmove 0 5 19.4\nmove 0 5 50\n")
    == collides("{lid_report}3 moves checked: 1 would collide\n")
}

// There are `count` placements and `count` moves. The moves that are clear come before the lids.
test "every count in a report is right, and in plain digits" with scenarios {
  (count, colliding) = each((1, 1), (2, 2), (999, 999), (1000, 1000), (1000, 1), (1200, 1200))
  move = "move 5 5 0\n"
  steps = move.repeat(count - colliding) + "lid A 1\n".repeat(count) + move.repeat(colliding)
  outcome = check("margin 5\nslot A 0 0 9 9\nstart 5 5 0\n{steps}")
  report = printed.read(outcome.stdout)
  expect report.collisions.size == colliding and report.placements.size == count

  placements = "{printed.amount(count, "placement")} would collide with the head"
  ending = """
    line {2 * count + 3}: the move from (5, 5, 0) to (5, 5, 0) collides
      hits {printed.amount(count, "lid")} in slot A at (5, 5, 0): needs {count + 5} mm
      safe travel height: {count + 5} mm
      the move's start is too low as well: raise it to {count + 5} mm
      the move's end is too low as well: raise it to {count + 5} mm
    {printed.amount(count, "move")} checked: {colliding} would collide; {placements}

    """
  expect outcome.stdout.ends_with(ending) and outcome.exit_code == 1 and outcome.stderr == ""
}

test "a second plan is refused, and never left unchecked" with scenarios {
  with_tool(() => {
    write_file("clear.plan", clear_plan)
    outcome = run_command("clear.plan clear.plan")
    expect outcome.exit_code == 2 and outcome.stdout == ""
  })
}

test "there's no verdict until the input ends" with scenarios {
  with_tool(() => {
    process = start_command("")
    process.type_text(clear_plan)
    expect process.wait_for_exit(1h) is none and process.stdout() == ""

    process.type_text("lid A 7\nmove 0 5 19.4\n")
    process.close_input()
    expect process.wait_for_exit(1m) == 1
    expect process.stdout() == "{lid_report}2 moves checked: 1 would collide\n"
  })
}

test "a verdict that nobody could read isn't a success" with scenarios {
  with_tool(() => {
    write_file("clear.plan", clear_plan)
    process = start_command("clear.plan")
    process.close_output()
    expect process.wait_for_exit(1m) == 2
  })
}

fn stack_name(slot: Slot) -> Text {
  lids = if slot.lids.is_empty() { none } else { printed.amount(slot.lids.size, "lid") }
  contents = [slot.labware.map(labware => labware.0), lids].filter_map(part => part).join(" with ")
  "{contents} in slot {slot.name}"
}

fn expect_hit(hit: PrintedHit, strike: Strike, size: Footprint?) {
  expect hit.name == (strike.slot.map(stack_name) else "the deck")
  expect hit.needed_height == strike.needed_height

  lowest = strike.lowest
  expect hit.at.z == lowest.z / lowest.whole and hit.at.z < hit.needed_height
  if strike.slot is some(slot) { expect slot.is_under(hit.at, size) }

  // X and Y are floats, so one that's within a millionth of halfway may be rounded either way.
  for (shown, exact) in [(hit.at.x, lowest.x), (hit.at.y, lowest.y)] {
    expect (shown * lowest.whole - exact).abs() * 1_000_000 <= 500_001 * lowest.whole
  }
}

fn expect_collision(collision: PrintedCollision, verdict: Verdict, size: Footprint?) {
  expect collision.move == verdict.move and collision.travel_height == verdict.travel_height
  expect collision.hits.size == verdict.strikes.size
  for index, hit in collision.hits { expect_hit(hit, verdict.strikes[index], size) }
  expect collision.raised_start == verdict.raised_start
  expect collision.raised_end == verdict.raised_end
}

// Looks back from a step for the last pick of tips, unless there's been a drop since.
fn tips_at(steps: [Step], line_number: Int) -> PrintedTips? {
  for index, step in reverse steps[..line_number] {
    if step is :drop(_) { return none }
    if step is :pick_tips(_, length) { return PrintedTips { length, line_number: index + 1 } }
  }

  none
}

fn printed_hit(crowding: Crowding) -> PrintedHit {
  Crowding { slot, head, needed_height } = crowding
  PrintedHit { name: stack_name(slot), at: head, needed_height }
}

test "a generated plan gets the plain model's report" (seed: u64, grid: Grid) with scenarios {
  steps = runs.without_mistakes(seed, grid)
  var plain = Model {}, moves = 0, expected = List<(Int, Verdict)>()
  var placements = List<PrintedPlacement>(), start: PrintedStart? = none
  for index, step in steps {
    if plain.apply(step) is some(verdict) {
      moves += 1
      if not verdict.strikes.is_empty() { expected.push((index + 1, verdict)) }
    } else if plain.crowding(step) is some(crowding) {
      tips = tips_at(steps, index + 1)
      placements.push(PrintedPlacement { line_number: index + 1, tips, hit: printed_hit(crowding) })
    } else {
      hits = plain.start_crowdings(step).map(printed_hit)
      if not hits.is_empty() { start = PrintedStart { line_number: index + 1, hits } }
    }
  }

  outcome = check_steps(steps)
  report = printed.read(outcome.stdout)
  expect report.collisions.map(each => each.line_number) == expected.map(each => each.0)
  for index, collision in report.collisions {
    expect_collision(collision, expected[index].1, plain.size)
    expect collision.tips == tips_at(steps, collision.line_number)
  }

  expect report.placements == placements and report.start == start
  expect report.moves_checked == if moves == 0 { none } else { moves }
  collisions = expected.size + placements.size + Int(start is not none)
  expect outcome.exit_code == if moves == 0 { 2 } else { min(collisions, 1) }
}

test "a plan with clear moves is only clear if its start and its placements are" (
  seed: u64,
  grid: Grid,
) with scenarios {
  (steps, crowdings) = runs.with_clear_moves(seed, grid, most: each(0, 1))
  has_moves = steps.any(step => step is :move(_))
  outcome = check_steps(steps)
  expect outcome.exit_code == if has_moves { crowdings } else { 2 }
  expect outcome.stdout.contains("all clear") == (has_moves and crowdings == 0)
}

// Takes a step that puts the head somewhere. It may be higher already.
fn raised(arrival: Step, z: Length) -> Step {
  match arrival {
    :move(point) => :move(Point { ..point, z: max(point.z, z) })
    :start(point) => :start(Point { ..point, z: max(point.z, z) })
    else => panic("only a start or a move takes the head somewhere")
  }
}

fn advised_height(advice: Advice?) -> Int? {
  if advice is some(:go_to(height)) { height } else { none }
}

// Rewrites a plan as its report says to. A colliding move becomes three: straight to the travel
// height, across, and straight to its end. A move's start, or the head over a placement, is raised
// in the step that took the head there. A start that collides is raised for each of its hits.
fn mended(steps: [Step], report: Report) -> List<Step> {
  var plan = List<Step>(), last_arrival = 0
  for index, step in steps {
    if report.collisions.first_where(each => each.line_number == index + 1) is some(advice) {
      Move { from, to } = advice.move
      height = advised_height(advice.travel_height) else panic("a collision has a travel height")
      if advice.raised_start is some(:go_to(z)) {
        plan[last_arrival] = raised(plan[last_arrival], z)
      }

      plan.push(:move(Point { ..from, z: height }))
      plan.push(:move(Point { ..to, z: height }))
      plan.push(:move(Point { ..to, z: advised_height(advice.raised_end) else to.z }))
    } else {
      plan.push(step)
    }

    if report.placements.first_where(each => each.line_number == index + 1) is some(placement) {
      plan[last_arrival] = raised(plan[last_arrival], placement.hit.needed_height)
    }

    if step is :start(_) | :move(_) { last_arrival = plan.size - 1 }
    if step is :start(_) and report.start is some(start) {
      for hit in start.hits {
        plan[last_arrival] = raised(plan[last_arrival], hit.needed_height)
      }
    }
  }

  plan
}

// A plan can't hold a height of over a kilometer, or above its ceiling, so this leaves out the run
// from the first step that needs the head to go that high.
fn mendable_part(steps: [Step]) -> List<Step> {
  var plain = Model {}
  for index, step in steps {
    needed = match plain.apply(step) {
      some(verdict) if not verdict.strikes.is_empty() =>
        advised_height(verdict.travel_height) else return steps[..index]
      else => plain.crowding(step)?.needed_height
        else plain.start_crowdings(step).map(each => each.needed_height).max()
        else 0
    }

    if needed > max_length or not plain.reaches(needed) { return steps[..index] }
  }

  steps
}

test "a plan that's mended as its report says is clear" (seed: u64, grid: Grid) with scenarios {
  steps = mendable_part(runs.without_mistakes(seed, grid))
  report = printed.read(check_steps(steps).stdout)
  moves = (report.moves_checked else return) + 2 * report.collisions.size
  expect check_steps(mended(steps, report)) == all_clear(moves)
}

// Runs the real main, with the real model in C, on a simulated machine. This file tests the command
// line, the exit codes and the closing line. Each other subject has a file in command/, which uses
// these helpers.
import server/scenarios { CommandResult, run_command, start_command, write_file }
import ./plan { Step }
import ./printed
import ./runs

pub const clear_plan = """
  # One plate, and one move over it.
  margin 5
  slot A 10 0 10 10
  labware plate A 14.4

  start 0 5 19.4
  move 30 5 19.4

  """

// What `clear_plan` gets if it goes on with `lid A 7` and `move 0 5 19.4`.
pub const lid_report = """
  line 9: the move from (30, 5, 19.4) to (0, 5, 19.4) collides
    hits plate with 1 lid in slot A at (20, 5, 19.4): needs 26.4 mm
    safe travel height: 26.4 mm

  """

// Runs the scene on a new machine, where `run_command` and `start_command` run the checker.
pub fn with_tool(scene: fn()) { scenarios.run(main, autostart: false, scene) }

// Checks a plan that's given as standard input.
pub fn check(input: [u8]) -> CommandResult {
  var outcome = CommandResult {}
  with_tool(() => { outcome = run_command("", input: input) })
  outcome
}

pub fn check_file(input: [u8]) -> CommandResult {
  var outcome = CommandResult {}
  with_tool(() => {
    write_file("run.plan", input)
    outcome = run_command("run.plan")
  })

  outcome
}

pub fn check_steps(steps: [Step]) -> CommandResult { check(runs.plan_text(steps)) }

// These are the three ways that a check can end.
pub fn all_clear(moves: Int) -> CommandResult {
  CommandResult { stdout: "{printed.amount(moves, "move")} checked: all clear\n" }
}

pub fn collides(report: Str) -> CommandResult { CommandResult { exit_code: 1, stdout: report } }

pub fn stops(message: Str, report: Str = "") -> CommandResult {
  CommandResult { exit_code: 2, stdout: report, stderr: "deckcheck: {message}\n" }
}

test "a clear plan exits with 0, from a file or from standard input" with scenarios {
  expect check_file(clear_plan) == all_clear(moves: 1)
  expect check(clear_plan) == all_clear(moves: 1)
  expect check("\u{feff}" + clear_plan.replace("\n", "\r\n")) == all_clear(moves: 1)
}

test "a plan may have a byte-order mark, CR LF, tabs and comments that aren't ASCII"
    with scenarios {
  input = "\u{feff}# Saved with CR LF.\r\nmargin 5\r\n\r\n\tslot  A 10 0 10 10 # 50 µl\r\n"
    + "lid A 14.4\r\nstart 0 5 19.399\r\nmove 30 5 19.399\r\n"
  expected = """
    line 7: the move from (0, 5, 19.399) to (30, 5, 19.399) collides
      hits 1 lid in slot A at (10, 5, 19.399): needs 19.4 mm
      safe travel height: 19.4 mm
    1 move checked: 1 would collide

    """
  expect check_file(input) == collides(expected)
}

const assay_plan: Str = embed "../examples/assay.plan"
const readme: Str = embed "../README.md"

fn is_shown_in_readme(text: Str) -> Bool {
  indented = text.lines().map(line => if line.is_empty() { "\n" } else { "    {line}\n" })
  readme.contains("\n{indented.join("")}\n")
}

test "the example plan gets the reports that README.md shows" with scenarios {
  expect is_shown_in_readme(assay_plan)

  clear = check_file(assay_plan)
  expect clear == all_clear(moves: 3)
  expect is_shown_in_readme("$ out/deckcheck examples/assay.plan\n{clear.stdout}")

  lowered = check(assay_plan.replace("130", "120"))
  command = "sed 's/130/120/' examples/assay.plan | out/deckcheck"
  expect lowered.exit_code == 1 and is_shown_in_readme("$ {command}\n{lowered.stdout}")
}

test "a collision exits with 1, even if the moves after it are clear" with scenarios {
  expect check("{clear_plan}lid A 7\nmove 0 5 19.4\nmove 0 5 50\n")
    == collides("{lid_report}3 moves checked: 1 would collide\n")
}

// There are `count` placements and `count` moves. The moves that are clear come before the lids.
test "every count in a report is right, and in plain digits" with scenarios {
  (count, colliding) = each((1, 1), (2, 2), (999, 999), (1000, 1000), (1000, 1), (1200, 1200))
  move = "move 5 5 0\n"
  steps = move.repeat(count - colliding) + "lid A 1\n".repeat(count) + move.repeat(colliding)
  outcome = check("margin 5\nslot A 0 0 9 9\nstart 5 5 0\n{steps}")
  report = printed.read(outcome.stdout)
  expect report.collisions.size == colliding and report.placements.size == count

  placements = "{printed.amount(count, "placement")} would collide with the head"
  ending = """
    line {2 * count + 3}: the move from (5, 5, 0) to (5, 5, 0) collides
      hits {printed.amount(count, "lid")} in slot A at (5, 5, 0): needs {count + 5} mm
      safe travel height: {count + 5} mm
      the move's start is too low as well: raise it to {count + 5} mm
      the move's end is too low as well: raise it to {count + 5} mm
    {printed.amount(count, "move")} checked: {colliding} would collide; {placements}

    """
  expect outcome.stdout.ends_with(ending) and outcome.exit_code == 1 and outcome.stderr == ""
}

test "a second plan is refused, and never left unchecked" with scenarios {
  with_tool(() => {
    write_file("clear.plan", clear_plan)
    outcome = run_command("clear.plan clear.plan")
    expect outcome.exit_code == 2 and outcome.stdout == ""
  })
}

test "there's no verdict until the input ends" with scenarios {
  with_tool(() => {
    process = start_command("")
    process.type_text(clear_plan)
    expect process.wait_for_exit(1h) is none and process.stdout() == ""

    process.type_text("lid A 7\nmove 0 5 19.4\n")
    process.close_input()
    expect process.wait_for_exit(1m) == 1
    expect process.stdout() == "{lid_report}2 moves checked: 1 would collide\n"
  })
}

test "a verdict that nobody could read isn't a success" with scenarios {
  with_tool(() => {
    write_file("clear.plan", clear_plan)
    process = start_command("clear.plan")
    process.close_output()
    expect process.wait_for_exit(1m) == 2
  })
}

// A plan's file is saved over while it's being checked.
import sim
import tasks
import server/scenarios { CommandResult, run_command, write_file }
import ../geometry { Point }
import ../main { clear_plan, with_tool }
import ../plan { Step }
import ../printed
import ../runs

// This is long enough that what comes before it and what comes after are read at different times.
fn long_comment() -> Text { "# {"-".repeat(5000)}\n" }

const most_file_operations = 16

// Checks a file that has one plan, and saves another over it before the check's nth file operation.
fn check_during_save(first: Str, second: Str, operation: Int) -> CommandResult {
  write_file("run.plan", first)
  (outcome, save) = sim.pause_at_file_operation(
    operation,
    1m,
    () => run_command("run.plan"),
    _ => {
      _ = tasks.sleep(1s)
      write_file("run.plan", second)
    },
  )

  if operation == most_file_operations { expect save is none }  // So no operation was left out.
  outcome
}

test "the start of one plan and the end of another aren't called clear" with scenarios {
  ends_badly = "{clear_plan}lid A 0\n{long_comment()}move 0 5 18\n"
  starts_badly = "{clear_plan}lid A 7\n{long_comment()}move 0 5 20\n"
  with_tool(() => {
    outcome = check_during_save(ends_badly, starts_badly, each(1..=most_file_operations))
    expect outcome.exit_code != 0 and not outcome.stdout.contains("all clear")
  })
}

// Every line is as long as every other, so that parts of two such plans fit together.
fn padded_plan(steps: [Step]) -> Text {
  runs.plan_text(steps).lines().map(line => "{line.pad_end(255)}\n").join("")
}

// The second plan has other heights, and may be shorter, as long or longer.
test "a verdict is on one whole version of a file that changes" (seed: u64) with scenarios {
  steps = runs.without_mistakes(seed, :bench)
  lowered = steps.map(step => if step is :move(to) { :move(Point { ..to, z: 0 }) } else { step })
  first = padded_plan(steps.first_items(40))
  second = padded_plan(lowered.first_items(each(30, 40, 50)))
  with_tool(() => {
    whole_versions = [run_command("", input: first), run_command("", input: second)]
    for operation in 1..=most_file_operations {
      outcome = check_during_save(first, second, operation)
      if whole_versions.has(outcome) { continue }
      expect printed.read(outcome.stdout).moves_checked is none and outcome.exit_code == 2
    }
  })
}

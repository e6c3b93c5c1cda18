// deckcheck [PLAN]
//
// Replays a run plan, and prints each move that would collide.
import cli
import io
import system
import ./plan { PlanError }
import ./replay { Replay }
import ./report

// Checks that each head move in a run plan clears the deck. Exits with 0 if they all do, with 1 if
// any would collide, and with 2 if the plan can't be checked to its end.
data Options {
  plan: cli.File?,  // the run plan, which is read from standard input if this is left out
}

Options is cli.Cli { plan as "PLAN" }

data Tally { moves: Int = 0, collisions: Int = 0 }

// Prints each collision as it's found.
fn check_plan(file: cli.File?) -> Tally {
  var replay = Replay.new(), tally = Tally {}, line_number = 0
  io.reader_or_stdin(file?.path()).each_line(line => {
    line_number += 1
    step = plan.read_step(line) else return
    if step is :move(_) { tally.moves += 1 }
    collision = replay.apply(step) else return
    tally.collisions += 1
    io.write_stdout(report.collision_text(line_number, collision))
  }) catch PlanError(e) {
    fail PlanError { message: "line {line_number}: {e.message}" }
  }

  // An empty file, or a pipe whose writer died, mustn't pass for a safe plan.
  if tally.moves == 0 { fail PlanError { message: "the plan has no moves to check" } }
  tally
}

fn run(options: Options) -> u8 {
  tally = check_plan(options.plan)
  verdict = if tally.collisions == 0 { "all clear" } else { "{tally.collisions} would collide" }
  io.write_stdout("{tally.moves.with_noun("move", "moves")} checked: {verdict}\n")
  if tally.collisions == 0 { 0 } else { 1 }
}

fn main() -> u8 {
  options = cli.read<Options>("deckcheck") catch e { return cli.report(e) }
  run(options) catch e {
    match e {
      PlanError(mistake) => io.report(2, "deckcheck: {system.unquoted_line(mistake.message)}")
      io.Error(reason) => io.report(2, "deckcheck: {reason}")
    }
  }
}

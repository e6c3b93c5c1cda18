// deckcheck [PLAN]
//
// Replays a run plan, and prints each start, move or placement that would collide.
import cli
import io
import system
import ./plan { PlanError }
import ./replay { Replay }
import ./report { Tally }

// Checks that the start and each head move in a run plan clear the deck, and that no lid or labware
// is put down on the head. Exits with 0 if all is clear, with 1 if anything would collide, and with
// 2 if the plan can't be checked to its end.
data Options {
  plan: cli.File?,  // the run plan, which is read from standard input if this is left out
}

Options is cli.Cli { plan as "PLAN" }

spec fn steps_read() -> Int {
  plan.read_step.calls.count(call => call.result is some(some(_)))
}

spec fn moves_read() -> Int {
  plan.read_step.calls.count(call => call.result is some(some(:move(_))))
}

spec fn colliding_moves_found() -> Int {
  Replay.apply.calls.count(call => call.result is some(some(:move(_))))
}

spec fn colliding_placements_found() -> Int {
  Replay.apply.calls.count(call => call.result is some(some(:placement(_))))
}

spec fn colliding_starts_found() -> Int {
  Replay.apply.calls.count(call => call.result is some(some(:start(_))))
}

// Prints each collision as it's found.
fn check_plan(take input: io.Reader) -> Tally {
  // Lines and steps are passed on unchanged, once each and in order, to one replay.
  claim before plan.read_step(line) {
    last plan.next_line returned read
      and read == line
      and plan.read_step.calls.size == plan.next_line.calls.size - 1
  }

  claim before Replay.apply(_, step, number) {
    last plan.read_step returned read
      and read == step
      and number == plan.read_step.calls.size
      and Replay.apply.calls.size == steps_read() - 1
  }

  // No step is replayed from a line that may have been cut off.
  claim before Replay.apply(_, _, _) {
    last plan.next_line returned read and read is some(line) and line.has_ending
  }

  claim Replay.new.calls.size <= 1

  // There's only a tally if the input was read to its end, and nothing was skipped or went wrong.
  claim if succeeds {
    last plan.next_line returned none
      and plan.read_step.calls.size == plan.next_line.calls.size - 1
      and Replay.apply.calls.size == steps_read()
      and plan.next_line never failed
      and plan.read_step never failed
      and Replay.apply never failed
      and io.write_stdout never failed
  }

  claim if succeeds { result.moves == moves_read() and result.moves > 0 }
  claim if succeeds { result.colliding_moves == colliding_moves_found() }
  claim if succeeds { result.colliding_placements == colliding_placements_found() }
  claim if succeeds { result.start_collides == (colliding_starts_found() > 0) }

  var replay = Replay.new(), tally = Tally {}, line_number = 0
  {
    while plan.next_line(edit input) is some(line) {
      invariant tally.moves == moves_read()  // Stating this keeps the proof quick.

      line_number += 1
      step = plan.read_step(line) else continue
      if step is :move(_) { tally.moves += 1 }
      collision = replay.apply(step, line_number) else continue
      match collision {
        :move(_) => tally.colliding_moves += 1
        :placement(_) => tally.colliding_placements += 1
        :start(_) => tally.start_collides = true
      }

      io.write_stdout(report.collision_text(line_number, collision))
    }
  } catch PlanError(e) {
    fail PlanError { message: "line {line_number}: {e.message}" }
  }

  // An empty file, or a pipe that nothing was written to, mustn't pass for a safe plan.
  if tally.moves == 0 { fail PlanError { message: "the plan has no moves to check" } }
  tally
}

// Checks the named file, or else standard input. A file is read a piece at a time, so if it changes
// meanwhile, what was checked may be a plan that nobody wrote.
fn check_input(named: cli.File?) -> Tally {
  claim check_plan.calls.size <= 1
  claim if succeeds { last check_plan returned checked and result == checked }

  file = match named {
    some(name) => io.open(name.path())
    none => io.open_stdin() else return check_plan(io.stdin())
  }

  // A pipe's time changes with each write.
  if file.stat().kind is not :file { return check_plan(file.reader()) }
  file.fail_if_changed(() => check_plan(file.reader()))
}

fn run(options: Options) -> u8 {
  claim check_input.calls.size <= 1
  claim if succeeds {
    last check_input(options.plan) returned checked
      and result == min(
        checked.colliding_moves + checked.colliding_placements + Int(checked.start_collides),
        1,
      )
  }

  claim if succeeds { io.write_stdout never failed }

  tally = check_input(options.plan)
  io.write_stdout(report.closing_line(tally))
  if tally.is_clear() { 0 } else { 1 }
}

fn main() -> u8 {
  // Once the command line is accepted, only a whole check can end with 0 or 1.
  claim if run called { result == 2 or run returned result }
  claim run called or cli.read failed _

  options = cli.read<Options>("deckcheck") catch e { return cli.report(e) }
  run(options) catch e {
    match e {
      PlanError(mistake) => io.report(2, "deckcheck: {system.unquoted_line(mistake.message)}")
      io.Error(reason) => io.report(2, "deckcheck: {reason}")
    }
  }
}

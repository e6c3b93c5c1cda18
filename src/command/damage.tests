// Plans that are cut off, have a byte changed, or break their lines in some other way.
import server/scenarios
import ../main { all_clear, check, check_file, clear_plan, stops }
import ../model { Model }
import ../plan
import ../printed { Report }
import ../runs { Grid }

fn cut_off_message(line_number: Int) -> Text {
  "line {line_number}: the plan may be cut off, since this line has no ending. "
    + "If it's whole, end the line"
}

test "a move that has lost its last digit isn't called clear" with scenarios {
  input = "margin 5\nslot A 0 0 10 10\nceiling 150\nstart 0 0 70\nmove 9 9 40"
  expect check(input) == stops(cut_off_message(5))
}

test "a step with no line ending isn't checked, and the report so far is kept" with scenarios {
  last_line =
    each("move 9 9 40", "move 9 9 1 # It's whole.", "move 9 9 1\r", "lid A 9", "move 9", "m")
  steps = "margin 5\nslot A 0 0 10 10\nlid A 20\nceiling 150\nstart 20 5 10\nmove 5 5 10\n"
  expected = """
    line 6: the move from (20, 5, 10) to (5, 5, 10) collides
      hits 1 lid in slot A at (10, 5, 10): needs 25 mm
      safe travel height: 25 mm
      the move's end is too low as well: raise it to 25 mm

    """
  expect check_file(steps + last_line) == stops(cut_off_message(7), report: expected)
}

test "a last line that's blank or only a comment needs no ending" with scenarios {
  last_line = each(" \t", "\r", "# The end", "  # move 0 5 1")
  expect check(clear_plan + last_line) == all_clear(moves: 1)
}

// This cuts one line of a plan at each of its bytes, which may be inside a number, a character, a
// comment or a CR LF. The first line may begin with a byte-order mark.
test "wherever a step is cut off, the check stops before it" (seed: u64, grid: Grid, choice: u8)
    with scenarios {
  (mark, ending) = each(("", "\n"), ("\u{feff}", " # µ\r\n"))
  steps = runs.without_mistakes(seed, grid)
  index = Int(choice) % steps.size
  whole_lines = mark + runs.plan_text(steps[..index]).replace("\n", ending)
  last_line = runs.plan_text([steps[index]]).replace("\n", ending)
  before = printed.read(check(whole_lines).stdout)
  for size in 1..last_line.size {
    outcome = check(concat([whole_lines, last_line.bytes[..size]]))
    expect outcome.exit_code == 2 and outcome.stderr == "deckcheck: {cut_off_message(index + 1)}\n"
    expect printed.read(outcome.stdout) == Report { ..before, moves_checked: none }
  }
}

// Returns how many moves a plan has, which moves collide and which other steps do, by their lines,
// or none if it has a mistake or no moves. Whatever an editor could show as a line counts as one
// here, and a move is counted by its word.
fn modeled_outcome(input: [u8]) -> (Int, List<Int>, List<Int>)? {
  var plain = Model {}, moves = 0, colliding = List<Int>(), crowding = List<Int>()
  lines = input.split('\n').list()
  for index, line in lines {
    for part in line.split('\r') {
      if part.words().first() == "move".bytes { moves += 1 }
      step = (plan.step_on(part) catch _ { return none }) else continue
      is_cut_off = index == lines.size - 1
      if is_cut_off or not plain.allows(step) { return none }
      match plain.apply(step) {
        some(:move(_)) => colliding.push(index + 1)
        some(:start(_) | :placement(_)) => crowding.push(index + 1)
        none => {}
      }
    }
  }

  if moves == 0 { none } else { (moves, colliding, crowding) }
}

fn expect_whole_check(input: [u8]) {
  outcome = check(input)
  report = printed.read(outcome.stdout)
  has_stray_return = input.split('\n').any(line => line.trim().has('\r'))
  if modeled_outcome(input) is some((moves, colliding, crowding)) and not has_stray_return {
    expect report.moves_checked == moves
    expect report.collisions.map(each => each.line_number) == colliding
    starts = [report.start?.line_number].filter_map(each => each)
    expect starts + report.placements.map(each => each.line_number) == crowding
    expect outcome.exit_code == min(colliding.size + crowding.size, 1) and outcome.stderr == ""
  } else {
    expect report.moves_checked is none
    expect outcome.exit_code == 2 and outcome.stderr.starts_with("deckcheck: ")
  }
}

// Changes one byte of a plan, or cuts the plan off there.
test "a damaged plan gets a verdict or a message" (position: u16, new_byte: u8?) with scenarios {
  var input = copy "{clear_plan}lid A 7\nlid A 7\nremove_lid A\nmove 0 5 9\nremove_lids A\n".bytes
  index = Int(position) % input.size
  if new_byte is some(byte) { input[index] = byte } else { input.truncate(index) }
  outcome = check(input)
  expect outcome.exit_code is 0 | 1 | 2
  expect (outcome.exit_code == 0) == outcome.stdout.ends_with("all clear\n")
  endings = ["would collide\n", "would collide with the head\n"]
  expect (outcome.exit_code == 1) == endings.any(ending => outcome.stdout.ends_with(ending))
  expect (outcome.exit_code == 2) == outcome.stderr.starts_with("deckcheck: ")
  expect_whole_check(input)
}

// Only the last move collides, so a check that stops early or skips it would say that all is clear.
const commented_plan = """
  margin 5
  slot A 10 0 10 10
  start 0 5 9
  move 30 5 9 #x

  lid A 7 #x
  move 0 5 9

  """

test "wherever a plan is damaged, a verdict counts every move in it" with scenarios {
  set_time_limit(120s)
  damage = each("", "\n", "\r", "#", " ", "\0", "\u{1a}")
  for index in 0..commented_plan.size {
    expect_whole_check(commented_plan[..index] + damage + commented_plan[index + 1..])
    expect_whole_check(commented_plan[..index] + damage)
  }
}

test "however a line is ended, the step after it is checked or there's no verdict" with scenarios {
  line_breaks = model.all_characters().filter(model.ends_a_line)
  for index, byte in commented_plan.bytes {
    if byte != '\n' { continue }
    for line_break in line_breaks {
      input = "{commented_plan[..index]}{line_break}{commented_plan[index + 1..]}"
      outcome = check(input)
      expect outcome.exit_code == 2 and outcome.stdout == ""
        or outcome.exit_code == 1 and outcome.stdout.ends_with("2 moves checked: 1 would collide\n")
    }
  }
}

test "a move can't hide in a comment that ends with another kind of line break" with scenarios {
  (line_break, name) = each(("\r", "carriage return"), ("\u{2028}", "line separator (U+2028)"))
  (steps, line_number) = each(
    (clear_plan.trim_end(), 7),
    ("margin 5\nslot A 10 0 10 10\nlabware plate A 14.4\nstart 0 5 20\nmove 30 5 20", 5),
  )

  expect check("{steps} # over the plate{line_break}move 0 5 1\n")
    == stops("line {line_number}: there's a {name} inside the line")
}

// Reads a printed report back, as the plan's author would. Any line that it doesn't know fails the
// test.
import ./geometry { Move, Point }
import ./lengths { read_millimeters }

pub data PrintedHit { name: Text, at: Point, needed_height: Int }

pub data PrintedCollision {
  line_number: Int,
  move: Move,
  hits: List<PrintedHit> = [],
  travel_height: Int? = none,
  raised_start: Int? = none,
  raised_end: Int? = none,
}

// `moves_checked` is none if there's no closing count.
pub data Report { collisions: List<PrintedCollision> = [], moves_checked: Int? = none }

// Returns the text that stands for each `*` of the pattern, or none if the line doesn't fit it.
fn blanks(line: Str, pattern: Str) -> List<Text>? {
  parts = pattern.split('*').list()
  var rest = try line.strip_prefix(parts[0]), found = List<Text>()
  for part in parts[1..] {
    (blank, after) = rest.cut_text(part)
    found.push(blank)
    rest = try after
  }

  if rest.is_empty() { found } else { none }
}

fn number(text: Str) -> Int { read_millimeters(text) else panic("{text} isn't a length") }

fn count(text: Str) -> Int {
  Int(text.parse_digits(10) else panic("{text} isn't plain digits"))
}

// How a count of something has to be written.
pub fn amount(number: Int, noun: Str) -> Text {
  if number == 1 { "1 {noun}" } else { "{number} {noun}s" }
}

fn point(text: Str) -> Point {
  [x, y, z] = text.split_text(", ").list() else panic("{text} isn't a point")
  Point { x: number(x), y: number(y), z: number(z) }
}

fn PrintedCollision.read_detail(edit self, line: Str) {
  if blanks(line, "  hits * at (*): needs * mm") is some([name, at, height]) {
    @hits.push(PrintedHit { name, at: point(at), needed_height: number(height) })
  } else if blanks(line, "  safe travel height: * mm") is some([height]) {
    @travel_height = number(height)
  } else if blanks(line, "  the move's start is too low as well: raise it to * mm") is some([z]) {
    @raised_start = number(z)
  } else if blanks(line, "  the move's end is too low as well: raise it to * mm") is some([z]) {
    @raised_end = number(z)
  } else {
    panic("the report has an unknown line: {line}")
  }
}

pub fn read(output: Str) -> Report {
  var report = Report {}
  for line in output.lines() {
    expect report.moves_checked is none
    if blanks(line, "line *: the move from (*) to (*) collides") is some([at, from, to]) {
      move = Move { from: point(from), to: point(to) }
      report.collisions.push(PrintedCollision { line_number: count(at), move })
    } else if line.starts_with(" ") {
      report.collisions[report.collisions.size - 1].read_detail(line)
    } else {
      moves = count(line.cut(' ').0)
      collisions = report.collisions.size
      verdict = if collisions == 0 { "all clear" } else { "{collisions} would collide" }
      expect line == "{amount(moves, "move")} checked: {verdict}"
      report.moves_checked = moves
    }
  }

  report
}

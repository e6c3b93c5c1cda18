// Reads a printed report back, as the plan's author would. Any line that it doesn't know fails the
// test.
import ./geometry { Move, Point }
import ./lengths { read_millimeters }
import ./replay { Advice }

pub data PrintedHit { name: Text, at: Point, needed_height: Int }

pub data PrintedTips { length: Int, line_number: Int }

pub data PrintedCollision {
  line_number: Int,
  move: Move,
  tips: PrintedTips?,
  hits: List<PrintedHit> = [],
  travel_height: Advice? = none,
  raised_start: Advice? = none,
  raised_end: Advice? = none,
}

pub data PrintedPlacement { line_number: Int, tips: PrintedTips?, hit: PrintedHit }

pub data PrintedStart { line_number: Int, hits: List<PrintedHit> }

pub data Report {
  start: PrintedStart? = none,              // This is none unless the start collides.
  collisions: List<PrintedCollision> = [],  // These are the moves that collide.
  placements: List<PrintedPlacement> = [],
  moves_checked: Int? = none,  // This is none if there's no closing count.
}

// Returns the text that stands for each `*` of the pattern, or none if the line doesn't fit it.
fn blanks(line: Str, pattern: Str) -> List<Text>? {
  parts = pattern.split('*').list()
  var rest = try line.strip_prefix(parts[0]), found = List<Text>()
  for part in parts[1..] {
    (blank, after) = rest.cut_text(part)
    found.push(blank)
    rest = try after
  }

  if rest.is_empty() { found } else { none }
}

fn number(text: Str) -> Int { read_millimeters(text) else panic("{text} isn't a length") }

fn count(text: Str) -> Int {
  Int(text.parse_digits(10) else panic("{text} isn't plain digits"))
}

// How a count of something has to be written.
pub fn amount(number: Int, noun: Str) -> Text {
  if number == 1 { "1 {noun}" } else { "{number} {noun}s" }
}

fn point(text: Str) -> Point {
  [x, y, z] = text.split_text(", ").list() else panic("{text} isn't a point")
  Point { x: number(x), y: number(y), z: number(z) }
}

fn read_hit(line: Str) -> PrintedHit? {
  some([name, at, height]) = blanks(line, "  hits * at (*): needs * mm") else return none
  PrintedHit { name, at: point(at), needed_height: number(height) }
}

fn read_tips(line: Str) -> PrintedTips? {
  some([length, at]) = blanks("{line}\n", "  carrying * mm tips from line *\n") else return none
  PrintedTips { length: number(length), line_number: count(at) }
}

fn read_raise(text: Str) -> Advice {
  if blanks(text, "raise it to * mm") is some([z]) { return :go_to(number(z)) }
  some([ceiling]) = blanks(text, "no height up to the ceiling of * mm is clear there")
    else panic("the report has unknown advice: {text}")
  :out_of_reach(number(ceiling))
}

fn PrintedCollision.read_detail(edit self, line: Str) {
  if read_hit(line) is some(hit) {
    @hits.push(hit)
  } else if blanks(line, "  safe travel height: * mm") is some([height]) {
    @travel_height = :go_to(number(height))
  } else if blanks(line, "  no height up to the ceiling of * mm clears this path") is some([z]) {
    @travel_height = :out_of_reach(number(z))
  } else if line.strip_prefix("  the move's start is too low as well: ") is some(advice) {
    @raised_start = read_raise(advice)
  } else if line.strip_prefix("  the move's end is too low as well: ") is some(advice) {
    @raised_end = read_raise(advice)
  } else {
    panic("the report has an unknown line: {line}")
  }
}

fn Report.verdict(self) -> Text {
  if @collisions.is_empty() and @placements.is_empty() and @start is none { return "all clear" }
  var parts: List<Text> = ["{@collisions.size} would collide"]
  if @placements.size > 0 {
    parts.push("{amount(@placements.size, "placement")} would collide with the head")
  }

  if @start is not none { parts.push("the start would collide") }
  parts.join("; ")
}

// Returns each line that isn't indented, with the indented ones that follow it.
fn paragraphs(output: Str) -> List<(Text, List<Text>)> {
  var found = List<(Text, List<Text>)>()
  for line in output.lines() {
    if line.starts_with(" ") { found[found.size - 1].1.push(line) } else { found.push((line, [])) }
  }

  found
}

pub fn read(output: Str) -> Report {
  var report = Report {}, line_numbers = List<Int>()
  for (line, indented) in paragraphs(output) {
    expect report.moves_checked is none
    tips = read_tips(indented.first() else "")
    details = indented[Int(tips is not none)..]
    if blanks(line, "line *: the move from (*) to (*) collides") is some([at, from, to]) {
      move = Move { from: point(from), to: point(to) }
      var collision = PrintedCollision { line_number: count(at), move, tips }
      for detail in details { collision.read_detail(detail) }
      report.collisions.push(collision)
      line_numbers.push(count(at))
    } else if blanks(line, "line *: the placement collides with the head") is some([at]) {
      [some(hit)] = details.map(detail => read_hit(detail)) else panic("a placement has one hit")
      report.placements.push(PrintedPlacement { line_number: count(at), tips, hit })
      line_numbers.push(count(at))
    } else if blanks(line, "line *: the start collides") is some([at]) {
      expect line_numbers.is_empty()
      hits = indented.map(detail => read_hit(detail) else panic("a start has only hits"))
      report.start = PrintedStart { line_number: count(at), hits }
      line_numbers.push(count(at))
    } else {
      moves = count(line.cut(' ').0)
      expect line == "{amount(moves, "move")} checked: {report.verdict()}" and indented.is_empty()
      report.moves_checked = moves
    }
  }

  expect line_numbers.is_sorted()
  report
}

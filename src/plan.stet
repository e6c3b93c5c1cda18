// Splits a run plan into lines, and reads each as a step. README.md describes the steps.
import io
import unicode
import ./geometry { Area, Footprint, Point, Span }
import ./lengths { Coordinate, Length, max_length, millimeters, read_millimeters }

pub type TipLength = Int where 1 <= it <= max_length

pub type Step =
  | margin(Length)
  | slot(name: Text, area: Area)
  | labware(name: Text, slot: Text, height: Length)
  | head(Footprint)
  | ceiling(Length)
  | start(Point)
  | move(Point)
  | pick(labware: Text)
  | pick_tips(labware: Text, length: TipLength)
  | dispense(labware: Text)
  | drop(labware: Text)
  | lid(slot: Text, height: Length)
  | remove_lid(slot: Text)
  | remove_lids(slot: Text)

// Why a line can't be read or carried out, in words for the plan's author.
pub data PlanError { message: Text }

const byte_order_mark = "\u{feff}"

// The bytes leave out the LF. The CR of a CR LF stays, and is read as a space.
pub data Line { bytes: List<u8>, has_ending: Bool }

// This can't use the reader's read_line, which doesn't show whether a line had an ending.
pub fn next_line(edit input: io.Reader) -> Line? {
  claim io.Reader.read_until.calls.size == 1
  claim if succeeds {
    last io.Reader.read_until returned read and match (read, result) {
      (some(whole), some(line)) =>
        whole == line.bytes or whole == byte_order_mark.bytes + line.bytes
      else => read is none and result is none
    }
  }

  start = input.position()
  var bytes = try input.read_until('\n')

  // The reader moves past an LF without returning it, so it only goes further than the bytes if
  // there was one. They have to be counted before the byte-order mark is removed.
  has_ending = input.position() - start > bytes.size
  if start == 0 and bytes.starts_with(byte_order_mark) {
    bytes.remove_range(0, byte_order_mark.size)
  }

  Line { bytes, has_ending }
}

table Keyword | operands: Str {
  margin      | "HEIGHT"
  slot        | "NAME X Y WIDTH DEPTH"
  labware     | "NAME SLOT HEIGHT"
  head        | "LEFT RIGHT FRONT BACK"
  ceiling     | "HEIGHT"
  start       | "X Y Z"
  move        | "X Y Z"
  pick        | "LABWARE [LENGTH]"
  dispense    | "LABWARE"
  drop        | "LABWARE"
  lid         | "SLOT HEIGHT"
  remove_lid  | "SLOT"
  remove_lids | "SLOT"
}

fn read_number(word: Str, low: Int, high: Int) -> Int {
  claim if succeeds { low <= result <= high }

  if read_millimeters(word) is some(number) and low <= number <= high { return number }
  range = "from {millimeters(low)} to {millimeters(high)}"
  fail PlanError {
    message: "expected millimeters {range}, with at most 3 decimals, but got {word}",
  }
}

fn read_coordinate(word: Str) -> Coordinate { read_number(word, -max_length, max_length) }

fn read_length(word: Str) -> Length { read_number(word, 0, max_length) }

fn read_point(x: Str, y: Str, z: Str) -> Point {
  Point { x: read_coordinate(x), y: read_coordinate(y), z: read_length(z) }
}

fn read_span(start: Str, size: Str) -> Span {
  low = read_number(start, -max_length, max_length - 1)
  Span { low, high: low + read_number(size, 1, max_length - low) }
}

// Unicode's line breaks, apart from the line feed that a plan's lines end with.
table line_break_name(c: Char) -> Str? {
  '\u{b}'    => "vertical tab"
  '\u{c}'    => "form feed"
  '\r'       => "carriage return"
  '\u{85}'   => "next-line character (U+0085)"
  '\u{2028}' => "line separator (U+2028)"
  '\u{2029}' => "paragraph separator (U+2029)"
  else       => none
}

// Returns none for a line that has only a comment, or nothing.
pub fn read_step(line: Line) -> Step? {
  claim if succeeds and not line.has_ending { result is none }

  // An editor may show what follows a line break as a line of its own, though here it could be part
  // of a comment.
  for c in unicode.trim(line.bytes.utf8_lossy()).chars {
    if line_break_name(c) is some(name) {
      fail PlanError { message: "there's a {name} inside the line" }
    }
  }

  before_comment = line.bytes.cut('#').0
  if before_comment.words().first() is none { return none }

  // What's left of a step that was cut off may read as another, such as a lower move.
  if not line.has_ending {
    fail PlanError {
      message: "the plan may be cut off, since this line has no ending. "
        + "If it's whole, end the line",
    }
  }

  text = before_comment.utf8() else fail PlanError { message: "the line isn't UTF-8" }
  words = text.words().list()
  first = words[0]
  keyword = Keyword.from_name(first) else {
    known = Keyword.all.map(each => each.name).join(", ")
    fail PlanError { message: "there's no step called {first} (the steps are {known})" }
  }

  match (keyword, words[1..]) {
    (:margin, [height]) => :margin(read_length(height))
    (:slot, [name, x, y, width, depth]) =>
      :slot(name, Area { x: read_span(x, width), y: read_span(y, depth) })
    (:labware, [name, slot, height]) => :labware(name, slot, read_length(height))
    (:head, [left, right, front, back]) => :head(Footprint {
      left: read_length(left),
      right: read_length(right),
      front: read_length(front),
      back: read_length(back),
    })
    (:ceiling, [height]) => :ceiling(read_length(height))
    (:start, [x, y, z]) => :start(read_point(x, y, z))
    (:move, [x, y, z]) => :move(read_point(x, y, z))
    (:pick, [labware]) => :pick(labware)
    (:pick, [labware, length]) => :pick_tips(labware, read_number(length, 1, max_length))
    (:dispense, [labware]) => :dispense(labware)
    (:drop, [labware]) => :drop(labware)
    (:lid, [slot, height]) => :lid(slot, read_length(height))
    (:remove_lid, [slot]) => :remove_lid(slot)
    (:remove_lids, [slot]) => :remove_lids(slot)
    else => fail PlanError { message: "expected {keyword.name} {keyword.operands}" }
  }
}

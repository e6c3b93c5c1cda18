// Generates runs for the tests. Slots, labware and lids come and go between the moves, which go in
// any direction. Numbers are on a coarse grid or a micrometer off it, so that slots often share an
// edge, and moves often follow one, clip a corner or are right at the margin.
import random
import ./geometry { Area, Footprint, Point, Span }
import ./lengths { Coordinate, Length, max_length }
import ./model { Model }
import ./plan { Step }

// The grid's steps, in micrometers. It runs from -4 to 4 across the deck, and from 0 to 10 upward.
pub table Grid | across: Int | upward: Int {
  tiny         | 1           | 1
  bench        | 42_740      | 7_200
  largest      | 250_000_000 | 100_000_000
}

type Generator { rng: random.Rng, grid: Grid, model: Model = Model {} }

fn Generator.near(edit self, number: Int) -> Int {
  if @rng.chance(0.25) { number + @rng.between(-1, 1) } else { number }
}

fn Generator.coordinate(edit self, line: Int) -> Coordinate {
  @near(line * @grid.across).clamp(-max_length, max_length)
}

fn Generator.height(edit self, most: Int) -> Length {
  @near(@rng.between(0, most) * @grid.upward).clamp(0, max_length)
}

// Most sides are short or 0, so that the head can still dip between two stacks.
fn Generator.side(edit self) -> Length {
  @near([0, 0, 0, 1, 1, 4][@rng.below(6)] * @grid.across).clamp(0, max_length)
}

fn Generator.span(edit self) -> Span {
  line = @rng.between(-4, 3)
  low = min(@coordinate(line), max_length - 1)
  Span { low, high: max(@coordinate(line + @rng.between(1, 4)), low + 1) }
}

fn Generator.edge_or_middle(edit self, span: Span) -> Coordinate {
  @near(span.low + (span.high - span.low) * @rng.below(3) / 2).clamp(-max_length, max_length)
}

// Each coordinate is sometimes the head's own, which makes a move level, upright or along an edge.
fn Generator.point(edit self) -> Point {
  var point = Point {
    x: @coordinate(@rng.between(-4, 4)),
    y: @coordinate(@rng.between(-4, 4)),
    z: @height(10),
  }

  if @rng.choice(@model.slots) is some(slot) and @rng.chance(0.4) {
    point.x = @edge_or_middle(slot.area.x)
    point.y = @edge_or_middle(slot.area.y)
  }

  // Most points that would be too high are put at the ceiling, or a micrometer off it.
  if @model.ceiling is some(ceiling) and point.z > ceiling and @rng.chance(0.8) {
    point.z = @near(ceiling).clamp(0, max_length)
  }

  head = @model.head else return point
  if @rng.chance(0.2) { point.x = head.x }
  if @rng.chance(0.2) { point.y = head.y }
  if @rng.chance(0.2) { point.z = @near(head.z).clamp(0, max_length) }
  point
}

// Some names differ only in their case, and some begin with another.
fn Generator.name(edit self) -> Text {
  "{["a", "A", "é"][@rng.below(3)]}{"1".repeat(@rng.below(4))}"
}

fn Generator.step(edit self) -> Step {
  beneath = @model.slots.filter(slot => @model.head is some(head) and slot.area.is_beneath(head))
  known = @rng.choice(if beneath.size > 0 and @rng.chance(0.5) { beneath } else { @model.slots })
  slot = if known is some(chosen) and @rng.chance(0.9) { chosen.name } else { @name() }
  labware = if known?.labware is some((name, _)) { name } else { @name() }

  // Few steps could pick up tips by chance, so this often tries to when it's over labware.
  if beneath.any(each => each.holds(labware)) and @rng.chance(0.3) {
    if @model.tips is none { return :pick_tips(labware, max(@height(3), 1)) }
    if @rng.chance(0.3) { return :drop(labware) }
  }

  match @rng.below(31) {
    0 | 1 => :margin(@height(2))
    2 | 3 => :start(@point())
    4..=8 => :slot(@name(), Area { x: @span(), y: @span() })
    9 | 10 => :labware(@name(), slot, @height(5))
    11..=13 => :lid(slot, @height(3))
    14 => :remove_lid(slot)
    15 => :remove_lids(slot)
    16 => :pick(labware)
    17 => :dispense(labware)
    18 | 19 => :head(Footprint { left: @side(), right: @side(), front: @side(), back: @side() })
    20 => :pick_tips(labware, max(@height(5), 1))
    21 => :drop(labware)
    22 => :ceiling(@height(10))
    else => :move(@point())
  }
}

// Returns the steps of a run, some of which are mistakes.
pub fn with_mistakes(seed: u64, grid: Grid) -> List<Step> {
  var generator = Generator { rng: random.new(seed), grid }, steps = List<Step>()
  for _ in 0..120 {
    step = generator.step()
    if generator.model.allows(step) { _ = generator.model.apply(step) }
    steps.push(step)
  }

  steps
}

pub fn without_mistakes(seed: u64, grid: Grid) -> List<Step> {
  var plain = Model {}, steps = List<Step>()
  for step in with_mistakes(seed, grid) {
    if not plain.allows(step) { continue }
    _ = plain.apply(step)
    steps.push(step)
  }

  steps
}

// Returns a run in which no move collides, and the first `most` starts or placements that collide
// are the only ones. Also returns how many of those it has.
pub fn with_clear_moves(seed: u64, grid: Grid, most: Int) -> (List<Step>, Int) {
  var plain = Model {}, steps = List<Step>(), crowdings = 0
  for step in with_mistakes(seed, grid) {
    if not plain.allows(step) { continue }
    var next = copy plain
    if next.apply(step) is some(crash) {
      if crash is :move(_) or crowdings == most { continue }
      crowdings += 1
    }

    plain = next
    steps.push(step)
  }

  (steps, crowdings)
}

fn in_millimeters(numbers: [Int]) -> Text {
  numbers
    .map(number => {
      sign = if number < 0 { "-" } else { "" }
      "{sign}{number.abs() / 1000}.{(number.abs() % 1000).zero_pad(3)}"
    })
    .join(" ")
}

fn line_for(step: Step) -> Text {
  match step {
    :margin(height) => "margin {in_millimeters([height])}"
    :slot(name, Area { x, y }) =>
      "slot {name} {in_millimeters([x.low, y.low, x.high - x.low, y.high - y.low])}"
    :labware(name, slot, height) => "labware {name} {slot} {in_millimeters([height])}"
    :head(size) => "head {in_millimeters([size.left, size.right, size.front, size.back])}"
    :ceiling(height) => "ceiling {in_millimeters([height])}"
    :start(point) => "start {in_millimeters([point.x, point.y, point.z])}"
    :move(point) => "move {in_millimeters([point.x, point.y, point.z])}"
    :pick(labware) => "pick {labware}"
    :pick_tips(labware, length) => "pick {labware} {in_millimeters([length])}"
    :dispense(labware) => "dispense {labware}"
    :drop(labware) => "drop {labware}"
    :lid(slot, height) => "lid {slot} {in_millimeters([height])}"
    :remove_lid(slot) => "remove_lid {slot}"
    :remove_lids(slot) => "remove_lids {slot}"
  }
}

// Writes a plan that has one step on each line.
pub fn plan_text(steps: [Step]) -> Text { steps.map(step => "{line_for(step)}\n").join("") }

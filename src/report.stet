// Words the report for the plan's author: each collision, and then the closing line.
import printf
import ./clearance { Obstacle }
import ./deck { Stack }
import ./lengths { Height, millimeters }
import ./replay { Advice, Collision, MoveCollision, StandingCollision, Tips }
import ./vector { Vec3, position, position_along }

// What a whole check found.
pub data Tally {
  moves: Int = 0,
  colliding_moves: Int = 0,
  colliding_placements: Int = 0,
  start_collides: Bool = false,
}

pub fn Tally.is_clear(self) -> Bool {
  @colliding_moves == 0 and @colliding_placements == 0 and not @start_collides
}

pub fn collision_text(line_number: Int, collision: Collision) -> Text {
  match collision {
    :move(moved) => move_text(line_number, moved)
    :placement(placed) => standing_text(line_number, "the placement collides with the head", placed)
    :start(started) => standing_text(line_number, "the start collides", started)
  }
}

fn move_text(line_number: Int, collision: MoveCollision) -> Text {
  move = collision.move
  ends = "from {position_text(position(move.from))} to {position_text(position(move.to))}"
  var text = "line {line_number}: the move {ends} collides\n{tips_text(collision.tips)}"
  for hit in collision.hits {
    text.add(hit_text(hit.obstacle, position_along(move, hit.lowest), hit.needed_height))
  }

  text.add("  {travel_text(collision.travel_height)}\n")

  for (end, raised) in [("start", collision.raised_start), ("end", collision.raised_end)] {
    if raised is some(advice) {
      text.add("  the move's {end} is too low as well: {raise_text(advice)}\n")
    }
  }

  text
}

fn travel_text(advice: Advice) -> Text {
  match advice {
    :go_to(height) => "safe travel height: {millimeters(height)} mm"
    :out_of_reach(ceiling) =>
      "no height up to the ceiling of {millimeters(ceiling)} mm clears this path"
  }
}

fn raise_text(advice: Advice) -> Text {
  match advice {
    :go_to(height) => "raise it to {millimeters(height)} mm"
    :out_of_reach(ceiling) =>
      "no height up to the ceiling of {millimeters(ceiling)} mm is clear there"
  }
}

fn standing_text(line_number: Int, heading: Str, collision: StandingCollision) -> Text {
  var text = "line {line_number}: {heading}\n{tips_text(collision.tips)}"
  for hit in collision.hits {
    text.add(hit_text(:stack(hit.stack), position(collision.position), hit.needed_height))
  }

  text
}

fn tips_text(carried: Tips?) -> Text {
  tips = carried else return ""
  "  carrying {millimeters(tips.length)} mm tips from line {tips.line_number}\n"
}

fn hit_text(obstacle: Obstacle, at: Vec3, needed_height: Height) -> Text {
  name = match obstacle {
    :stack(stack) => printf.replace_control_chars(stack_name(stack))
    :deck => "the deck"
  }

  "  hits {name} at {position_text(at)}: needs {millimeters(needed_height)} mm\n"
}

fn stack_name(stack: Stack) -> Text {
  lids = count_text(stack.lids, "lid")
  match stack.labware {
    none => "{lids} in slot {stack.slot}"
    some(labware) if stack.lids == 0 => "{labware} in slot {stack.slot}"
    some(labware) => "{labware} with {lids} in slot {stack.slot}"
  }
}

pub fn closing_line(tally: Tally) -> Text {
  var verdict = if tally.is_clear() { "all clear" } else { "{tally.colliding_moves} would collide" }
  if tally.colliding_placements > 0 {
    placements = count_text(tally.colliding_placements, "placement")
    verdict.add("; {placements} would collide with the head")
  }

  if tally.start_collides { verdict.add("; the start would collide") }

  "{count_text(tally.moves, "move")} checked: {verdict}\n"
}

// Counts are in plain digits, so this can't use with_noun, which adds commas.
fn count_text(count: Int, noun: Str) -> Text { "{count} {noun}{if count == 1 { "" } else { "s" }}" }

fn position_text(at: Vec3) -> Text {
  rounded = [at.x.round(), at.y.round(), at.z.round()]
  "({rounded.map(micrometers => millimeters(Int(micrometers))).join(", ")})"
}

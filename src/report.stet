// Words a collision for the plan's author.
import printf
import ./clearance { Hit }
import ./deck { Stack }
import ./geometry { Move }
import ./lengths { millimeters }
import ./replay { Collision }
import ./vector { Vec3, position, position_along }

pub fn collision_text(line_number: Int, collision: Collision) -> Text {
  move = collision.move
  ends = "from {position_text(position(move.from))} to {position_text(position(move.to))}"
  var text = "line {line_number}: the move {ends} collides\n"
  for hit in collision.hits { text.add(hit_text(move, hit)) }
  text.add("  safe travel height: {millimeters(collision.travel_height)} mm\n")

  for (end, raised) in [("start", collision.raised_start), ("end", collision.raised_end)] {
    if raised is some(height) {
      text.add("  the move's {end} is too low as well: raise it to {millimeters(height)} mm\n")
    }
  }

  text
}

fn hit_text(move: Move, hit: Hit) -> Text {
  name = printf.replace_control_chars(stack_name(hit.stack))
  lowest = position_text(position_along(move, hit.lowest))
  "  hits {name} at {lowest}: needs {millimeters(hit.needed_height)} mm\n"
}

fn stack_name(stack: Stack) -> Text {
  lids = count_text(stack.lids, "lid")
  match stack.labware {
    none => "{lids} in slot {stack.slot}"
    some(labware) if stack.lids == 0 => "{labware} in slot {stack.slot}"
    some(labware) => "{labware} with {lids} in slot {stack.slot}"
  }
}

// Counts are in plain digits, so this can't use with_noun, which adds commas.
pub fn count_text(count: Int, noun: Str) -> Text {
  "{count} {noun}{if count == 1 { "" } else { "s" }}"
}

fn position_text(at: Vec3) -> Text {
  rounded = [at.x.round(), at.y.round(), at.z.round()]
  "({rounded.map(micrometers => millimeters(Int(micrometers))).join(", ")})"
}

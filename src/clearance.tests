import ./geometry { Area, Span, one_point }
import ./lengths { Coordinate }

const margin = 5
const bare = Head { footprint: one_point, tip_length: 0 }

fn stack_at(slot: Str, x: Coordinate, top: Length) -> Stack {
  area = Area { x: Span { low: x, high: x + 10 }, y: Span { low: 0, high: 10 } }
  Stack { slot, area, labware: "plate", lids: 0, top }
}

const row: List<Stack> = [stack_at("A", 10, 60), stack_at("B", 40, 14), stack_at("C", 70, 30)]

// A move along the middle of the row, between two pairs of x and z.
fn along_row(from: (Coordinate, Length), to: (Coordinate, Length)) -> Move {
  Move { from: Point { x: from.0, y: 5, z: from.1 }, to: Point { x: to.0, y: 5, z: to.1 } }
}

fn slots_hit(move: Move, head: Head = bare) -> Text {
  hits(move, head, row, margin)
    .map(hit => if hit.obstacle is :stack(stack) { stack.slot } else { "deck" })
    .join(" ")
}

test "a move that's exactly the margin above a top passes, and one just below that doesn't" {
  expect slots_hit(along_row((0, 65), (100, 65))) == ""
  expect slots_hit(along_row((0, 64), (100, 64))) == "A"
  expect slots_hit(along_row((0, 18), (100, 18))) == "A B C"
}

test "a sloping move is judged by its height over each stack, and not by its ends" {
  expect slots_hit(along_row((0, 115), (100, 15))) == ""
  expect slots_hit(along_row((0, 114), (100, 14))) == "C"
  expect slots_hit(along_row((15, 65), (45, 19))) == "A"
}

test "an empty deck is never hit without tips" {
  expect hits(along_row((0, 0), (100, 0)), bare, [], margin).is_empty()
}

type Small = Int where 0 <= it <= 6
type Side = Int where 0 <= it <= 2

// With coordinates of 0 to 6, a move can only cross an edge at a multiple of a sixtieth of its
// length. So trying each sixtieth gives the exact answer. The square is at least as wide as the
// gaps between the points of the head that are tried, so it can't slip between them.
test "a hit is what a walk along the move finds" (
  from: [Small; 3],
  to: [Small; 3],
  top: Small,
  gap: Small,
  sides: [Side; 4]?,
  tips: Side?,
) {
  [left, right, front, back] = (sides else [0, 0, 0, 0])
  tip_length = tips else 0
  var is_hit = false, hits_the_deck = false
  for step in 0..=60 {
    x = from[0] * (60 - step) + to[0] * step
    y = from[1] * (60 - step) + to[1] * step
    z = from[2] * (60 - step) + to[2] * step - tip_length * 60
    if tip_length > 0 and z < gap * 60 { hits_the_deck = true }
    for across in -left..=right {
      for along in -front..=back {
        is_over = 2 * 60 <= x + across * 60 <= 4 * 60 and 60 <= y + along * 60 <= 3 * 60
        if is_over and z < (top + gap) * 60 { is_hit = true }
      }
    }
  }

  move = Move {
    from: Point { x: from[0], y: from[1], z: from[2] },
    to: Point { x: to[0], y: to[1], z: to[2] },
  }

  area = Area { x: Span { low: 2, high: 4 }, y: Span { low: 1, high: 3 } }
  head = Head { footprint: Footprint { left, right, front, back }, tip_length }
  found = hits(move, head, [Stack { ..row[0], area, top }], gap)
  expect found.count(hit => hit.obstacle is :stack(_)) == Int(is_hit)
  expect found.count(hit => hit.obstacle is :deck) == Int(hits_the_deck)
}

test "the travel height is set by the tallest stack on the path" {
  expect travel_height(along_row((0, 0), (100, 0)), bare, row, margin) == 65
  expect travel_height(along_row((21, 0), (100, 0)), bare, row, margin) == 35
  expect travel_height(along_row((21, 0), (39, 0)), bare, row, margin) == 0
}

test "the travel height also clears a tall stack that the move itself passed over" {
  move = along_row((0, 114), (100, 14))
  expect slots_hit(move) == "C" and travel_height(move, bare, row, margin) == 65
}

test "the travel height and a raised end count what's under any part of the head" {
  wide = Head { ..bare, footprint: Footprint { ..one_point, left: 3, right: 2 } }
  expect travel_height(along_row((23, 0), (37, 0)), wide, row, margin) == 65
  expect travel_height(along_row((24, 0), (38, 0)), wide, row, margin) == 19
  expect travel_height(along_row((24, 0), (37, 0)), wide, row, margin) == 0
  expect raised_height(Point { x: 23, y: 5, z: 64 }, wide, row, margin) == 65
  expect raised_height(Point { x: 24, y: 5, z: 0 }, wide, row, margin) is none
}

const tipped = Head { ..bare, tip_length: 10 }

test "tips may be exactly the margin above the deck, and no lower" {
  expect slots_hit(along_row((21, 15), (39, 15)), tipped) == ""
  expect slots_hit(along_row((21, 15), (39, 14)), tipped) == "deck"
  expect travel_height(along_row((21, 90), (39, 14)), tipped, row, margin) == 15
  expect raised_height(Point { x: 21, y: 5, z: 14 }, tipped, row, margin) == 15
}

test "the deck is listed where it's met, and after a stack that's met at once" {
  expect slots_hit(along_row((30, 9), (100, 9)), tipped) == "deck B C"
  expect slots_hit(along_row((45, 9), (100, 9)), tipped) == "B deck C"
  expect slots_hit(along_row((30, 19), (100, 5)), tipped) == "B deck C"
  expect slots_hit(along_row((30, 17), (50, 13)), tipped) == "B deck"
}

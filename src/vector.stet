// Head positions and move directions, in micrometers. These are floats, so they only show a reader
// where a hit is. Whether there is one is decided exactly, in geometry.stet.
import ./geometry { Fraction, Move, Point }

pub data Vec3 { x: F64, y: F64, z: F64 }
pub Vec3 is vector

pub fn position(point: Point) -> Vec3 { Vec3 { x: F64(point.x), y: F64(point.y), z: F64(point.z) } }

fn direction(move: Move) -> Vec3 { position(move.to) - position(move.from) }

// The height is worked out in whole numbers, since on a long move a float could round one that's
// too low up to the height that's needed.
pub fn position_along(move: Move, done: Fraction) -> Vec3 {
  along = position(move.from) + direction(move) * F64(done.part) / F64(done.whole)
  Vec3 { ..along, z: F64(move.height_at(done)) }
}

test "a position along a move lies between its ends" {
  move = Move { from: Point { x: 10, y: 0, z: 0 }, to: Point { x: -39, y: 0, z: 98 } }
  expect position_along(move, Fraction { part: 0, whole: 49 }) == position(move.from)
  expect position_along(move, Fraction { part: 1, whole: 49 }) == Vec3 { x: 9, y: 0, z: 2 }
  expect position_along(move, Fraction { part: 49, whole: 49 }) == position(move.to)
}

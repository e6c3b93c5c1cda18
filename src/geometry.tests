const square = Area { x: Span { low: 10, high: 20 }, y: Span { low: 10, high: 20 } }

fn point(x: Coordinate, y: Coordinate, z: Length) -> Point { Point { x, y, z } }

// Returns how many percent of the move are done at its lowest point over the square.
fn lowest_percent(from: Point, to: Point, footprint: Footprint = one_point) -> Int? {
  Move { from, to }.lowest_over(footprint, square).map(lowest => 100 * lowest.part / lowest.whole)
}

test "a rising move is lowest where it enters, and a falling one where it leaves" {
  expect lowest_percent(point(0, 15, 0), point(100, 15, 9)) == 10
  expect lowest_percent(point(0, 15, 9), point(100, 15, 0)) == 20
  expect lowest_percent(point(15, 100, 0), point(15, 0, 9)) == 80
  expect lowest_percent(point(15, 100, 9), point(15, 0, 0)) == 90
}

test "a move that's straight down, or goes nowhere, is over what it starts over" {
  expect lowest_percent(point(15, 15, 9), point(15, 15, 0)) == 100
  expect lowest_percent(point(15, 15, 9), point(15, 15, 9)) == 0
  expect lowest_percent(point(21, 15, 9), point(21, 15, 0)) is none
}

test "an edge or a corner counts, and a micrometer beyond it doesn't" {
  expect lowest_percent(point(0, 20, 5), point(100, 20, 5)) == 10
  expect lowest_percent(point(0, 21, 5), point(100, 21, 5)) is none
  expect lowest_percent(point(0, 20, 5), point(20, 0, 5)) == 50
  expect lowest_percent(point(0, 19, 5), point(19, 0, 5)) is none
}

test "the longest move is still exact" {
  from = point(-max_length, -max_length, 0)
  expect lowest_percent(from, point(max_length, max_length, max_length)) == 50
  expect lowest_percent(from, point(max_length, max_length - 19, max_length)) == 50

  // This one misses the corner by 0.0000002 micrometers.
  expect lowest_percent(from, point(max_length, max_length - 20, max_length)) is none
}

const lopsided = Footprint { left: 1, right: 2, front: 3, back: 4 }

test "each side of the head reaches the area by its own size" {
  expect lowest_percent(point(0, 15, 0), point(100, 15, 9), lopsided) == 8
  expect lowest_percent(point(0, 15, 9), point(100, 15, 0), lopsided) == 21
  expect lowest_percent(point(15, 0, 0), point(15, 100, 9), lopsided) == 6
  expect lowest_percent(point(15, 0, 9), point(15, 100, 0), lopsided) == 23
}

test "a diagonal move may pass a corner that the head doesn't sweep" {
  expect lowest_percent(point(0, 14, 5), point(14, 0, 5), lopsided) == 57
  expect lowest_percent(point(0, 13, 5), point(13, 0, 5), lopsided) is none
}

test "the largest head is still exact" {
  wide = Footprint { left: max_length, right: max_length, front: max_length, back: max_length }
  far = point(-max_length, -max_length, 0)
  expect lowest_percent(far, point(-max_length + 10, max_length, 0), wide) == 100
  expect lowest_percent(far, point(-max_length + 9, max_length, 0), wide) is none
}

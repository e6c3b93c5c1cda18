// Finds where the head is lowest over a rectangle of the deck during a straight move. It uses whole
// numbers and fractions, since rounding could lose a move that only clips a corner.
import ./lengths { Coordinate, Height, Length, max_length }

pub data Point { x: Coordinate, y: Coordinate, z: Length }
pub data Move { from: Point, to: Point }

// A span and an area include their edges.
pub data Span { low: Coordinate, high: Coordinate } where low <= high
pub data Area { x: Span, y: Span }

const every_coordinate = Span { low: -max_length, high: max_length }

pub const everywhere = Area { x: every_coordinate, y: every_coordinate }

pub fn Area.is_beneath(self, point: Point) -> Bool {
  @x.low <= point.x <= @x.high and @y.low <= point.y <= @y.high
}

// How far the head's flat underside reaches from its position. Left and front are toward lower x
// and y.
pub data Footprint { left: Length, right: Length, front: Length, back: Length }

pub const one_point = Footprint { left: 0, right: 0, front: 0, back: 0 }

// Says whether any part of the head is over the area.
pub fn Footprint.is_over(self, area: Area, position: Point) -> Bool {
  position.x - @left <= area.x.high
    and area.x.low <= position.x + @right
    and position.y - @front <= area.y.high
    and area.y.low <= position.y + @back
}

type Distance = Int where 0 <= it <= 2 * max_length

// How much of a move is done, from 0 at its start to 1 at its end.
pub data Fraction { part: Distance, whole: Distance } where part <= whole and whole > 0

// The same for claims, which speak of every point on a move, so its numbers have no limit.
pub spec data Progress { part: Int, whole: Int }

pub spec fn Progress.is_on_move(self) -> Bool { 0 <= @part <= @whole and @whole > 0 }

pub spec fn Fraction.progress(self) -> Progress { Progress { part: @part, whole: @whole } }

// A coordinate of the head on its way between two values, multiplied by `t.whole`.
pub spec fn scaled_position(from: Int, to: Int, t: Progress) -> Int {
  from * t.whole + (to - from) * t.part
}

// Some part of the head is over the area, since the area isn't wholly beyond any of its edges.
pub spec fn Move.is_over(self, footprint: Footprint, area: Area, t: Progress) -> Bool {
  x = scaled_position(@from.x, @to.x, t)
  y = scaled_position(@from.y, @to.y, t)
  t.is_on_move()
    and x - footprint.left * t.whole <= area.x.high * t.whole
    and area.x.low * t.whole <= x + footprint.right * t.whole
    and y - footprint.front * t.whole <= area.y.high * t.whole
    and area.y.low * t.whole <= y + footprint.back * t.whole
}

pub spec fn Move.is_below(self, height: Int, t: Progress) -> Bool {
  scaled_position(@from.z, @to.z, t) < height * t.whole
}

pub spec fn Move.is_above(self, height: Int, t: Progress) -> Bool {
  scaled_position(@from.z, @to.z, t) > height * t.whole
}

// The height is rounded down, so that one that's just too low doesn't look high enough.
pub fn Move.height_at(self, done: Fraction) -> Length {
  claim not @is_below(result, done.progress()) and @is_below(result + 1, done.progress())

  (@from.z * (done.whole - done.part) + @to.z * done.part) / done.whole
}

// The part of a move between two fractions of it.
data Stretch { enter: Fraction, leave: Fraction }

pub spec fn is_in_order(a: Progress, b: Progress) -> Bool { a.part * b.whole <= b.part * a.whole }

spec fn covers(stretch: Stretch?, t: Progress) -> Bool {
  stretch is some(s) and is_in_order(s.enter.progress(), t) and is_in_order(t, s.leave.progress())
}

pub fn Fraction.is_before(self, other: Fraction) -> Bool {
  @part * other.whole < other.part * @whole
}

// A coordinate, give or take a distance.
type Bound = Int where -3 * max_length <= it <= 3 * max_length

// Returns the part of a move during which one of its coordinates is from `low` to `high`.
fn stretch_between(low: Bound, high: Bound, from: Coordinate, to: Coordinate) -> Stretch? {
  require low <= high
  claim every t: Progress {
    if t.is_on_move() {
      covers(result, t) == (low * t.whole <= scaled_position(from, to, t) <= high * t.whole)
    }
  }

  if max(from, to) < low or min(from, to) > high { return none }
  if from == to {
    return Stretch { enter: Fraction { part: 0, whole: 1 }, leave: Fraction { part: 1, whole: 1 } }
  }

  whole = (to - from).abs()
  (near, far) = if from < to { (low - from, high - from) } else { (from - high, from - low) }
  Stretch {
    enter: Fraction { part: max(near, 0), whole },
    leave: Fraction { part: min(far, whole), whole },
  }
}

fn Stretch.overlap(self, other: Stretch) -> Stretch? {
  claim every t: Progress {
    if t.is_on_move() { covers(result, t) == (covers(self, t) and covers(other, t)) }
  }

  claim if result is some(s) { is_in_order(s.enter.progress(), s.leave.progress()) }

  enter = if @enter.is_before(other.enter) { other.enter } else { @enter }
  leave = if @leave.is_before(other.leave) { @leave } else { other.leave }
  if leave.is_before(enter) { return none }
  Stretch { enter, leave }
}

// Returns the part of the move during which any of the head is over the area. The head's right edge
// reaches the area's left edge early, and so on, so this grows the area by the opposite sides.
fn Move.stretch_over(self, footprint: Footprint, area: Area) -> Stretch? {
  claim every t: Progress {
    if t.is_on_move() { covers(result, t) == @is_over(footprint, area, t) }
  }

  claim if result is some(s) { is_in_order(s.enter.progress(), s.leave.progress()) }

  Footprint { left, right, front, back } = footprint
  along_x = try stretch_between(area.x.low - right, area.x.high + left, @from.x, @to.x)
  along_y = try stretch_between(area.y.low - back, area.y.high + front, @from.y, @to.y)
  along_x.overlap(along_y)
}

// Returns none if the move is never over the area. Of equally low points, it returns the first.
pub fn Move.lowest_over(self, footprint: Footprint, area: Area) -> Fraction? {
  claim if result is some(lowest) { @is_over(footprint, area, lowest.progress()) }
  claim every t: Progress {
    if @is_over(footprint, area, t) {
      result is some(lowest)
        and if @to.z < @from.z {
          is_in_order(t, lowest.progress())
        } else {
          is_in_order(lowest.progress(), t)
        }
    }
  }

  over = try @stretch_over(footprint, area)
  if @to.z < @from.z { over.leave } else { over.enter }
}

// `lowest` is over the area, and no point of the move that's over the area is lower. Since the move
// is straight, none of them is further downhill.
pub spec fn Move.is_lowest_over(self, footprint: Footprint, area: Area, lowest: Progress) -> Bool {
  @is_over(footprint, area, lowest) and every t: Progress {
    if @is_over(footprint, area, t) {
      if @to.z < @from.z { is_in_order(t, lowest) } else { is_in_order(lowest, t) }
    }
  }
}

// Returns the move's lowest point over the area, if that's below `height`.
pub fn Move.dip_below(self, height: Height, footprint: Footprint, area: Area) -> Fraction? {
  claim if result is some(dip) {
    @is_lowest_over(footprint, area, dip.progress()) and @is_below(height, dip.progress())
  }

  claim if result is none {
    every t: Progress {
      if @is_over(footprint, area, t) { not @is_below(height, t) }
    }
  }

  lowest = try @lowest_over(footprint, area)
  if (@to.z - @from.z) * lowest.part < (height - @from.z) * lowest.whole { return lowest }

  prove every t: Progress {
    if @is_over(footprint, area, t) { not @is_below(height, t) }
  } by {
    higher_points_clear(@to.z - @from.z, height - @from.z, lowest.progress(), t)
  }

  none
}

// `first` is the earliest point of the move that's over the area and no higher than `height`.
pub spec fn Move.first_meets(
  self,
  height: Int,
  footprint: Footprint,
  area: Area,
  first: Progress,
) -> Bool {
  @is_over(footprint, area, first) and not @is_above(height, first) and every t: Progress {
    if @is_over(footprint, area, t) and not @is_above(height, t) { is_in_order(first, t) }
  }
}

// Returns where the move first touches a box of this height on the area, if it ever does.
pub fn Move.meeting_with(self, height: Height, footprint: Footprint, area: Area) -> Fraction? {
  claim if result is some(first) { @first_meets(height, footprint, area, first.progress()) }
  claim if result is none {
    every t: Progress {
      if @is_over(footprint, area, t) { @is_above(height, t) }
    }
  }

  over = try @stretch_over(footprint, area)
  along_z = try stretch_between(0, height, @from.z, @to.z)
  inside = try over.overlap(along_z)
  inside.enter
}

// If a move has gained the height that it needs at one point, it has at every point that's higher.
proof fn higher_points_clear(rise: Int, needed: Int, low: Progress, high: Progress) {
  require low.whole > 0, high.whole > 0, rise * low.part >= needed * low.whole
  require if rise < 0 { is_in_order(high, low) } else { is_in_order(low, high) }
  claim rise * high.part >= needed * high.whole
}

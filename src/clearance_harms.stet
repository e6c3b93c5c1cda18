// Proves that clearance.stet's answers rule out what would hurt a user. None of this runs.
part of clearance

// A spot on the deck, with its coordinates multiplied by the `whole` of some progress.
spec data Spot { x: Int, y: Int }

spec fn Spot.is_under_the_head(self, move: Move, footprint: Footprint, t: Progress) -> Bool {
  rightward = @x - scaled_position(move.from.x, move.to.x, t)
  backward = @y - scaled_position(move.from.y, move.to.y, t)
  t.is_on_move()
    and -footprint.left * t.whole <= rightward <= footprint.right * t.whole
    and -footprint.front * t.whole <= backward <= footprint.back * t.whole
}

spec fn Spot.is_in(self, area: Area, t: Progress) -> Bool {
  area.x.low * t.whole <= @x <= area.x.high * t.whole
    and area.y.low * t.whole <= @y <= area.y.high * t.whole
}

// How far the ends of the tips are above the deck, multiplied by `t.whole`.
spec fn room_below(move: Move, head: Head, t: Progress) -> Int {
  scaled_position(move.from.z, move.to.z, t) - head.tip_length * t.whole
}

// The harm to rule out: a move has no hits, and yet a corner of the head, or a tip, strikes
// something, or a tip scrapes the deck. This looks at each spot under the head by itself.
pub proof fn a_clear_move_strikes_nothing(move: Move, head: Head, stacks: [Stack], margin: Length) {
  require hits(move, head, stacks, margin).is_empty()

  claim every t: Progress {
    if t.is_on_move() and head.tip_length > 0 { room_below(move, head, t) >= margin * t.whole }
  }

  claim every stack in stacks {
    every t: Progress {
      every spot: Spot {
        if spot.is_under_the_head(move, head.footprint, t) and spot.is_in(stack.area, t) {
          room_below(move, head, t) >= (stack.top + margin) * t.whole
        }
      }
    }
  }
}

// The opposite harm is a false alarm, such as one for a corner that a diagonal move passes. Where a
// hit is shown, there really are tips too close to the deck, or some spot of the head is too close
// to the stack.
pub proof fn a_hit_is_real(hit: Hit, move: Move, head: Head, stacks: [Stack], margin: Length) {
  require hits(move, head, stacks, margin).has(hit)

  spec t = hit.lowest.progress()
  claim match hit.obstacle {
    :deck => head.tip_length > 0 and room_below(move, head, t) < margin * t.whole
    :stack(stack) => room_below(move, head, t) < (stack.top + margin) * t.whole and any spot: Spot {
      spot.is_under_the_head(move, head.footprint, t) and spot.is_in(stack.area, t)
    }
  }

  // One such spot is the front left corner of the part that they share.
  spec area = area_of(hit.obstacle)
  spec left = scaled_position(move.from.x, move.to.x, t) - head.footprint.left * t.whole
  spec front = scaled_position(move.from.y, move.to.y, t) - head.footprint.front * t.whole
  spec corner = Spot { x: max(left, area.x.low * t.whole), y: max(front, area.y.low * t.whole) }
  prove corner.is_under_the_head(move, head.footprint, t) and corner.is_in(area, t)
}

// Another harm: someone takes the advice, and the head still hits something. Once a move's ends are
// raised as advised, going straight to the travel height, across, and straight to the end is clear.
pub proof fn the_advice_is_safe(
  move: Move,
  head: Head,
  stacks: [Stack],
  margin: Length,
  start_z: Length,
  height: Length,
  end_z: Length,
) {
  require start_z == (raised_height(move.from, head, stacks, margin) else move.from.z)
  require height == travel_height(move, head, stacks, margin)
  require end_z == (raised_height(move.to, head, stacks, margin) else move.to.z)

  spec start = Point { ..move.from, z: start_z }
  spec end = Point { ..move.to, z: end_z }
  spec across = Move { from: Point { ..start, z: height }, to: Point { ..end, z: height } }
  claim every obstacle in with_the_deck(stacks) {
    clears(Move { from: start, to: across.from }, head, obstacle, margin)
      and clears(across, head, obstacle, margin)
      and clears(Move { from: across.to, to: end }, head, obstacle, margin)
  } by {
    upright_moves_are_clear(move, head, obstacle, margin, start, height)
    upright_moves_are_clear(move, head, obstacle, margin, end, height)
  }
}

// At either end of a move, if the head clears an obstacle where it stands, it clears it all the way
// to and from a height that clears the path.
proof fn upright_moves_are_clear(
  move: Move,
  head: Head,
  obstacle: Obstacle,
  margin: Length,
  end: Point,
  height: Length,
) {
  require (end.x, end.y) == (move.from.x, move.from.y) or (end.x, end.y) == (move.to.x, move.to.y)
  require clears(standing_at(end), head, obstacle, margin)
  require clears_level(move, height, head, obstacle, margin)

  spec above = Point { ..end, z: height }
  claim clears(Move { from: end, to: above }, head, obstacle, margin)
  claim clears(Move { from: above, to: end }, head, obstacle, margin)

  spec area = area_of(obstacle)

  // The move's start is on the path, so the height clears what's beneath it.
  prove move.is_over(head.footprint, area, Progress { part: 0, whole: 1 })
    == head.footprint.is_over(area, move.from)

  // So is its end.
  prove move.is_over(head.footprint, area, Progress { part: 1, whole: 1 })
    == head.footprint.is_over(area, move.to)

  // The head is then between two heights that are clear.
  prove standing_at(end).is_over(head.footprint, area, Progress { part: 0, whole: 1 })
    == head.footprint.is_over(area, end)
  prove if head.footprint.is_over(area, end) {
    min(end.z, height) >= needed_over(head, obstacle, margin)
  }
}

// An end that's raised is also an end of the move before or after. That can't make it collide.
pub proof fn raising_is_harmless(
  move: Move,
  head: Head,
  obstacle: Obstacle,
  margin: Length,
  start_z: Length,
  end_z: Length,
) {
  require clears(move, head, obstacle, margin), start_z >= move.from.z, end_z >= move.to.z

  spec raised = Move { from: Point { ..move.from, z: start_z }, to: Point { ..move.to, z: end_z } }
  claim clears(raised, head, obstacle, margin)
}

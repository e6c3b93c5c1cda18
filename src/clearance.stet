// Decides whether one move clears what stands on the deck.
import ./deck { Stack }
import ./geometry { Area, Footprint, Fraction, Move, Point, Progress, is_in_order }
import ./lengths { Height, Length }

// What has to clear the deck. The tips hang under the whole footprint, and their length is 0 if
// there are none.
pub data Head { footprint: Footprint, tip_length: Length }

// Returns the lowest Z at which the head may be over the stack.
pub fn Head.height_over(self, stack: Stack, margin: Length) -> Height {
  stack.top + margin + @tip_length
}

// The same for claims.
pub spec fn needed_over(head: Head, stack: Stack, margin: Int) -> Int {
  stack.top + margin + head.tip_length
}

// A stack that a move doesn't clear. The head comes down to the needed height over it, or reaches
// it lower than that, at `met`. `lowest` is where the move is lowest over it.
pub data Hit { stack: Stack, needed_height: Height, met: Fraction, lowest: Fraction }

// The rule: whenever any part of the head is over the stack, it and its tips are at least the
// margin above its top.
pub spec fn clears(move: Move, head: Head, stack: Stack, margin: Int) -> Bool {
  every t: Progress {
    if move.is_over(head.footprint, stack.area, t) {
      not move.is_below(needed_over(head, stack, margin), t)
    }
  }
}

// The same rule, for the head following the move's path across the deck at one height.
pub spec fn clears_level(move: Move, height: Int, head: Head, stack: Stack, margin: Int) -> Bool {
  every t: Progress {
    if move.is_over(head.footprint, stack.area, t) { height >= needed_over(head, stack, margin) }
  }
}

pub spec fn standing_at(point: Point) -> Move { Move { from: point, to: point } }

// The same rule, for the head standing still.
pub fn clears_at(point: Point, head: Head, stack: Stack, margin: Length) -> Bool {
  claim result == clears(standing_at(point), head, stack, margin)

  prove standing_at(point).is_over(head.footprint, stack.area, Progress { part: 0, whole: 1 })
    == head.footprint.is_over(stack.area, point)
  not head.footprint.is_over(stack.area, point) or point.z >= head.height_over(stack, margin)
}

spec fn is_described(hit: Hit, move: Move, head: Head, margin: Int) -> Bool {
  hit.needed_height == needed_over(head, hit.stack, margin)
    and move.first_meets(hit.needed_height, head.footprint, hit.stack.area, hit.met.progress())
    and move.is_lowest_over(head.footprint, hit.stack.area, hit.lowest.progress())
    and move.is_below(hit.needed_height, hit.lowest.progress())
}

fn hit_on(move: Move, head: Head, stack: Stack, margin: Length) -> Hit? {
  claim (result is none) == clears(move, head, stack, margin)
  claim if result is some(hit) { hit.stack == stack and is_described(hit, move, head, margin) }

  needed_height = head.height_over(stack, margin)
  lowest = try move.dip_below(needed_height, head.footprint, stack.area)
  met = move.meeting_with(needed_height, head.footprint, stack.area)
    else panic("a move meets what it dips into")
  Hit { stack, needed_height, met, lowest }
}

// The hits name each stack that the move doesn't clear and no other, with the height that it needs.
// None is repeated, and they're in the order that the head meets them.
pub spec fn are_the_hits(
  found: [Hit],
  move: Move,
  head: Head,
  stacks: [Stack],
  margin: Int,
) -> Bool {
  every stack in stacks {
    clears(move, head, stack, margin) or any hit in found { hit.stack == stack }
  }
    and every hit in found {
      stacks.has(hit.stack)
        and not clears(move, head, hit.stack, margin)
        and is_described(hit, move, head, margin)
    }
    and found.size == stacks.count(stack => not clears(move, head, stack, margin))
    and every i in 1..found.size {
      is_in_order(found[i - 1].met.progress(), found[i].met.progress())
    }
}

pub fn hits(move: Move, head: Head, stacks: [Stack], margin: Length) -> List<Hit> {
  claim are_the_hits(result, move, head, stacks, margin)

  var found = stacks.filter_map(stack => hit_on(move, head, stack, margin))

  // Counting before the sort keeps the proof quick.
  prove found.size == stacks.count(stack => not clears(move, head, stack, margin))

  found.sort_with((a, b) => a.met.is_before(b.met))
  found
}

// Returns the lowest height at which the head can cross level between the ends of the move. That
// also counts the stacks that a sloping move passes over without hitting them.
pub fn travel_height(move: Move, head: Head, stacks: [Stack], margin: Length) -> Height {
  claim every stack in stacks { clears_level(move, result, head, stack, margin) }
  claim result == 0
    or any stack in stacks { not clears_level(move, result - 1, head, stack, margin) }

  var height: Height = 0
  for stack in stacks {
    if move.lowest_over(head.footprint, stack.area) is not none {
      height = max(height, head.height_over(stack, margin))
    }
  }

  height
}

// A point that's clear isn't raised. Any other is raised just enough to clear what's beneath it.
pub spec fn is_the_raise(
  raised: Height?,
  point: Point,
  head: Head,
  stacks: [Stack],
  margin: Int,
) -> Bool {
  match raised {
    none => every stack in stacks { clears(standing_at(point), head, stack, margin) }
    some(height) => height > point.z
      and every stack in stacks {
        clears_level(standing_at(point), height, head, stack, margin)
      }
      and any stack in stacks {
        not clears_level(standing_at(point), height - 1, head, stack, margin)
      }
  }
}

// Traveling higher doesn't help an end of a move that's too low itself. This returns the height to
// raise such a point to, or none if it's clear where it is.
pub fn raised_height(point: Point, head: Head, stacks: [Stack], margin: Length) -> Height? {
  claim is_the_raise(result, point, head, stacks, margin)

  if stacks.all(stack => clears_at(point, head, stack, margin)) { return none }
  travel_height(Move { from: point, to: point }, head, stacks, margin)
}

// The harm to rule out: someone takes the advice, and the head still hits something. If the ends of
// a move are clear, so is going straight to the travel height, across, and straight to the end.
pub proof fn the_detour_is_clear(
  move: Move,
  head: Head,
  stacks: [Stack],
  margin: Length,
  height: Length,
) {
  require height == travel_height(move, head, stacks, margin)

  spec above_start = Point { ..move.from, z: height }
  spec above_end = Point { ..move.to, z: height }
  claim every stack in stacks {
    clears(Move { from: above_start, to: above_end }, head, stack, margin)
  }

  claim every stack in stacks {
    if clears_at(move.from, head, stack, margin) {
      clears(Move { from: move.from, to: above_start }, head, stack, margin)
    }
  } by {
    // The start is on the path, so the travel height clears what's beneath it.
    prove if move.is_over(head.footprint, stack.area, Progress { part: 0, whole: 1 }) {
      height >= needed_over(head, stack, margin)
    }
  }

  claim every stack in stacks {
    if clears_at(move.to, head, stack, margin) {
      clears(Move { from: above_end, to: move.to }, head, stack, margin)
    }
  } by {
    // So is the end.
    prove if move.is_over(head.footprint, stack.area, Progress { part: 1, whole: 1 }) {
      height >= needed_over(head, stack, margin)
    }
  }
}

// The same harm, for any move at all. Once its ends are raised as advised, the whole detour is
// clear.
pub proof fn the_advice_is_safe(
  move: Move,
  head: Head,
  stacks: [Stack],
  margin: Length,
  start_z: Length,
  height: Length,
  end_z: Length,
) {
  require start_z == (raised_height(move.from, head, stacks, margin) else move.from.z)
  require height == travel_height(move, head, stacks, margin)
  require end_z == (raised_height(move.to, head, stacks, margin) else move.to.z)

  spec above_start = Point { ..move.from, z: height }
  spec above_end = Point { ..move.to, z: height }
  claim every stack in stacks {
    clears(Move { from: Point { ..move.from, z: start_z }, to: above_start }, head, stack, margin)
      and clears(Move { from: above_start, to: above_end }, head, stack, margin)
      and clears(Move { from: above_end, to: Point { ..move.to, z: end_z } }, head, stack, margin)
  } by {
    // Both ends are on the path, so the travel height clears what's beneath them.
    prove move.is_over(head.footprint, stack.area, Progress { part: 0, whole: 1 })
      == head.footprint.is_over(stack.area, move.from)
    prove move.is_over(head.footprint, stack.area, Progress { part: 1, whole: 1 })
      == head.footprint.is_over(stack.area, move.to)
    standing_is_over(move.from, head.footprint, stack.area)
    standing_is_over(move.to, head.footprint, stack.area)

    // The way up is then between two heights that are clear,
    upright_move_is_clear(move.from, start_z, height, head, stack, margin)

    // and so is the way down.
    upright_move_is_clear(move.to, height, end_z, head, stack, margin)
  }
}

proof fn standing_is_over(point: Point, footprint: Footprint, area: Area) {
  claim standing_at(point).is_over(footprint, area, Progress { part: 0, whole: 1 })
    == footprint.is_over(area, point)
}

proof fn upright_move_is_clear(
  at: Point,
  from_z: Length,
  to_z: Length,
  head: Head,
  stack: Stack,
  margin: Int,
) {
  require if head.footprint.is_over(stack.area, at) {
    min(from_z, to_z) >= needed_over(head, stack, margin)
  }

  spec upright = Move { from: Point { ..at, z: from_z }, to: Point { ..at, z: to_z } }
  claim clears(upright, head, stack, margin)
}

// An end that's raised is also an end of the move before or after. That can't make it collide.
pub proof fn raising_is_harmless(
  move: Move,
  head: Head,
  stack: Stack,
  margin: Length,
  start_z: Length,
  end_z: Length,
) {
  require clears(move, head, stack, margin), start_z >= move.from.z, end_z >= move.to.z

  spec raised = Move { from: Point { ..move.from, z: start_z }, to: Point { ..move.to, z: end_z } }
  claim clears(raised, head, stack, margin)
}

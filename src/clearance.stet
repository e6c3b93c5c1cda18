// Decides whether one move clears what stands on the deck.
import ./deck { Stack }
import ./geometry { Distance, Fraction, Move, Point, Progress, is_in_order }
import ./lengths { Length }

// A stack that a move doesn't clear. The head comes down to the needed height over it, or reaches
// it lower than that, at `met`. `lowest` is where the move is lowest over it.
pub data Hit { stack: Stack, needed_height: Distance, met: Fraction, lowest: Fraction }

// The rule: every point of the move that's over the stack is at least the margin above its top.
pub spec fn clears(move: Move, stack: Stack, margin: Int) -> Bool {
  every t: Progress {
    if move.is_over(stack.area, t) { not move.is_below(stack.top + margin, t) }
  }
}

// The same rule, for the head following the move's path across the deck at one height.
pub spec fn clears_level(move: Move, height: Int, stack: Stack, margin: Int) -> Bool {
  every t: Progress {
    if move.is_over(stack.area, t) { height >= stack.top + margin }
  }
}

// The same rule, for the head standing still.
pub fn clears_at(point: Point, stack: Stack, margin: Length) -> Bool {
  not stack.area.is_beneath(point) or point.z >= stack.top + margin
}

spec fn is_described(hit: Hit, move: Move, margin: Int) -> Bool {
  hit.needed_height == hit.stack.top + margin
    and move.first_meets(hit.needed_height, hit.stack.area, hit.met.progress())
    and move.is_lowest_over(hit.stack.area, hit.lowest.progress())
    and move.is_below(hit.needed_height, hit.lowest.progress())
}

fn hit_on(move: Move, stack: Stack, margin: Length) -> Hit? {
  claim (result is none) == clears(move, stack, margin)
  claim if result is some(hit) { hit.stack == stack and is_described(hit, move, margin) }

  needed_height = stack.top + margin
  lowest = try move.dip_below(needed_height, stack.area)
  met = move.meeting_with(needed_height, stack.area) else panic("a move meets what it dips into")
  Hit { stack, needed_height, met, lowest }
}

// The hits name each stack that the move doesn't clear and no other, with the height that it needs.
// None is repeated, and they're in the order that the head meets them.
pub spec fn are_the_hits(found: [Hit], move: Move, stacks: [Stack], margin: Int) -> Bool {
  every stack in stacks {
    clears(move, stack, margin) or any hit in found { hit.stack == stack }
  }
    and every hit in found {
      stacks.has(hit.stack)
        and not clears(move, hit.stack, margin)
        and is_described(hit, move, margin)
    }
    and found.size == stacks.count(stack => not clears(move, stack, margin))
    and every i in 1..found.size {
      is_in_order(found[i - 1].met.progress(), found[i].met.progress())
    }
}

pub fn hits(move: Move, stacks: [Stack], margin: Length) -> List<Hit> {
  claim are_the_hits(result, move, stacks, margin)

  var found = stacks.filter_map(stack => hit_on(move, stack, margin))

  // Counting before the sort keeps the proof quick.
  prove found.size == stacks.count(stack => not clears(move, stack, margin))

  found.sort_with((a, b) => a.met.is_before(b.met))
  found
}

// Returns the lowest height at which the head can cross level between the ends of the move. That
// also counts the stacks that a sloping move passes over without hitting them.
pub fn travel_height(move: Move, stacks: [Stack], margin: Length) -> Distance {
  claim every stack in stacks { clears_level(move, result, stack, margin) }
  claim result == 0 or any stack in stacks { not clears_level(move, result - 1, stack, margin) }

  var height: Distance = 0
  for stack in stacks {
    if move.lowest_over(stack.area) is not none { height = max(height, stack.top + margin) }
  }

  height
}

// The harm to rule out: someone takes the advice, and the head still hits something. If the ends of
// a move are clear, so is going straight to the travel height, across, and straight to the end.
pub proof fn the_detour_is_clear(move: Move, stacks: [Stack], margin: Length, height: Length) {
  require height == travel_height(move, stacks, margin)

  spec above_start = Point { ..move.from, z: height }
  spec above_end = Point { ..move.to, z: height }
  claim every stack in stacks {
    clears(Move { from: above_start, to: above_end }, stack, margin)
  }

  claim every stack in stacks {
    if clears_at(move.from, stack, margin) {
      clears(Move { from: move.from, to: above_start }, stack, margin)
    }
  } by {
    // The start is on the path, so the travel height clears what's beneath it.
    prove if move.is_over(stack.area, Progress { part: 0, whole: 1 }) {
      height >= stack.top + margin
    }
  }

  claim every stack in stacks {
    if clears_at(move.to, stack, margin) {
      clears(Move { from: above_end, to: move.to }, stack, margin)
    }
  } by {
    // So is the end.
    prove if move.is_over(stack.area, Progress { part: 1, whole: 1 }) {
      height >= stack.top + margin
    }
  }
}

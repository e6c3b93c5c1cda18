// Decides whether the head clears each obstacle, and how high it would have to be.
part clearance_harms

import ./deck { Stack }
import ./geometry {
  Area, Footprint, Fraction, Move, Point, Progress, everywhere, is_in_order, scaled_position,
}
import ./lengths { Height, Length }

// What has to clear each obstacle. The tips hang under the whole footprint, and their length is 0
// if there are none.
pub data Head { footprint: Footprint, tip_length: Length }

// What the head can hit. The deck lies under every point, slots included.
pub type Obstacle = stack(Stack) | deck

fn Obstacle.area(self) -> Area {
  match self {
    :stack(stack) => stack.area
    :deck => everywhere
  }
}

// Returns the lowest Z at which the head may be over the obstacle. Only tips need the margin over
// the deck, so a head with none never hits it.
fn Head.height_over(self, obstacle: Obstacle, margin: Length) -> Height {
  match obstacle {
    :stack(stack) => stack.top + margin + @tip_length
    :deck => if @tip_length == 0 { 0 } else { margin + @tip_length }
  }
}

// These two say the same for claims, which stay apart from the code so that one slip can't change
// both.
spec fn area_of(obstacle: Obstacle) -> Area {
  match obstacle {
    :stack(stack) => stack.area
    :deck => everywhere
  }
}

spec fn needed_over(head: Head, obstacle: Obstacle, margin: Int) -> Int {
  match obstacle {
    :stack(stack) => stack.top + margin + head.tip_length
    :deck => if head.tip_length > 0 { margin + head.tip_length } else { 0 }
  }
}

// Only claims use this list. Building it for each move would slow the check by a tenth, so the code
// goes through the stacks and then the deck.
pub spec fn with_the_deck(stacks: [Stack]) -> [Obstacle] {
  claim result.has(:deck) and every stack in stacks { result.has(:stack(stack)) }
  claim every obstacle in result {
    if obstacle is :stack(stack) { stacks.has(stack) }
  }

  stacks.map(stack => Obstacle.stack(stack)) + [:deck]
}

// An obstacle that a move doesn't clear. The head comes down to the needed height over it, or
// reaches it lower than that, at `met`. `lowest` is where the move is lowest over it.
pub data Hit { obstacle: Obstacle, needed_height: Height, met: Fraction, lowest: Fraction }

// The rule: whenever any part of the head is over the obstacle, it's at least as high as it needs
// to be there.
pub spec fn clears(move: Move, head: Head, obstacle: Obstacle, margin: Int) -> Bool {
  every t: Progress {
    if move.is_over(head.footprint, area_of(obstacle), t) {
      not move.is_below(needed_over(head, obstacle, margin), t)
    }
  }
}

// The same rule, for the head following the move's path across the deck at one height.
pub spec fn clears_level(
  move: Move,
  height: Int,
  head: Head,
  obstacle: Obstacle,
  margin: Int,
) -> Bool {
  every t: Progress {
    if move.is_over(head.footprint, area_of(obstacle), t) {
      height >= needed_over(head, obstacle, margin)
    }
  }
}

pub spec fn standing_at(point: Point) -> Move { Move { from: point, to: point } }

spec fn is_right_for_hit(hit: Hit, move: Move, head: Head, margin: Int) -> Bool {
  hit.needed_height == needed_over(head, hit.obstacle, margin)
    and move.first_meets(
      hit.needed_height,
      head.footprint,
      area_of(hit.obstacle),
      hit.met.progress(),
    )
    and move.is_lowest_over(head.footprint, area_of(hit.obstacle), hit.lowest.progress())
    and move.is_below(hit.needed_height, hit.lowest.progress())
}

fn hit_on(move: Move, head: Head, obstacle: Obstacle, margin: Length) -> Hit? {
  claim (result is none) == clears(move, head, obstacle, margin)
  claim if result is some(hit) {
    hit.obstacle == obstacle and is_right_for_hit(hit, move, head, margin)
  }

  area = obstacle.area()
  needed_height = head.height_over(obstacle, margin)
  lowest = try move.dip_below(needed_height, head.footprint, area)
  met = move.meeting_with(needed_height, head.footprint, area)
    else panic("a move meets what it dips into")
  Hit { obstacle, needed_height, met, lowest }
}

// The hits name each obstacle that the move doesn't clear and no other, with the height that it
// needs. None is repeated, and they're in the order that the head meets them.
pub spec fn are_the_hits(
  found: [Hit],
  move: Move,
  head: Head,
  stacks: [Stack],
  margin: Int,
) -> Bool {
  every obstacle in with_the_deck(stacks) {
    clears(move, head, obstacle, margin) or any hit in found { hit.obstacle == obstacle }
  }
    and every hit in found {
      with_the_deck(stacks).has(hit.obstacle)
        and not clears(move, head, hit.obstacle, margin)
        and is_right_for_hit(hit, move, head, margin)
    }
    and found.size
      == with_the_deck(stacks).count(obstacle => not clears(move, head, obstacle, margin))
    and every i in 1..found.size {
      is_in_order(found[i - 1].met.progress(), found[i].met.progress())
    }
}

pub fn hits(move: Move, head: Head, stacks: [Stack], margin: Length) -> List<Hit> {
  claim are_the_hits(result, move, head, stacks, margin)
  claim if result.is_empty() {
    min(move.from.z, move.to.z) >= needed_over(head, :deck, margin)
  } by {
    // The deck is under both ends.
    prove move.is_over(head.footprint, everywhere, Progress { part: 0, whole: 1 })
    prove move.is_over(head.footprint, everywhere, Progress { part: 1, whole: 1 })
  }

  var found = stacks.filter_map(stack => hit_on(move, head, :stack(stack), margin))

  // Counting before the sort keeps the proof quick.
  prove found.size == stacks.count(stack => not clears(move, head, :stack(stack), margin))

  // The sort is stable, so the deck stays after any stack that the head meets at once.
  if hit_on(move, head, :deck, margin) is some(hit) { found.push(hit) }

  prove found.size == with_the_deck(stacks).count(each => not clears(move, head, each, margin))
  prove every stack in stacks {
    clears(move, head, :stack(stack), margin) or any hit in found { hit.obstacle == :stack(stack) }
  }

  prove every obstacle in with_the_deck(stacks) {
    clears(move, head, obstacle, margin) or any hit in found { hit.obstacle == obstacle }
  }

  prove every hit in found { with_the_deck(stacks).has(hit.obstacle) }
  prove every hit in found { not clears(move, head, hit.obstacle, margin) }
  prove every hit in found { is_right_for_hit(hit, move, head, margin) }

  found.sort_with((a, b) => a.met.is_before(b.met))
  found
}

// Returns the lowest height at which the head can cross level between the ends of the move. That
// also counts the obstacles that a sloping move passes over without hitting them.
pub fn travel_height(move: Move, head: Head, stacks: [Stack], margin: Length) -> Height {
  claim result >= needed_over(head, :deck, margin)
  claim every obstacle in with_the_deck(stacks) {
    clears_level(move, result, head, obstacle, margin)
  }

  claim result == 0 or any obstacle in with_the_deck(stacks) {
    not clears_level(move, result - 1, head, obstacle, margin)
  }

  var height = head.height_over(:deck, margin)  // The deck is under every path.
  prove move.is_over(head.footprint, everywhere, Progress { part: 0, whole: 1 })
  for stack in stacks {
    invariant height >= head.height_over(:deck, margin)

    if move.lowest_over(head.footprint, stack.area) is not none {
      height = max(height, head.height_over(:stack(stack), margin))
    }
  }

  height
}

// Says whether the head clears the obstacle while it stands still.
fn clears_at(point: Point, head: Head, obstacle: Obstacle, margin: Length) -> Bool {
  claim result == clears(standing_at(point), head, obstacle, margin)

  area = obstacle.area()
  prove standing_at(point).is_over(head.footprint, area, Progress { part: 0, whole: 1 })
    == head.footprint.is_over(area, point)
  not head.footprint.is_over(area, point) or point.z >= head.height_over(obstacle, margin)
}

// A stack that the head doesn't clear where it stands.
pub data StandingHit { stack: Stack, needed_height: Height }

// The hits are the stacks that the head doesn't clear, in the same order, with the heights that
// they need.
pub spec fn are_the_standing_hits(
  found: [StandingHit],
  point: Point,
  head: Head,
  stacks: [Stack],
  margin: Int,
) -> Bool {
  found.map(hit => hit.stack)
      == stacks.filter(stack => not clears(standing_at(point), head, :stack(stack), margin))
    and every hit in found {
      hit.needed_height == needed_over(head, :stack(hit.stack), margin)
    }
}

pub fn standing_hits(
  point: Point,
  head: Head,
  stacks: [Stack],
  margin: Length,
) -> List<StandingHit> {
  claim are_the_standing_hits(result, point, head, stacks, margin)

  var found = List<StandingHit>()
  for stack in stacks {
    if clears_at(point, head, :stack(stack), margin) { continue }
    found.push(StandingHit { stack, needed_height: head.height_over(:stack(stack), margin) })
  }

  found
}

// A point that's clear isn't raised. Any other is raised just enough to clear what's beneath it.
pub spec fn is_the_raise(
  raised: Height?,
  point: Point,
  head: Head,
  stacks: [Stack],
  margin: Int,
) -> Bool {
  match raised {
    none => every obstacle in with_the_deck(stacks) {
      clears(standing_at(point), head, obstacle, margin)
    }
    some(height) => height > point.z
      and every obstacle in with_the_deck(stacks) {
        clears_level(standing_at(point), height, head, obstacle, margin)
      }
      and any obstacle in with_the_deck(stacks) {
        not clears_level(standing_at(point), height - 1, head, obstacle, margin)
      }
  }
}

// Traveling higher doesn't help an end of a move that's too low itself. This returns the height to
// raise such a point to, or none if it's clear where it is.
pub fn raised_height(point: Point, head: Head, stacks: [Stack], margin: Length) -> Height? {
  claim is_the_raise(result, point, head, stacks, margin)
  claim if result is some(height) { height >= needed_over(head, :deck, margin) }

  clears_the_stacks = stacks.all(stack => clears_at(point, head, :stack(stack), margin))
  if clears_the_stacks and clears_at(point, head, :deck, margin) { return none }
  travel_height(Move { from: point, to: point }, head, stacks, margin)
}

// The terms that the claims in replay.stet use. None of this runs.
part of replay

spec fn can_reach(z: Int, ceiling: Length?) -> Bool {
  if ceiling is some(highest) { z <= highest } else { true }
}

// Before the start there's no head.
spec fn Replay.is_clear_of(self, stack: Stack) -> Bool {
  if @position is some(position) {
    @margin is some(margin) and clears(standing_at(position), @head(), :stack(stack), margin)
  } else {
    true
  }
}

spec fn Replay.is_right_for_start(self, verdict: Collision?, stacks: [Stack]) -> Bool {
  match verdict {
    none => every stack in stacks { @is_clear_of(stack) }
    some(:start(collision)) => @is_right_for_standing(collision, stacks)
    some(:move(_) | :placement(_)) => false
  }
}

spec fn Replay.is_right_for_placement(self, verdict: Collision?, stack: Stack) -> Bool {
  match verdict {
    none => @is_clear_of(stack)
    some(:placement(collision)) => @is_right_for_standing(collision, [stack])
    some(:move(_) | :start(_)) => false
  }
}

spec fn Replay.is_right_for_standing(self, collision: StandingCollision, stacks: [Stack]) -> Bool {
  @position == collision.position
    and @margin is some(margin)
    and not collision.hits.is_empty()
    and are_the_standing_hits(collision.hits, collision.position, @head(), stacks, margin)
}

spec fn is_passed_on(step: Step) -> Bool {
  match step {
    :slot(name, area) => Deck.add_slot(_, name, area) returned _
    :labware(name, slot, height) => Deck.place_labware(_, slot, name, height) returned _
    :lid(slot, height) => Deck.place_lid(_, slot, height) returned _
    :remove_lid(slot) => Deck.remove_top_lid(_, slot) returned _
    :remove_lids(slot) => Deck.remove_all_lids(_, slot) returned _
    :margin(_) | :head(_) | :ceiling(_) | :start(_) | :move(_) => true
    :pick(_) | :pick_tips(_, _) | :dispense(_) | :drop(_) => true
  }
}

spec fn dips_into(step: Step) -> Text? {
  match step {
    :pick(labware) | :pick_tips(labware, _) | :dispense(labware) | :drop(labware) => labware
    else => none
  }
}

spec fn Collision.tips(self) -> Tips? {
  match self {
    :move(moved) => moved.tips
    :placement(standing) | :start(standing) => standing.tips
  }
}

spec fn changes_to_the_deck() -> Int {
  Deck.add_slot.calls.size
    + Deck.place_labware.calls.size
    + Deck.place_lid.calls.size
    + Deck.remove_top_lid.calls.size
    + Deck.remove_all_lids.calls.size
}

spec fn is_right_for_move(
  verdict: Collision?,
  move: Move,
  head: Head,
  stacks: [Stack],
  margin: Int,
  ceiling: Length?,
) -> Bool {
  match verdict {
    none => every obstacle in with_the_deck(stacks) { clears(move, head, obstacle, margin) }
    some(:placement(_) | :start(_)) => false
    some(:move(collision)) => collision.move == move
      and not collision.hits.is_empty()
      and are_the_hits(collision.hits, move, head, stacks, margin)
      and is_right_for_path(collision.travel_height, move, head, stacks, margin, ceiling)
      and is_right_for_end(collision.raised_start, move.from, head, stacks, margin, ceiling)
      and is_right_for_end(collision.raised_end, move.to, head, stacks, margin, ceiling)
  }
}

// A height is the lowest that clears the path. There's only none if the ceiling doesn't clear it.
spec fn is_right_for_path(
  advice: Advice,
  move: Move,
  head: Head,
  stacks: [Stack],
  margin: Int,
  ceiling: Length?,
) -> Bool {
  match advice {
    :go_to(height) => can_reach(height, ceiling)
      and every obstacle in with_the_deck(stacks) {
        clears_level(move, height, head, obstacle, margin)
      }
      and any obstacle in with_the_deck(stacks) {
        not clears_level(move, height - 1, head, obstacle, margin)
      }
    :out_of_reach(highest) => ceiling == highest and any obstacle in with_the_deck(stacks) {
      not clears_level(move, highest, head, obstacle, margin)
    }
  }
}

spec fn is_right_for_end(
  advice: Advice?,
  end: Point,
  head: Head,
  stacks: [Stack],
  margin: Int,
  ceiling: Length?,
) -> Bool {
  match advice {
    none => is_the_raise(none, end, head, stacks, margin)
    some(:go_to(height)) =>
      can_reach(height, ceiling) and is_the_raise(height, end, head, stacks, margin)
    some(:out_of_reach(highest)) => ceiling == highest and any obstacle in with_the_deck(stacks) {
      not clears_level(standing_at(end), highest, head, obstacle, margin)
    }
  }
}

// The terms that the claims in replay.stet use. None of this runs.
part of replay

// The settings

// Only its own step changes a setting. That's refused if it's a second one, and the head's size and
// the ceiling are also refused after the start.
spec fn are_the_settings(now: Replay, before: Replay, step: Step, is_accepted: Bool) -> Bool {
  has_started = before.position is not none
  now.margin == (if is_accepted and step is :margin(margin) { margin } else { before.margin })
    and now.footprint == (if is_accepted and step is :head(size) { size } else { before.footprint })
    and now.ceiling == (if is_accepted and step is :ceiling(top) { top } else { before.ceiling })
    and match step {
      :margin(_) => is_accepted == (before.margin is none)
      :head(_) => is_accepted == (before.footprint is none and not has_started)
      :ceiling(_) => is_accepted == (before.ceiling is none and not has_started)
      else => true
    }
}

spec fn can_reach(z: Int, ceiling: Length?) -> Bool {
  if ceiling is some(highest) { z <= highest } else { true }
}

// The start

spec fn Replay.allows_start(self, point: Point) -> Bool {
  @position is none and @margin is not none and can_reach(point.z, @ceiling)
}

spec fn Replay.is_right_for_start(self, verdict: Collision?) -> Bool {
  last Deck.stacks returned stacks and match verdict {
    none => every stack in stacks { @is_clear_of(stack) }
    some(:start(collision)) => @is_right_for_standing(collision, stacks)
    some(:move(_) | :placement(_)) => false
  }
}

// Before the start there's no head.
spec fn Replay.is_clear_of(self, stack: Stack) -> Bool {
  if @position is some(position) {
    @margin is some(margin) and clears(standing_at(position), @head(), :stack(stack), margin)
  } else {
    true
  }
}

spec fn Replay.is_right_for_standing(self, collision: StandingCollision, stacks: [Stack]) -> Bool {
  @position == collision.position
    and @margin is some(margin)
    and not collision.hits.is_empty()
    and are_the_standing_hits(collision.hits, collision.position, @head(), stacks, margin)
}

// Moves

spec fn Replay.allows_move(self, to: Point) -> Bool {
  @position is not none and @margin is not none and @has_slot and can_reach(to.z, @ceiling)
}

spec fn Replay.is_right_for_move(self, verdict: Collision?, move: Move) -> Bool {
  head = @head()
  @margin is some(margin) and last Deck.stacks returned stacks and match verdict {
    none => every obstacle in with_the_deck(stacks) { clears(move, head, obstacle, margin) }
    some(:placement(_) | :start(_)) => false
    some(:move(collision)) => collision.move == move
      and not collision.hits.is_empty()
      and are_the_hits(collision.hits, move, head, stacks, margin)
      and is_right_for_path(collision.travel_height, move, head, stacks, margin, @ceiling)
      and is_right_for_end(collision.raised_start, move.from, head, stacks, margin, @ceiling)
      and is_right_for_end(collision.raised_end, move.to, head, stacks, margin, @ceiling)
  }
}

// A height is the lowest that clears the path. There's only none if the ceiling doesn't clear it.
spec fn is_right_for_path(
  advice: Advice,
  move: Move,
  head: Head,
  stacks: [Stack],
  margin: Int,
  ceiling: Length?,
) -> Bool {
  match advice {
    :go_to(height) => can_reach(height, ceiling)
      and every obstacle in with_the_deck(stacks) {
        clears_level(move, height, head, obstacle, margin)
      }
      and any obstacle in with_the_deck(stacks) {
        not clears_level(move, height - 1, head, obstacle, margin)
      }
    :out_of_reach(highest) => ceiling == highest and any obstacle in with_the_deck(stacks) {
      not clears_level(move, highest, head, obstacle, margin)
    }
  }
}

spec fn is_right_for_end(
  advice: Advice?,
  end: Point,
  head: Head,
  stacks: [Stack],
  margin: Int,
  ceiling: Length?,
) -> Bool {
  match advice {
    none => is_the_raise(none, end, head, stacks, margin)
    some(:go_to(height)) =>
      can_reach(height, ceiling) and is_the_raise(height, end, head, stacks, margin)
    some(:out_of_reach(highest)) => ceiling == highest and any obstacle in with_the_deck(stacks) {
      not clears_level(standing_at(end), highest, head, obstacle, margin)
    }
  }
}

// The harm to rule out: the robot halts partway through a move that was accepted, or through one
// that the report advised.
spec fn Replay.stays_under_the_ceiling(self, verdict: Collision?, move: Move) -> Bool {
  top = @ceiling else return true
  move_stays_under = every t: Progress {
    if t.is_on_move() { not move.is_above(top, t) }
  }

  move_stays_under
    and if verdict is some(:move(found)) {
      every advice in [some(found.travel_height), found.raised_start, found.raised_end] {
        if advice is some(:go_to(height)) { height <= top }
      }
    }
}

// Another harm: tips are dragged along the deck, by a move that passed or at an advised height.
spec fn Replay.keeps_tips_off_the_deck(self, verdict: Collision?, move: Move) -> Bool {
  (some(tips), some(margin)) = (@tips, @margin) else return true
  if verdict is some(:move(found)) {
    every advice in [some(found.travel_height), found.raised_start, found.raised_end] {
      if advice is some(:go_to(height)) { height - tips.length >= margin }
    }
  } else {
    min(move.from.z, move.to.z) - tips.length >= margin
  }
}

// Placements

spec fn Replay.is_right_for_placements(self, verdict: Collision?) -> Bool {
  every Deck.place_labware returned stack { @is_right_for_placement(verdict, stack) }
    and every Deck.place_lid returned stack { @is_right_for_placement(verdict, stack) }
}

spec fn Replay.is_right_for_placement(self, verdict: Collision?, stack: Stack) -> Bool {
  match verdict {
    none => @is_clear_of(stack)
    some(:placement(collision)) => @is_right_for_standing(collision, [stack])
    some(:move(_) | :start(_)) => false
  }
}

// Dips and tips

spec fn dips_into(step: Step) -> Text? {
  match step {
    :pick(labware) | :pick_tips(labware, _) | :dispense(labware) | :drop(labware) => labware
    else => none
  }
}

// The head never dips through a lid, and no part of it dips into anything but this labware.
spec fn Replay.dips_only_into(self, labware: Str) -> Bool {
  @position is some(position)
    and last Deck.stacks returned stacks
    and any stack in stacks { stack.area.is_beneath(position) }
    and every stack in stacks {
      if @head().footprint.is_over(stack.area, position) {
        stack.labware == labware and stack.lids == 0
      }
    }
}

// The head carries one set at a time, and tips are no longer than their labware is tall.
spec fn are_the_tips(
  now: Tips?,
  before: Tips?,
  step: Step,
  line_number: Int,
  is_accepted: Bool,
) -> Bool {
  match step {
    :pick_tips(labware, length) if is_accepted => before is none
      and now is some(tips)
      and tips.length == length
      and tips.line_number == line_number
      and last Deck.stacks returned stacks
      and any stack in stacks {
        stack.labware == labware and stack.lids == 0 and length <= stack.top
      }
    :drop(_) if is_accepted => before is not none and now is none
    else => now == before
  }
}

spec fn Collision.tips(self) -> Tips? {
  match self {
    :move(moved) => moved.tips
    :placement(standing) | :start(standing) => standing.tips
  }
}

// The deck model

spec fn is_passed_on(step: Step) -> Bool {
  match step {
    :slot(name, area) => Deck.add_slot(_, name, area) returned _
    :labware(name, slot, height) => Deck.place_labware(_, slot, name, height) returned _
    :lid(slot, height) => Deck.place_lid(_, slot, height) returned _
    :remove_lid(slot) => Deck.remove_top_lid(_, slot) returned _
    :remove_lids(slot) => Deck.remove_all_lids(_, slot) returned _
    :margin(_) | :head(_) | :ceiling(_) | :start(_) | :move(_) => true
    :pick(_) | :pick_tips(_, _) | :dispense(_) | :drop(_) => true
  }
}

spec fn changes_the_deck(step: Step) -> Bool {
  step is :slot(_, _) | :labware(_, _, _) | :lid(_, _) | :remove_lid(_) | :remove_lids(_)
}

spec fn changes_to_the_deck() -> Int {
  Deck.add_slot.calls.size
    + Deck.place_labware.calls.size
    + Deck.place_lid.calls.size
    + Deck.remove_top_lid.calls.size
    + Deck.remove_all_lids.calls.size
}

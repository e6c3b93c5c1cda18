// Carries out a plan's steps, in order, on one deck model that stays open throughout.
part replay_rules

import ./clearance {
  Head, Hit, StandingHit, are_the_hits, are_the_standing_hits, clears, clears_level, is_the_raise,
  standing_at, with_the_deck,
}
import ./deck { Deck, DeckError, Stack }
import ./geometry { Area, Footprint, Move, Point, Progress, one_point }
import ./lengths { Height, Length, max_length, millimeters }
import ./plan { PlanError, Step, TipLength }

pub type Collision = move(MoveCollision) | placement(StandingCollision) | start(StandingCollision)

// The tips that the head carries, and the line of the plan that picked them up.
pub data Tips { length: TipLength, line_number: Int }

// The lowest height that's safe, unless the head can't go that high.
pub type Advice = go_to(Height) | out_of_reach(ceiling: Length)

// A move that doesn't clear some obstacle.
pub data MoveCollision {
  move: Move,
  tips: Tips?,
  hits: List<Hit>,
  travel_height: Advice,
  raised_start: Advice?,  // These two are none unless that end of the move is too low itself.
  raised_end: Advice?,
}

// A head that stands too low over some stacks: at its start, or over the one that a lid or labware
// has just been put on.
pub data StandingCollision { position: Point, tips: Tips?, hits: List<StandingHit> }

pub type Replay {
  deck: Deck,
  has_slot: Bool = false,
  margin: Length? = none,
  footprint: Footprint? = none,
  ceiling: Length? = none,
  position: Point? = none,
  tips: Tips? = none,
}
  // No step leaves the head above its ceiling.
  claim if @position is some(position) { can_reach(position.z, @ceiling) }

  // There's never a head to judge without the plan's own margin to judge it by.
  claim if @position is not none { @margin is not none }

  // The head has no tips until after its start.
  claim if @position is none { @tips is none }

pub fn Replay.new() -> Replay {
  claim result.footprint is none and result.ceiling is none and result.tips is none
  claim result.margin is none and result.position is none and not result.has_slot

  Replay { deck: Deck.new(max_length) }
}

// The claims use this too, so it has its own.
fn Replay.head(self) -> Head {
  claim result.footprint == (@footprint else Footprint { left: 0, right: 0, front: 0, back: 0 })
  claim result.tip_length == if @tips is some(tips) { tips.length } else { 0 }

  Head { footprint: @footprint else one_point, tip_length: @tips?.length else 0 }
}

// Returns the collision if the step is a start, a move or a placement that has one. The replay can
// go on after that, as if the step had gone as planned. replay_rules.stet spells out the claims'
// terms, in the same order.
pub fn Replay.apply(edit self, step: Step, line_number: Int) -> Collision? {
  // The margin, the head's size and the ceiling are the plan's own, and each is given once.
  claim are_the_settings(self, old self, step, succeeds)

  // A start is judged by the stacks that the model has now.
  claim if step is :start(point) { succeeds == (old self).allows_start(point) }
  claim if succeeds and step is :start(point) { @position == point and @is_right_for_start(result) }

  // So is a move, from where the last one ended.
  claim if step is :move(to) { succeeds == (old self).allows_move(to) }
  claim if succeeds and step is :move(to) {
    old @position is some(from)
      and @position == to
      and @is_right_for_move(result, Move { from, to })
  }

  // Neither a move nor its advice takes the head above the ceiling, or drags tips along the deck.
  claim if succeeds and step is :move(to) and old @position is some(from) {
    @stays_under_the_ceiling(result, Move { from, to })
      and @keeps_tips_off_the_deck(result, Move { from, to })
  }

  // A placement is judged by the stack that it made.
  claim if succeeds { @is_right_for_placements(result) }

  // No other step moves the head, or collides.
  claim if fails or step is not :start(_) | :move(_) { @position == old @position }
  claim if succeeds and step is not :start(_) | :move(_) | :labware(_, _, _) | :lid(_, _) {
    result is none
  }

  // The head only dips into open labware. Tips count from their pick to their drop, and a collision
  // names the ones that are on the head.
  claim if succeeds and dips_into(step) is some(labware) { @dips_only_into(labware) }
  claim are_the_tips(@tips, old @tips, step, line_number, succeeds)
  claim if succeeds and result is some(collision) { collision.tips() == @tips }

  // The model is told of each change to the deck, once, by the step that makes it, and of no other.
  claim if succeeds { is_passed_on(step) }
  claim changes_to_the_deck() <= if changes_the_deck(step) { 1 } else { 0 }
  claim Deck.new never called
  claim @has_slot == (old @has_slot or (succeeds and step is :slot(_, _)))

  match step {
    :margin(margin) => @set_margin(margin)
    :head(footprint) => @set_footprint(footprint)
    :ceiling(height) => @set_ceiling(height)
    :start(point) => return @start_at(point)
    :move(to) => return @move_to(to)
    :slot(name, area) => @add_slot(name, area)
    :labware(name, slot, height) => return @place_labware(slot, name, height)
    :lid(slot, height) => return @place_lid(slot, height)
    :remove_lid(slot) => @remove_lid(slot)
    :remove_lids(slot) => @remove_lids(slot)
    :pick(labware) | :dispense(labware) => _ = @check_reach(labware)
    :pick_tips(labware, length) => @pick_up(Tips { length, line_number }, labware)
    :drop(labware) => @drop_tips(labware)
  }

  none
}

fn Replay.set_margin(edit self, margin: Length) {
  if @margin is not none { fail PlanError { message: "the margin is already set" } }
  @margin = margin
}

fn Replay.set_footprint(edit self, footprint: Footprint) {
  if @footprint is not none { fail PlanError { message: "the head already has a size" } }
  if @position is not none {
    fail PlanError { message: "the head's size has to come before the start" }
  }

  @footprint = footprint
}

fn Replay.set_ceiling(edit self, height: Length) {
  if @ceiling is not none { fail PlanError { message: "the ceiling is already set" } }
  if @position is not none {
    fail PlanError { message: "the ceiling has to come before the start" }
  }

  @ceiling = height
}

fn Replay.start_at(edit self, point: Point) -> Collision? {
  @check_ceiling(point)
  if @position is not none { fail PlanError { message: "the head already has a start" } }
  if @margin is none {
    fail PlanError { message: "a margin has to come before the start" }
  }

  @position = point
  :start(try @check_standing(@deck.stacks()))
}

fn Replay.move_to(edit self, to: Point) -> Collision? {
  @check_ceiling(to)
  margin = @margin else fail PlanError { message: "a margin has to come before the first move" }
  from = @position else fail PlanError { message: "a start has to come before the first move" }
  if not @has_slot {
    fail PlanError { message: "a slot has to come before the first move" }
  }

  @position = to

  move = Move { from, to }
  head = @head()
  stacks = @deck.stacks()
  hits = clearance.hits(move, head, stacks, margin)
  if hits.is_empty() { return none }
  :move(MoveCollision {
    move,
    tips: @tips,
    hits,
    travel_height: @advise(clearance.travel_height(move, head, stacks, margin)),
    raised_start: clearance.raised_height(from, head, stacks, margin).map(z => @advise(z)),
    raised_end: clearance.raised_height(to, head, stacks, margin).map(z => @advise(z)),
  })
}

fn Replay.check_ceiling(self, point: Point) {
  if @ceiling is some(ceiling) and point.z > ceiling {
    fail PlanError {
      message: "Z is {millimeters(point.z)} mm, above the ceiling of {millimeters(ceiling)} mm",
    }
  }
}

// A height that's too high can't be cut down to the ceiling, since no lower one is safe.
fn Replay.advise(self, lowest_safe: Height) -> Advice {
  if @ceiling is some(ceiling) and lowest_safe > ceiling { return :out_of_reach(ceiling) }
  :go_to(lowest_safe)
}

// Judges the head where it stands, against just these stacks.
fn Replay.check_standing(self, stacks: [Stack]) -> StandingCollision? {
  position = try @position  // Before the start there's no head.
  margin = @margin else panic("the margin comes before the start")
  hits = clearance.standing_hits(position, @head(), stacks, margin)
  if hits.is_empty() { return none }
  StandingCollision { position, tips: @tips, hits }
}

fn Replay.add_slot(edit self, name: Str, area: Area) {
  @deck.add_slot(name, area) catch e { fail refusal(e, name) }
  @has_slot = true
}

fn Replay.place_labware(edit self, slot: Str, name: Str, height: Length) -> Collision? {
  stack = @deck.place_labware(slot, name, height) catch e { fail refusal(e, slot) }
  :placement(try @check_standing([stack]))
}

fn Replay.place_lid(edit self, slot: Str, height: Length) -> Collision? {
  stack = @deck.place_lid(slot, height) catch e { fail refusal(e, slot) }
  :placement(try @check_standing([stack]))
}

fn Replay.remove_lid(edit self, slot: Str) {
  @deck.remove_top_lid(slot) catch e { fail refusal(e, slot) }
}

fn Replay.remove_lids(edit self, slot: Str) {
  @deck.remove_all_lids(slot) catch e { fail refusal(e, slot) }
}

fn refusal(error: DeckError, slot: Str) -> PlanError {
  message = match error {
    :slot_name_taken => "there's already a slot called {slot}"
    :overlaps_slot(other) => "slot {slot} overlaps slot {other}"
    :no_such_slot => "there's no slot called {slot}"
    :slot_occupied => "slot {slot} isn't empty"
    :labware_name_taken => "other labware already has that name"
    :too_tall => "the stack in slot {slot} would be over {millimeters(max_length)} mm tall"
    :no_lid => "there's no lid in slot {slot}"
  }

  PlanError { message }
}

fn Replay.pick_up(edit self, tips: Tips, labware: Str) {
  if @tips is some(carried) {
    fail PlanError { message: "the head already has tips, from line {carried.line_number}" }
  }

  stack = @check_reach(labware)
  if tips.length > stack.top {
    height = millimeters(stack.top)
    fail PlanError { message: "the tips are longer than {labware}, which is {height} mm tall" }
  }

  @tips = tips
}

fn Replay.drop_tips(edit self, labware: Str) {
  if @tips is none { fail PlanError { message: "the head has no tips to drop" } }
  _ = @check_reach(labware)
  @tips = none
}

// A pick, a dispense or a drop goes straight down into its labware and back, so it leaves the
// head's position and the deck as they were. Anywhere else, or through a lid, that stroke would be
// a crash. Returns the labware's stack.
fn Replay.check_reach(self, labware: Str) -> Stack {
  stacks = @deck.stacks()
  stack = stacks.first_where(each => each.labware == labware)
    else fail PlanError { message: "there's no labware called {labware}" }
  if @position is not some(position) or not stack.area.is_beneath(position) {
    fail PlanError { message: "the head isn't over {labware}" }
  }

  if stack.lids > 0 { fail PlanError { message: "{labware} has a lid on it" } }

  footprint = @head().footprint
  neighbor = stacks.first_where(each => footprint.is_over(each.area, position) and each != stack)
    else return stack

  // An edge that two slots share is over both of them.
  place = if neighbor.area.is_beneath(position) { "on the edge of" } else { "partly over" }
  fail PlanError { message: "the head is {place} slot {neighbor.slot}, which isn't empty" }
}

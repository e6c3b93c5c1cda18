// A slow, plain version of the checker, written from README.md and NOTES.md. It shares only types
// with the program, so that one slip can't change both.
import unicode
import ./geometry { Area, Footprint, Move, Point, Span }
import ./plan { Step }
import ./replay { Advice }

const kilometer = 1_000_000_000

// Unicode's white space either leaves a gap in a line, or ends it.
pub fn ends_a_line(c: Char) -> Bool {
  c.is_space() and c != '\t' and unicode.category(c) is not :space_separator
}

pub fn all_characters() -> List<Char> {
  var characters = List<Char>()
  for code in 0..=0x10ffff {
    if Char.of(u32(code)) is some(c) { characters.push(c) }
  }

  characters
}

pub data Slot { name: Text, area: Area, labware: (Text, Int)? = none, lids: List<Int> = [] }

pub fn Slot.is_empty(self) -> Bool { @labware is none and @lids.is_empty() }

pub fn Slot.holds(self, labware: Str) -> Bool { @labware is some((name, _)) and name == labware }

const no_size = Footprint { left: 0, right: 0, front: 0, back: 0 }

pub fn Slot.is_under(self, point: Point, size: Footprint?) -> Bool {
  not places_over(Move { from: point, to: point }, size else no_size, @area).is_empty()
}

fn Slot.top(self) -> Int { (@labware.map(labware => labware.1) else 0) + @lids.sum() }

pub data Model {
  slots: List<Slot> = [],
  margin: Int? = none,
  size: Footprint? = none,
  ceiling: Int? = none,
  head: Point? = none,
  tips: Int? = none,  // This is their length.
}

fn Model.slot(self, name: Str) -> Slot? { @slots.first_where(slot => slot.name == name) }

fn share_a_length(a: Span, b: Span) -> Bool { max(a.low, b.low) < min(a.high, b.high) }

pub fn Model.reaches(self, z: Int) -> Bool { z <= (@ceiling else z) }

// Returns false for a step that would be a mistake in the plan.
pub fn Model.allows(self, step: Step) -> Bool {
  match step {
    :margin(_) => @margin is none
    :head(_) => @size is none and @head is none
    :ceiling(_) => @ceiling is none and @head is none
    :start(point) => @head is none and @margin is not none and @reaches(point.z)
    :move(to) => @margin is not none and @head is not none and @slots.size > 0 and @reaches(to.z)
    :slot(name, area) => @slot(name) is none and not @slots.any(slot => {
      share_a_length(slot.area.x, area.x) and share_a_length(slot.area.y, area.y)
    })
    :labware(labware, name, _) => @slot(name) is some(slot)
      and slot.is_empty()
      and not @slots.any(other => other.holds(labware))
    :lid(name, height) => @slot(name) is some(slot) and slot.top() + height <= kilometer
    :remove_lid(name) | :remove_lids(name) => @slot(name) is some(slot) and slot.lids.size > 0
    :pick(labware) | :dispense(labware) => @can_dip_into(labware)
    :pick_tips(labware, length) => @can_dip_into(labware)
      and @tips is none
      and @slots.any(
        slot => slot.labware is some((name, tall)) and name == labware and length <= tall
      )
    :drop(labware) => @can_dip_into(labware) and @tips is not none
  }
}

fn Model.can_dip_into(self, labware: Str) -> Bool {
  @head is some(head)
    and @slots.filter(slot => not slot.is_empty() and slot.is_under(head, @size)) is [slot]
    and slot.is_under(head, none)
    and slot.holds(labware)
    and slot.lids.is_empty()
}

pub type Crash = move(Verdict) | placement(List<Crowding>) | start(List<Crowding>)

// Takes a step that's allowed, and returns none unless it collides.
pub fn Model.apply(edit self, step: Step) -> Crash? {
  for edit slot in @slots {
    match step {
      :labware(labware, name, height) if name == slot.name => slot.labware = (labware, height)
      :lid(name, height) if name == slot.name => slot.lids.push(height)
      :remove_lid(name) if name == slot.name => _ = slot.lids.pop()
      :remove_lids(name) if name == slot.name => slot.lids.clear()
      else => {}
    }
  }

  match step {
    :margin(margin) => @margin = margin
    :slot(name, area) => @slots.push(Slot { name, area })
    :head(size) => @size = size
    :ceiling(height) => @ceiling = height
    :start(point) => {
      @head = point
      return :start(try @crowdings(@slots))
    }
    :labware(_, name, _) | :lid(name, _) =>
      return :placement(try @crowdings(@slots.filter(slot => slot.name == name)))
    :pick_tips(_, length) => @tips = length
    :drop(_) => @tips = none
    :move(to) => {
      move = Move { from: @head else panic("a move has a start"), to }
      @head = to
      verdict = @verdict(move)
      if not verdict.strikes.is_empty() { return :move(verdict) }
    }
    else => {}
  }

  none
}

pub data Crowding { slot: Slot, head: Point, needed_height: Int }

// Returns each of these slots whose stack is too close under the head, or none if there isn't one.
fn Model.crowdings(self, slots: [Slot]) -> List<Crowding>? {
  head = try @head
  found = slots
    .filter(slot => not slot.is_empty() and slot.is_under(head, @size))
    .map(slot => Crowding { slot, head, needed_height: @needed_over(slot) })
    .filter(crowding => head.z < crowding.needed_height)
  if found.is_empty() { none } else { found }
}

// The slot is none for a strike on the deck.
pub data Strike { slot: Slot?, needed_height: Int, met: Place, lowest: Place }

// A move is clear if it strikes nothing. The strikes are in the order that the head meets them.
pub data Verdict {
  move: Move,
  strikes: List<Strike>,
  travel_height: Advice,
  raised_start: Advice?,
  raised_end: Advice?,
}

fn Model.needed_over(self, slot: Slot) -> Int {
  slot.top() + (@margin else panic("a head has a margin")) + (@tips else 0)
}

fn Model.needed_over_the_deck(self) -> Int? {
  length = try @tips
  length + (@margin else panic("a head has a margin"))
}

fn Model.advice(self, needed_height: Int) -> Advice {
  if @reaches(needed_height) { return :go_to(needed_height) }
  :out_of_reach(@ceiling else panic("only a ceiling puts a height out of reach"))
}

fn Model.raise_for(self, point: Point) -> Advice? {
  var heights = @slots
    .filter(slot => not slot.is_empty() and slot.is_under(point, @size))
    .map(slot => @needed_over(slot))
  if @needed_over_the_deck() is some(height) { heights.push(height) }
  @advice(try heights.filter(height => height > point.z).max())
}

// A straight move is lowest at one of its ends.
fn Model.deck_strike(self, move: Move) -> Strike? {
  needed_height = try @needed_over_the_deck()
  if min(move.from.z, move.to.z) >= needed_height { return none }
  start = try place_where(move, 0, 1, 0)
  end = try place_where(move, 0, 1, 1)
  met = if move.from.z <= needed_height {
    start
  } else {
    try place_where(move, move.from.z, move.to.z, needed_height)
  }

  lowest = if move.to.z < move.from.z { end } else { start }
  Strike { slot: none, needed_height, met, lowest }
}

fn Model.verdict(self, move: Move) -> Verdict {
  size = @size else no_size
  var strikes = List<Strike>(), travel_height = @needed_over_the_deck() else 0
  for slot in @slots.filter(slot => not slot.is_empty()) {
    needed_height = @needed_over(slot)
    var places = places_over(move, size, slot.area)
    if not places.is_empty() { travel_height = max(travel_height, needed_height) }
    if places.any(place => place.z < needed_height * place.whole) {
      // It meets the stack from the side, or else by coming down to the needed height.
      if place_where(move, move.from.z, move.to.z, needed_height) is some(place) {
        if place.is_over(size, slot.area) { places.push(place) }
      }

      places.sort_with(is_earlier)
      met = places.filter(place => place.z <= needed_height * place.whole)[0]
      lowest = places.filter(place => not places.any(other => is_lower(other, place)))[0]
      strikes.push(Strike { slot, needed_height, met, lowest })
    }
  }

  strikes.sort_with((a, b) => is_earlier(a.met, b.met))
  if @deck_strike(move) is some(deck) {
    strikes.insert(strikes.count(strike => not is_earlier(deck.met, strike.met)), deck)
  }

  Verdict {
    move,
    strikes,
    travel_height: @advice(travel_height),
    raised_start: @raise_for(move.from),
    raised_end: @raise_for(move.to),
  }
}

// Where the head is when `part / whole` of a move is done. Its x, y and z are multiplied by
// `whole`.
pub data Place { part: i128, whole: i128, x: i128, y: i128, z: i128 }

fn is_earlier(a: Place, b: Place) -> Bool { a.part * b.whole < b.part * a.whole }

fn is_lower(a: Place, b: Place) -> Bool { a.z * b.whole < b.z * a.whole }

// Returns the place where a coordinate that goes from one value to another is at `target`.
fn place_where(move: Move, from: Int, to: Int, target: Int) -> Place? {
  if from == to or target < min(from, to) or target > max(from, to) { return none }
  done = i128((target - from).abs())
  left = i128((to - target).abs())
  Place {
    part: done,
    whole: done + left,
    x: move.from.x * left + move.to.x * done,
    y: move.from.y * left + move.to.y * done,
    z: move.from.z * left + move.to.z * done,
  }
}

// The head can only come over an area, or leave it, at an end of the move or where one of its edges
// is in line with the area's. So this tries all ten of those places, and returns the ones that are
// over the area.
fn places_over(move: Move, size: Footprint, area: Area) -> List<Place> {
  var places: List<Place?> = [place_where(move, 0, 1, 0), place_where(move, 0, 1, 1)]
  for (from, to, head_edges, span) in [
    (move.from.x, move.to.x, [-size.left, size.right], area.x),
    (move.from.y, move.to.y, [-size.front, size.back], area.y),
  ] {
    for edge in head_edges {
      places.push(place_where(move, from + edge, to + edge, span.low))
      places.push(place_where(move, from + edge, to + edge, span.high))
    }
  }

  places.filter_map(place => place).filter(place => place.is_over(size, area))
}

// The head's rectangle and the area have a point in common.
fn Place.is_over(self, size: Footprint, area: Area) -> Bool {
  left = max(@x - size.left * @whole, area.x.low * @whole)
  right = min(@x + size.right * @whole, area.x.high * @whole)
  front = max(@y - size.front * @whole, area.y.low * @whole)
  back = min(@y + size.back * @whole, area.y.high * @whole)
  left <= right and front <= back
}

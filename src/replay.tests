// These tests replay plans against the real model in C.
import ./model { Crowding, Model, Verdict }
import ./runs { Grid }

// Slots A, B and C are in a row, and B has a 14 mm plate. The head starts to their left.
const setup = """
  margin 5
  slot A 10 0 10 10
  slot B 30 0 10 10
  slot C 50 0 10 10
  labware plate B 14
  start 0 5 20
  """

// Replays a plan that has one step on each line, and returns each step with its collision.
pub fn replayed(lines: [Str]) -> List<(Step, Collision?)> {
  var replay = Replay.new(), outcomes = List<(Step, Collision?)>()
  for index, line in lines {
    step = plan.step_on(line) else panic("each line is a step")
    outcomes.push((step, replay.apply(step, index + 1)))
  }

  outcomes
}

// Returns each move's verdict, such as "clear", or "B=26 over 26" for a hit and a travel height. A
// placement or a start only has one if it collides, such as "placed B=26" or "started B=19".
fn verdicts(lines: [Str]) -> List<Text> {
  replayed(lines)
    .filter(((step, collision)) => step is :move(_) or collision is not none)
    .map(((_, collision)) => collision.map(verdict) else "clear")
}

fn slot_hit(hit: Hit) -> Text {
  if hit.obstacle is :stack(stack) { stack.slot } else { "deck" }
}

fn standing_needs(collision: StandingCollision) -> Text {
  collision.hits.map(hit => "{hit.stack.slot}={millimeters(hit.needed_height)}").join(" ")
}

fn verdict(collision: Collision) -> Text {
  match collision {
    :move(moved) => {
      needs = moved.hits.map(hit => "{slot_hit(hit)}={millimeters(hit.needed_height)}")
      match moved.travel_height {
        :go_to(height) => "{needs.join(" ")} over {millimeters(height)}"
        :out_of_reach(ceiling) => "{needs.join(" ")} not under {millimeters(ceiling)}"
      }
    }
    :placement(placed) => "placed {standing_needs(placed)}"
    :start(started) => "started {standing_needs(started)}"
  }
}

// Returns the verdicts, or else the mistake. `head` is the head's size, if the plan gives one.
fn after_setup(steps: Str, head: Str? = none) -> Text {
  sizing = if head is some(size) { "head {size}\n" } else { "" }
  lines = "{sizing}{setup}\n{steps.replace(";", "\n")}"
  verdicts(lines.lines()).join("; ") catch e { e.message }
}

test "a lid blocks the moves after it, and not those before" {
  expect after_setup("move 70 5 20; lid B 7; move 0 5 20") == "clear; B=26 over 26"
}

test "a stack stops blocking as it's taken away" {
  expect after_setup("lid A 8; lid A 9; move 70 5 20; remove_lid A; move 0 5 20")
    == "A=22 over 22; clear"
  expect after_setup("lid B 7; lid B 7; move 70 5 20; remove_lids B; move 0 5 20")
    == "B=33 over 33; clear"
}

test "a move starts where the last was meant to end, even if that one collided" {
  expect after_setup("move 45 5 1; move 70 5 1") == "B=19 over 19; clear"
}

test "a lid that's placed right under the head collides, and also blocks its way out" {
  expect after_setup("move 35 5 20; lid B 7; move 35 5 90") == "clear; placed B=26; B=26 over 26"
}

test "a lid with no height still needs the margin, even on the bare deck" {
  expect after_setup("move 15 5 4.999; lid A 0") == "clear; placed A=5"
  expect after_setup("move 15 5 5; lid A 0") == "clear"
}

test "a placement that's refused is a mistake, even under the head" {
  expect after_setup("move 35 5 20; labware rack B 60") == "slot B isn't empty"
}

test "a move needs a margin and a start, and neither can be given twice" {
  expect verdicts(["move 1 1 1"]) fails PlanError {
    message: "a margin has to come before the first move",
  }

  expect verdicts(["start 0 0 0", "move 1 1 1"]) fails PlanError {
    message: "a margin has to come before the start",
  }

  expect verdicts(["margin 5", "move 1 1 1"]) fails PlanError {
    message: "a start has to come before the first move",
  }

  expect after_setup("margin 1") == "the margin is already set"
  expect after_setup("start 70 5 20") == "the head already has a start"
}

test "what the model refuses is explained" {
  expect after_setup("slot A 90 0 1 1") == "there's already a slot called A"
  expect after_setup("slot D 35 5 1 1") == "slot D overlaps slot B"
  expect after_setup("lid D 7") == "there's no slot called D"
  expect after_setup("labware rack B 60") == "slot B isn't empty"
  expect after_setup("labware plate A 14") == "other labware already has that name"
  expect after_setup("lid B 1000000") == "the stack in slot B would be over 1000000 mm tall"
  expect after_setup("{each("remove_lid", "remove_lids")} B") == "there's no lid in slot B"
}

test "a pick or a dispense leaves the head where it was" {
  expect after_setup("move 35 5 20; {each("pick", "dispense")} plate; move 70 5 19")
    == "clear; clear"
}

test "a pick or a dispense needs open labware under the head" {
  use = each("pick", "dispense")
  expect after_setup("{use} rack") == "there's no labware called rack"
  expect after_setup(
    "move {each("29.999 5", "40.001 5", "35 -0.001", "35 10.001")} 20; {use} plate"
  ) == "the head isn't over plate"
  expect after_setup("move 35 5 50; lid B 7; {use} plate") == "plate has a lid on it"
  expect after_setup("move 35 5 50; lid B 7; remove_lid B; {use} plate") == "clear"
  expect verdicts(["slot A 0 0 1 1", "labware plate A 1", "{use} plate"]) fails PlanError {
    message: "the head isn't over plate",
  }
}

test "a pick or a dispense on an edge doesn't go through the stack next door" {
  use = each("pick", "dispense")
  on_the_edge = "slot D 40 0 10 10; move 0 5 80; move 40 5 80"
  expect after_setup("{on_the_edge}; {each("lid D 60", "labware rack D 60")}; {use} plate")
    == "the head is on the edge of slot D, which isn't empty"
  expect after_setup("{on_the_edge}; lid D 60; remove_lid D; {use} plate") == "clear; clear"
}

test "the head's size is given once, before the start" {
  expect after_setup("head 0 0 0 0") == "the head's size has to come before the start"
  expect verdicts(["head 0 0 0 0", "head 0 0 0 0"]) fails PlanError {
    message: "the head already has a size",
  }
}

test "a start needs the margin over a stack that's under any part of the head, edges included" {
  deck = ["margin 5", "head 1 2 3 4", "slot A 10 10 10 10", "lid A 0"]
  expect verdicts(deck + ["start {each("8 15", "21 15", "15 6", "15 23")} 4.999"])
    == ["started A=5"]
  expect verdicts(deck + ["start {each("7.999 15 0", "15 23.001 0", "15 15 5")}"]).is_empty()
}

test "a start isn't blocked by an empty slot, or by lids that are already gone" {
  emptied = ["margin 5", "slot A 0 0 9 9", "lid A 40", "remove_lid A"]
  expect verdicts(emptied + ["start 5 5 0"]).is_empty()
}

test "a placement under any part of the head collides" {
  expect after_setup("lid A 16", head: "0 10 0 0") == "placed A=21"
  expect after_setup("lid A 16", head: "10 9.999 10 10") == ""
}

test "a wide head may overhang the deck or an empty slot as it dips, but no other stack" {
  use = each("pick", "dispense")
  expect after_setup("move 35 5 20; {use} plate", head: "15 15 9 9") == "clear"
  expect after_setup("lid A 0; move 35 5 20; {use} plate", head: "14.999 0 0 0") == "clear"
  expect after_setup("lid A 0; move 35 5 20; {use} plate", head: "15 0 0 0")
    == "the head is partly over slot A, which isn't empty"
}

test "a wide head's own position has to be over the labware that it dips into" {
  expect after_setup("move 29.999 5 20; {each("pick", "dispense")} plate", head: "0 9 0 0")
    == "the head isn't over plate"
}

const with_tips = "move 35 5 20; pick plate 10"

test "tips count from their pick to their drop" {
  expect after_setup("{with_tips}; move 70 5 20") == "clear; B=29 over 29"
  expect after_setup("{with_tips}; drop plate; move 70 5 20") == "clear; clear"
  expect after_setup("{with_tips}; {each("pick", "dispense")} plate; move 70 5 20")
    == "clear; B=29 over 29"
}

test "a placement has to clear the tips too, but only in its own slot" {
  expect after_setup("{with_tips}; lid B 0") == "clear; placed B=29"
  expect after_setup("{with_tips}; lid A 90") == "clear"
}

test "the head carries one set of tips at a time" {
  expect after_setup("{with_tips}; pick plate 10") == "the head already has tips, from line 8"
  expect after_setup("{each("move 35 5 20", "{with_tips}; drop plate")}; drop plate")
    == "the head has no tips to drop"
}

test "tips may be as long as their labware is tall, and no longer" {
  expect after_setup("move 35 5 33; pick plate 14; move 70 5 33") == "clear; clear"
  expect after_setup("move 35 5 33; pick plate 14.001")
    == "the tips are longer than plate, which is 14 mm tall"
}

test "picking up or dropping tips needs open labware under the head" {
  expect after_setup("pick plate 10") == "the head isn't over plate"
  expect after_setup("move 35 5 50; lid B 7; pick plate 20") == "plate has a lid on it"
  expect after_setup("{with_tips}; move 70 5 50; drop plate") == "the head isn't over plate"
  expect after_setup("{with_tips}; lid B 7; drop plate") == "plate has a lid on it"
  expect after_setup("{with_tips}; lid A 0; drop plate", head: "15 0 0 0")
    == "the head is partly over slot A, which isn't empty"
}

test "the ceiling is given once, before the start" {
  expect after_setup("ceiling 150") == "the ceiling has to come before the start"
  expect verdicts(["ceiling 150", "ceiling {each(100, 150, 200)}"]) fails PlanError {
    message: "the ceiling is already set",
  }
}

test "a ceiling of 0 keeps the head on the deck" {
  expect verdicts(["ceiling 0", "margin 5", "slot A 0 0 1 1", "start 0 0 0", "move 9 9 0"])
    == ["clear"]
  expect verdicts(["ceiling 0", "start 0 0 0.001"]) fails PlanError {
    message: "Z is 0.001 mm, above the ceiling of 0 mm",
  }
}

test "tips, the margin and the head's size don't change the ceiling" {
  tipped = ["head 1 1 1 1", "ceiling 40"] + setup.lines() + ["move 35 5 40", "pick plate 10"]
  expect verdicts(tipped + ["move 70 5 40"]) == ["clear", "clear"]
  expect verdicts(tipped + ["move 70 5 40.001"]) fails PlanError {
    message: "Z is 40.001 mm, above the ceiling of 40 mm",
  }
}

test "a travel height is out of reach for just as long as the stack is too tall" {
  steps = ["lid B 7", "move 70 5 20", "lid B 0.001", "move 0 5 20", "remove_lid B", "move 70 5 20"]
  expect verdicts(["ceiling 26"] + setup.lines() + steps)
    == ["B=26 over 26", "B=26.001 not under 26", "B=26 over 26"]
}

table Place | left: Int | labware_height: Int? {
  a         | 10        | none
  b         | 30        | 14
  c         | 50        | none
}

type LidHeight = Int where 1 <= it <= 9
type Column = Int where 0 <= it <= 14
type Altitude = Int where 0 <= it <= 40
type Action = lid(Place, LidHeight) | remove_lid(Place) | remove_lids(Place) | go(Column, Altitude)

// Works out a verdict by trying each whole x on the way, since the slots' edges are at whole x.
fn modeled_verdict(lids: [List<Int>], from: (Int, Int), to: (Int, Int)) -> Text {
  var needs = List<Text>(), travel_height = 0
  for place in Place.all {
    if place.labware_height is none and lids[Int(place)].is_empty() { continue }
    needed = (place.labware_height else 0) + lids[Int(place)].sum() + 5
    var is_hit = false
    for x in max(place.left, min(from.0, to.0))..=min(place.left + 10, max(from.0, to.0)) {
      travel_height = max(travel_height, needed)
      done = (x - from.0).abs()
      left = (to.0 - x).abs()
      if from.1 * left + to.1 * done < needed * (done + left) { is_hit = true }
      if from.0 == to.0 and min(from.1, to.1) < needed { is_hit = true }
    }

    if is_hit { needs.push("{place.name.upper_ascii()}={needed}") }
  }

  if to.0 < from.0 { needs.reverse() }
  if needs.is_empty() { "clear" } else { "{needs.join(" ")} over {travel_height}" }
}

test "any run gets the verdicts of a simple model" (actions: List<Action>) {
  var lids = List.filled(3, List<Int>()), head = (0, 20)
  var steps: List<Text> = ["move 0 5 20"], expected: List<Text> = ["clear"]
  for action in actions {
    match action {
      :lid(place, height) => {
        lids[Int(place)].push(height)
        steps.push("lid {place.name.upper_ascii()} {height}")
        needed = (place.labware_height else 0) + lids[Int(place)].sum() + 5
        if place.left <= head.0 <= place.left + 10 and head.1 < needed {
          expected.push("placed {place.name.upper_ascii()}={needed}")
        }
      }
      :remove_lid(place) => if lids[Int(place)].pop() is not none {
        steps.push("remove_lid {place.name.upper_ascii()}")
      }
      :remove_lids(place) => if not lids[Int(place)].is_empty() {
        lids[Int(place)].clear()
        steps.push("remove_lids {place.name.upper_ascii()}")
      }
      :go(column, z) => {
        expected.push(modeled_verdict(lids, head, (5 * column, z)))
        head = (5 * column, z)
        steps.push("move {5 * column} 5 {z}")
      }
    }
  }

  expect after_setup(steps.join(";")) == expected.join("; ")
}

fn expect_strikes(found: MoveCollision, expected: Verdict) {
  expect found.move == expected.move and found.travel_height == expected.travel_height
  expect found.hits.size == expected.strikes.size
  for index, hit in found.hits {
    strike = expected.strikes[index]
    struck = if hit.obstacle is :stack(stack) { "{stack.slot} {stack.lids}" } else { none }
    expect struck == strike.slot.map(slot => "{slot.name} {slot.lids.size}")
    expect hit.needed_height == strike.needed_height
  }
}

fn expect_crowdings(found: StandingCollision, expected: [Crowding]) {
  expect found.hits.size == expected.size
  for index, hit in found.hits {
    Crowding { slot, head, needed_height } = expected[index]
    expect found.position == head and hit.needed_height == needed_height
    expect hit.stack.slot == slot.name and hit.stack.lids == slot.lids.size
  }
}

// The replay goes on after a mistake here, to show that a refused step changed nothing.
test "a run on a changing deck agrees with the plain model at each step" (seed: u64, grid: Grid) {
  var replay = Replay.new(), plain = Model {}
  for index, step in runs.with_mistakes(seed, grid) {
    if not plain.allows(step) {
      expect replay.apply(step, index + 1) fails PlanError { .. }
      continue
    }

    match (replay.apply(step, index + 1), plain.apply(step)) {
      (some(:move(found)), some(:move(expected))) => expect_strikes(found, expected)
      (some(:placement(found)), some(:placement(expected)))
        | (some(:start(found)), some(:start(expected))) => expect_crowdings(found, expected)
      (found, expected) => expect found is none and expected is none
    }
  }
}

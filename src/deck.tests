// These tests call the real model in C.
import ./geometry { Span }
import ./lengths { Coordinate }

fn square_at(x: Coordinate, y: Coordinate) -> Area {
  Area { x: Span { low: x, high: x + 10 }, y: Span { low: y, high: y + 10 } }
}

// Returns a deck with the empty slots A and B, whose stacks may be 1,000 tall.
fn two_slots() -> Deck {
  var deck = Deck.new(1000)
  deck.add_slot("A", square_at(0, 0))
  deck.add_slot("B", square_at(10, 0))
  deck
}

fn tops(deck: Deck) -> List<Int> { deck.stacks().map(stack => Int(stack.top)) }

test "lids pile up on labware, and come off from the top" {
  var deck = two_slots()
  _ = deck.place_labware("B", "plate", 14)
  _ = deck.place_lid("B", 7)
  _ = deck.place_lid("B", 3)
  expect deck.stacks()
    == [Stack { slot: "B", area: square_at(10, 0), labware: "plate", lids: 2, top: 24 }]

  deck.remove_top_lid("B")
  expect tops(deck) == [21]
  deck.remove_all_lids("B")
  expect tops(deck) == [14]
}

test "a stack of lids on the bare deck leaves its slot empty again" {
  var deck = two_slots()
  for _ in 0..100 { _ = deck.place_lid("A", 7) }
  expect deck.stacks()
    == [Stack { slot: "A", area: square_at(0, 0), labware: none, lids: 100, top: 700 }]

  deck.remove_all_lids("A")
  expect deck.stacks().is_empty()
  _ = deck.place_labware("A", "plate", 14)
  expect tops(deck) == [14]
}

test "a placement returns its own slot's stack, as it then stands" {
  var deck = two_slots()
  lid = Stack { slot: "B", area: square_at(10, 0), labware: none, lids: 1, top: 7 }
  plate = Stack { slot: "A", area: square_at(0, 0), labware: "plate", lids: 0, top: 14 }
  expect deck.place_lid("B", 7) == lid
  expect deck.place_labware("A", "plate", 14) == plate
  expect deck.place_lid("A", 3) == Stack { ..plate, lids: 1, top: 17 }
  expect deck.place_lid("B", 0) == Stack { ..lid, lids: 2 }
}

test "slots may touch, but can't overlap or share a name" {
  var deck = two_slots()
  expect deck.add_slot("A", square_at(50, 50)) fails :slot_name_taken
  expect deck.add_slot("C", square_at(19, 9)) fails :overlaps_slot("B")
  expect deck.add_slot("C", square_at(-9, -9)) fails :overlaps_slot("A")
  deck.add_slot("C", square_at(5, 10))
  deck.add_slot("A\0other", square_at(5, -10))
}

test "a refused change leaves the deck as it was" {
  var deck = two_slots()
  _ = deck.place_labware("A", "plate", 14)
  expect deck.place_labware("C", "rack", 60) fails :no_such_slot
  expect deck.place_lid("C", 7) fails :no_such_slot
  expect deck.remove_top_lid("C") fails :no_such_slot
  expect deck.remove_all_lids("C") fails :no_such_slot
  expect deck.remove_top_lid("A") fails :no_lid
  expect deck.remove_all_lids("A") fails :no_lid
  expect deck.place_labware("A", "rack", 60) fails :slot_occupied
  expect deck.place_labware("B", "plate", 60) fails :labware_name_taken
  expect deck.place_labware("B", "rack", 1001) fails :too_tall
  expect deck.place_lid("A", 987) fails :too_tall
  expect tops(deck) == [14]

  _ = deck.place_lid("B", 1000)
  expect deck.place_labware("B", "rack", 60) fails :slot_occupied
  expect tops(deck) == [14, 1000]
}

test "two decks are kept apart" {
  var first = two_slots(), second = two_slots()
  _ = first.place_lid("A", 7)
  _ = second.place_lid("A", 3)
  expect tops(first) == [7] and tops(second) == [3]
}

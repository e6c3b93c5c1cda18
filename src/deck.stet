// The deck's slots, labware and lids. The model is in deck.c, which answers the port.
import ./geometry { Area }
import ./lengths { Length }

// What stands in one slot: labware, lids, or labware with lids on it. It fills the slot's area.
pub data Stack { slot: Text, area: Area, labware: Text?, lids: Size, top: Length }

// Why the model refused a change. A refused change leaves the deck as it was.
pub type DeckError =
  | slot_name_taken
  | overlaps_slot(Text)
  | no_such_slot
  | slot_occupied
  | labware_name_taken
  | too_tall
  | no_lid

pub foreign type Deck

pub port DeckModel {
  // Returns a deck with no slots, on which no stack may be taller than `max_top`.
  Deck.new(max_top: Length) -> Deck
  Deck.add_slot(edit self, slot: Str, area: Area) fails DeckError

  // These two return what then stands in the slot.
  Deck.place_labware(edit self, slot: Str, labware: Str, height: Length) -> Stack fails DeckError
  Deck.place_lid(edit self, slot: Str, height: Length) -> Stack fails DeckError

  Deck.remove_top_lid(edit self, slot: Str) fails DeckError
  Deck.remove_all_lids(edit self, slot: Str) fails DeckError

  // Returns what's in each slot that isn't empty, in the order that the slots were added.
  Deck.stacks(self) readonly -> List<Stack>
}

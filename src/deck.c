// The deck model that deck.stet declares. Lengths are in micrometers.
#include <stdlib.h>
#include <string.h>
#include "stet.h"

typedef struct {
  Text name;
  Area area;
  TextOrNone labware;
  int64_t labware_top;  // 0 if there's no labware, so that lids then stand on the deck.
  int64_t *lid_tops;    // The top of each lid above the deck, from the lowest lid up.
  size_t lid_count, lid_capacity;
} Slot;

struct Deck {
  int64_t max_top;
  Slot *slots;
  size_t slot_count, slot_capacity;
};

// A model that has lost a slot or a lid would pass moves that collide, so it can't carry on.
static void *allocated(void *memory) {
  if (!memory) abort();
  return memory;
}

// Returns the array, which may have moved, with room for one more item.
static void *with_room(void *items, size_t count, size_t *capacity, size_t item_size) {
  if (count < *capacity) return items;
  *capacity = count ? 2 * count : 4;
  return allocated(realloc(items, *capacity * item_size));
}

// An argument only lasts until its call returns, so the deck keeps its own copy of each name.
static Text copy_name(Text name) {
  char *data = allocated(malloc(name.size + 1));
  memcpy(data, name.data, name.size);
  return (Text){.data = data, .size = name.size};
}

// A name may have a zero byte in it, so this can't use strcmp.
static bool is_same_name(Text a, Text b) {
  return a.size == b.size && memcmp(a.data, b.data, a.size) == 0;
}

// Neighbors may share an edge.
static bool spans_overlap(Span a, Span b) { return a.low < b.high && b.low < a.high; }

static Slot *find_slot(Deck *deck, Text name) {
  for (size_t i = 0; i < deck->slot_count; i++) {
    if (is_same_name(deck->slots[i].name, name)) return &deck->slots[i];
  }
  return NULL;
}

static Slot *find_labware(Deck *deck, Text name) {
  for (size_t i = 0; i < deck->slot_count; i++) {
    Slot *slot = &deck->slots[i];
    if (slot->labware.is_some && is_same_name(slot->labware.value, name)) return slot;
  }
  return NULL;
}

static bool is_occupied(const Slot *slot) { return slot->labware.is_some || slot->lid_count > 0; }

static int64_t top_of(const Slot *slot) {
  return slot->lid_count > 0 ? slot->lid_tops[slot->lid_count - 1] : slot->labware_top;
}

// The names in the result are the deck's own. No call changes or frees one while the deck is open.
static Stack stack_in(const Slot *slot) {
  return (Stack){
    .slot = slot->name,
    .area = slot->area,
    .labware = slot->labware,
    .lids = (int64_t)slot->lid_count,
    .top = top_of(slot),
  };
}

static StetOutcome refuse(DeckErrorKind kind) { return fail_with_DeckError((DeckError){.kind = kind}); }

static Deck *deck_Deck_new(int64_t max_top) {
  Deck *deck = allocated(malloc(sizeof *deck));
  *deck = (Deck){.max_top = max_top};
  return deck;
}

static void deck_free_Deck(Deck *self) {
  for (size_t i = 0; i < self->slot_count; i++) {
    free((char *)self->slots[i].name.data);
    free((char *)self->slots[i].labware.value.data);
    free(self->slots[i].lid_tops);
  }
  free(self->slots);
  free(self);
}

static StetOutcome deck_Deck_add_slot(Deck *self, Text name, Area area, StetOutcome ok(void)) {
  if (find_slot(self, name)) return refuse(DeckError_slot_name_taken);
  for (size_t i = 0; i < self->slot_count; i++) {
    const Slot *other = &self->slots[i];
    if (spans_overlap(area.x, other->area.x) && spans_overlap(area.y, other->area.y)) {
      return fail_with_DeckError((DeckError){.kind = DeckError_overlaps_slot, .overlaps_slot = other->name});
    }
  }

  self->slots = with_room(self->slots, self->slot_count, &self->slot_capacity, sizeof *self->slots);
  self->slots[self->slot_count++] = (Slot){.name = copy_name(name), .area = area};
  return ok();
}

static StetOutcome deck_Deck_place_labware(Deck *self, Text slot_name, Text labware, int64_t height, StetOutcome ok(Stack)) {
  Slot *slot = find_slot(self, slot_name);
  if (!slot) return refuse(DeckError_no_such_slot);
  if (is_occupied(slot)) return refuse(DeckError_slot_occupied);
  if (find_labware(self, labware)) return refuse(DeckError_labware_name_taken);
  if (height > self->max_top) return refuse(DeckError_too_tall);

  slot->labware = (TextOrNone){.is_some = true, .value = copy_name(labware)};
  slot->labware_top = height;
  return ok(stack_in(slot));
}

static StetOutcome deck_Deck_place_lid(Deck *self, Text slot_name, int64_t height, StetOutcome ok(Stack)) {
  Slot *slot = find_slot(self, slot_name);
  if (!slot) return refuse(DeckError_no_such_slot);
  int64_t below = top_of(slot);
  if (height > self->max_top - below) return refuse(DeckError_too_tall);

  slot->lid_tops = with_room(slot->lid_tops, slot->lid_count, &slot->lid_capacity, sizeof *slot->lid_tops);
  slot->lid_tops[slot->lid_count++] = below + height;
  return ok(stack_in(slot));
}

static StetOutcome deck_Deck_remove_top_lid(Deck *self, Text slot_name, StetOutcome ok(void)) {
  Slot *slot = find_slot(self, slot_name);
  if (!slot) return refuse(DeckError_no_such_slot);
  if (slot->lid_count == 0) return refuse(DeckError_no_lid);

  slot->lid_count--;
  return ok();
}

static StetOutcome deck_Deck_remove_all_lids(Deck *self, Text slot_name, StetOutcome ok(void)) {
  Slot *slot = find_slot(self, slot_name);
  if (!slot) return refuse(DeckError_no_such_slot);
  if (slot->lid_count == 0) return refuse(DeckError_no_lid);

  slot->lid_count = 0;
  return ok();
}

static StackList deck_Deck_stacks(Deck *self) {
  StackList stacks = {0};
  for (size_t i = 0; i < self->slot_count; i++) {
    if (is_occupied(&self->slots[i])) stet_push(&stacks, stack_in(&self->slots[i]));
  }
  return stacks;
}

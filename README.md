# deckcheck
Checks a liquid-handling robot's run plan before the run starts. It replays the plan against a model
of the deck, written in C, and reports each straight-line head move that doesn't clear the labware
and lids beneath it by the margin. That covers the whole head, and any tips that it carries. It also
reports a start that's too low, and each lid or labware that's put down on the head.

Build it with `stet release -o out/deckcheck`, which needs a C compiler. Keep the files in out/
together. It reads the plan that you name, or else standard input.

    $ out/deckcheck examples/assay.plan
    line 19: the move from (340, 40, 70) to (60, 40, 70) collides
      hits 3 lids in slot A2 at (267.76, 40, 70): needs 77 mm
      safe travel height: 77 mm
    3 moves checked: 1 would collide

Each hit shows where the head is lowest over that stack, and the height that it needs there. To use
the safe travel height, go straight up or down to it, cross level, and go straight to the move's
end. If the move's start or end is too low itself, the report says how high to raise that too. One
move's end is the next one's start, so if that point is given two heights, use the higher.

A `lid` or a `labware` step is a placement. It collides if any part of the head is over that slot,
edges included, and is lower than the slot's new top plus the margin and any tips. No other slot is
judged. Nothing collides before `start`. Placements are reported in plan order among the moves, with
the head's position, and are counted apart from them:

    line 7: the placement collides with the head
      hits plate with 1 lid in slot A1 at (60, 40, 20): needs 28.4 mm
    1 move checked: 0 would collide; 1 placement would collide with the head

A `start` is judged in the same way, at its own line, against each stack that's then under any part
of the head. The first move is still judged from there, so it may hit the same stack. The start
comes last in the closing line:

    line 4: the start collides
      hits 1 lid in slot A at (5, 5, 10): needs 55 mm
    1 move checked: 0 would collide; the start would collide

Every position is the head's own, so it may lie outside the slot that's hit. Every height is a Z as
the plan writes it, tips included. With tips on, a report says where they came from. Tips can also
hit the deck, which lies under every point and needs their length plus the margin. With no tips, the
deck needs nothing.

    line 10: the move from (200, 40, 70) to (200, 40, 20) collides
      carrying 50 mm tips from line 7
      hits plate in slot A2 at (200, 40, 20): needs 69.4 mm
      hits the deck at (200, 40, 20): needs 55 mm
      safe travel height: 69.4 mm
      the move's end is too low as well: raise it to 69.4 mm

The head comes back from a pick to the same Z, and the next move is judged from there with its tips
on. If that start is too low, raise it in the `move` or `start` that comes before the pick.

If the plan gives a `ceiling`, no travel height or raised end is above it. Where no height that the
head can reach would do, the report says so and gives none:

    line 10: the move from (60, 40, 70) to (200, 40, 70) collides
      hits hotel in slot A2 at (140, 40, 70): needs 215 mm
      no height up to the ceiling of 150 mm clears this path
      the move's end is too low as well: no height up to the ceiling of 150 mm is clear there

A hit still says what it needs, for a start, a move or a placement. If that's above the ceiling,
going higher can't mend it: keep the head away from that stack, or use a lower stack or shorter
tips.

It exits with 0 if the start and every move and placement are clear, and with 1 if any would
collide. If the plan can't be checked to its end, it says why, and exits with 2. If the C model's
process is lost while it's still needed, the code is 101, and there's no verdict either.

## Plans
A plan has one step on each line, and `#` begins a comment. Numbers are millimeters, with at most 3
decimals, up to a kilometer. Z is the height of the head's underside above the deck. Tips that are
picked up with a LENGTH hang below that, so don't add their length yourself.

| Step | What it does |
|-|-|
| `margin HEIGHT` | Sets the gap to keep above every top. Each plan states its own, once, before `start`. |
| `slot NAME X Y WIDTH DEPTH` | Adds a slot that covers X to X + WIDTH, and Y to Y + DEPTH. A plan needs at least one before the first move. |
| `labware NAME SLOT HEIGHT` | Puts labware in an empty slot. |
| `head LEFT RIGHT FRONT BACK` | Says that the head's flat underside covers X − LEFT to X + RIGHT, and Y − FRONT to Y + BACK. Each is 0 or more. It may be given once, before `start`. Without it, the head is one point. |
| `ceiling HEIGHT` | Gives the highest Z that the head can reach, which is 0 or more. A `start` or a `move` above it is a mistake. Tips, the margin and the head's size don't change it, and stacks may be taller. It may be given once, before `start`. |
| `start X Y Z` | Says where the head begins. Give it once, after `margin` and before the first move. |
| `move X Y Z` | Moves the head there in a straight line. |
| `pick LABWARE`, `dispense LABWARE` | Dips into the labware, and leaves any tips as they are. The head's position has to be over it, with no lid on it and no other stack under any part of the head. |
| `pick LABWARE LENGTH` | Dips in the same way, and picks up tips that hang LENGTH below Z, under the whole head. LENGTH is above 0, and no more than the labware's height. The head can't have tips already. |
| `drop LABWARE` | Dips in the same way, and leaves the head's tips there. It has to have some. |
| `lid SLOT HEIGHT` | Adds a lid on top of whatever is in the slot, and raises its top by HEIGHT. |
| `remove_lid SLOT` | Takes off the top lid. |
| `remove_lids SLOT` | Takes off the whole stack of lids, and leaves any labware. |

Every step's line has to be ended, the last one too. A step with no line ending is a mistake, since
the plan may be cut off.

## Limits
- A plan needs no closing step, so one that's cut off between steps is still a valid shorter plan,
  and can be called clear. The closing count shows how many moves were checked.
- There's no margin sideways, so add any that you want to the head's size.
- A `pick` with no length is never taken for tips, whatever its labware holds.

NOTES.md has the others.

## What's proved
These hold for each move that's replayed, given the stacks that the C model lists at that step:
- The move passes if, and only if, every part of the head and its tips clears every top beneath it
  by the margin all the way, and any tips clear the deck by the margin too.
- Its hits are exactly the stacks that it doesn't clear, and the deck if its tips don't clear that,
  in the order that the head meets them. A stack needs its top plus the margin plus the tips'
  length, and the deck needs the margin plus that length. Each hit has that height, and the move's
  lowest point over it.
- The safe travel height clears the whole path, for the whole head and its tips, and no lower one
  does.
- An end is called too low if, and only if, it's too low itself, and it's raised by just enough.
  Raising an end never makes a clear move collide.
- With the ends raised as advised, going straight to the travel height, across, and straight to the
  end is clear all the way, if those heights are no more than a kilometer.
- No travel height or raised end leaves tips less than the margin above the deck.
- No travel height or raised end is above the ceiling. A path or an end is only said to have no safe
  height if the plan has a ceiling, and the head wouldn't be clear even at that.
- Once the plan has given its start, its margin and a slot, each move begins at that start or where
  the last move ended, and is judged by that margin. It's then refused only if it ends above the
  ceiling. A move before all three are given is refused.

These hold for each placement that's replayed, given the stack that the C model says it made:
- It collides if, and only if, some part of the head is over that stack, and the head or its tips
  don't clear it by the plan's margin.
- Its collision has that stack, the head's position, and the top plus the margin plus the tips'
  length as the height that it needs. The head stays where it is.

These hold for the start, given the stacks that the C model lists at that step:
- It collides if, and only if, some part of the head is over a stack that it doesn't clear by the
  plan's margin.
- Its hits are exactly those stacks, in the model's order. Each needs its top plus the margin.

These hold for the run, given the step that each line is read as:
- The C model is told of each slot, labware, lid and removal once, at its own step, with the plan's
  names and numbers. No other step changes the deck.
- A start before the margin is refused, and the margin never changes.
- The head is one point until the plan gives its size, and that can't change afterward, or once the
  head has a start.
- There's no ceiling until the plan gives one, which is refused if it's a second one or comes after
  the start. A start or a move above it is refused, and no point of an accepted move is above it.
- Tips count from their pick to their drop, and at no other step. A collision has their length and
  the line of their pick. A pick of tips is refused if the head has some or they're longer than
  their labware is tall, and a drop is refused if it has none.
- A pick, a dispense or a drop is refused if the model lists a lid, or any labware but the one that
  it names, under any part of the head. That the head also has to be over that labware is only
  tested. The dip itself isn't checked for collisions, and is never reported as one.
- No step is replayed from a line that was found to have no ending. Finding that is only tested.
- A check only exits with 0 or 1 if the input was read to its end, each step was replayed once and
  in order, and nothing failed on the way. It's 0 if no start, move or placement collided, and
  otherwise 1. The counts of moves and of each kind of collision are right, and there's at least one
  move.

The proofs stop at the C model, at the plan's file and the reading of a line, and at the text of the
report.

## What's only tested
The C model isn't proved. So it's only tested that it gives the right stacks, for a start, a move
and a placement: that a lid counts from the step that places it, and stops counting once it's
removed, and that stacks come in the order that their slots were added. The ranges of its answers
are checked on every call.

These are only tested too:
- Reading a line.
- That valid steps aren't refused, other than moves, starts and ceilings, for which it's proved.
- Printing the report: its wording, its closing line, the positions as they're shown, and the order
  of hits that are met at once.

Generated runs add slots and labware, and pick up and drop tips, between moves in any direction.
Their decks and heads are from micrometers to kilometers wide, and some have a ceiling. The tests
use them and a plain version of the checker, in src/model.tests, to see that:
- Each step is accepted or refused as it should be, and each line of the report is right.
- A plan whose moves are all clear exits with 1 if its start or a placement collides, and otherwise
  with 0.
- A plan that's mended by following the printed report is then all clear, up to the first step that
  needs a height that the plan can't hold or the head can't reach.
- A ceiling takes away the advice that's above it, and changes nothing else in a report. A plan that
  goes a micrometer above it gets no verdict.
- A mistake stops the check at its line, with no verdict.

A small plan is also damaged, and cut off, at each of its bytes. If what's left is a valid plan, its
verdict has to count every move in it. Otherwise it has to get none. A generated plan that's cut
off at any byte of a step has to stop there, with no verdict.

A plan's file is saved over at each point of its check. The verdict has to be on one whole version
of the plan, or there has to be none.

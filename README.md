# deckcheck
deckcheck checks a liquid-handling robot's run plan before the run starts. It replays the plan
against a model of the deck, and reports each straight-line move in which the head or its tips
wouldn't clear the labware and lids beneath them by a margin. For each, it gives a safe height to
use instead. It also reports a head that starts too low, and a lid or labware that's put down on it.

## Checking a plan
Build the program with `stet release -o out/deckcheck`, which needs a C compiler, and keep the files
in out/ together. It reads the plan that you name, or else standard input.

This plan is examples/assay.plan. You can copy it, and put in your own robot's measurements.

    # Fills a plate, and takes the tips back over a pile of lids. Lengths are in millimeters.
    margin 5
    head 4.5 4.5 36 36  # Without its size, the head would be checked as one point.
    ceiling 200

    #    name x   y width  depth
    slot A1   0   0 127.76 85.48
    slot A2   140 0 127.76 85.48
    slot A3   280 0 127.76 85.48
    labware tips  A1 64.5
    labware plate A3 14.4

    start 60 40 120
    pick tips 50  # Without their length, the tips wouldn't be checked at all.
    move 340 40 120
    dispense plate

    lid A2 24
    lid A2 24
    lid A2 24
    move 340 40 130  # The head has to rise to clear the lids.
    move 60 40 130
    drop tips

All of its moves are clear:

    $ out/deckcheck examples/assay.plan
    3 moves checked: all clear

If the head stayed at 120 mm, its tips would come too close to the lids on the way back:

    $ sed 's/130/120/' examples/assay.plan | out/deckcheck
    line 22: the move from (340, 40, 120) to (60, 40, 120) collides
      carrying 50 mm tips from line 14
      hits 3 lids in slot A2 at (272.26, 40, 120): needs 127 mm
      safe travel height: 127 mm
    3 moves checked: 1 would collide

Each hit shows where the head is lowest over that stack, and the height that it needs there. Here
that's 72 mm of lids, the 5 mm margin and the 50 mm tips. Tips need the margin over the bare deck
too. Every height in a report is a Z that you would write in the plan.

To use the safe travel height, go straight up or down to it, cross level, and go straight to the
move's end. If the move's start or end is too low itself, the report says how high to raise it.
Raise a move's start in the last `move` or `start` before it, and if one point is given two heights,
use the higher. If no height up to the plan's ceiling is safe, the report says so. Then keep the
head away from that stack, or use a lower stack or shorter tips.

| Exit code | What it means |
|-|-|
| 0 | The start, every move and every placement of a lid or labware are clear. |
| 1 | At least one of them would collide. |
| 2 | The plan couldn't be checked to its end, so there's no verdict. A message says why. |
| 101 | The process that holds the deck model was lost, so there's no verdict. |

## Writing a plan
A plan has one step on each line, and `#` begins a comment. Numbers are millimeters, with at most 3
decimals, up to a kilometer. Z is the height of the head's underside above the deck. Tips that are
picked up with a LENGTH hang below that, so don't add their length yourself.

| Step | What it does |
|-|-|
| `margin HEIGHT` | Sets the gap to keep above every top. Each plan states its own, once, before `start`. |
| `slot NAME X Y WIDTH DEPTH` | Adds a slot that covers X to X + WIDTH, and Y to Y + DEPTH. A plan needs at least one before the first move. |
| `labware NAME SLOT HEIGHT` | Puts labware in an empty slot. |
| `head LEFT RIGHT FRONT BACK` | Says that the head's flat underside covers X − LEFT to X + RIGHT, and Y − FRONT to Y + BACK. Each is 0 or more. It may be given once, before `start`. Without it, the head is one point. |
| `ceiling HEIGHT` | Gives the highest Z that the head can reach, which is 0 or more. A `start` or a `move` above it is a mistake. Tips, the margin and the head's size don't change it, and stacks may be taller. It may be given once, before `start`. Without it, the head can reach any height. |
| `start X Y Z` | Says where the head begins. Give it once, after `margin` and before the first move. |
| `move X Y Z` | Moves the head there in a straight line. |
| `pick LABWARE`, `dispense LABWARE` | Dips into the labware, and leaves any tips as they are. The head's position has to be over it, with no lid on it and no other stack under any part of the head. |
| `pick LABWARE LENGTH` | Dips in the same way, and picks up tips that hang LENGTH below Z, under the whole head. LENGTH is above 0, and no more than the labware's height. The head can't have tips already. |
| `drop LABWARE` | Dips in the same way, and leaves the head's tips there. It has to have some. |
| `lid SLOT HEIGHT` | Adds a lid on top of whatever is in the slot, and raises its top by HEIGHT. |
| `remove_lid SLOT` | Takes off the top lid. |
| `remove_lids SLOT` | Takes off the whole stack of lids, and leaves any labware. |

Every step's line has to be ended, the last one too. A step with no line ending is a mistake, since
the plan may be cut off.

## Limits
- A plan needs no closing step, so one that's cut off between steps is still a valid shorter plan,
  and can be called clear. The closing count shows how many moves were checked.
- There's no margin sideways, so add any that you want to the head's size.
- A `pick` with no length is never taken for tips, whatever its labware holds.
- A dip into labware isn't checked for collisions, and is never reported as one.

NOTES.md has the other limits, and the rules for special cases.

## What's proved
The deck model is written in C, and keeps track of what's stacked in each slot. The proofs take its
stacks as given, and also the step that each line is read as. From there, these hold for every plan:
- A move passes if, and only if, every part of the head and its tips clears every top beneath it by
  the margin all the way, and any tips clear the deck by the margin too. Its hits are exactly what
  it doesn't clear, in the order that the head meets them, each with the height that it needs.
- The safe travel height is the lowest that clears the whole path. An end of a move is raised if,
  and only if, it's too low itself, and by just enough. That never makes a clear move collide.
- Following all of a move's advice is clear all the way, if its heights are no more than a
  kilometer.
- No accepted move and no advice goes above the ceiling. A path or an end is only said to have no
  safe height if the head wouldn't be clear even at the ceiling.
- A start collides if, and only if, the head doesn't clear some stack by the margin. A placement
  collides if, and only if, the head or its tips don't clear the stack that it made.
- The margin, the head's size and the ceiling are the plan's own, and never change. Each move begins
  where the last one ended, or at the start. Tips count from their pick to their drop.
- The deck model is told of each slot, labware, lid and removal once, at its own step.
- A pick, a dispense or a drop is refused if a lid or other labware is under any part of the head.
- A check only exits with 0 or 1 if the input was read to its end, it had a move, and each step was
  replayed once and in order. The code is 0 only if nothing collided, and the counts are right.

## What's only tested
These parts have tests, but no proof:
- The deck model gives the right stacks, so that a lid counts from the step that places it until
  it's removed. The ranges of its answers are checked on every call.
- Each line is read as the right step. A plan that's cut off inside a step gets no verdict, and a
  file that changes during its check gets either a verdict on one whole version or none.
- Valid slots, labware, lids, removals and dips are accepted. A dip is refused if the head isn't
  over its labware.
- The printed report has the right words, positions and closing line, and hits that are met at once
  are in the right order.

The tests also compare the checker with a slow, plain version of it on generated plans, and check
that a plan is clear once it's mended as its report says. `stet prove --thorough` runs the proofs,
and `stet test --thorough --scripts` runs the tests.

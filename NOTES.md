# Notes

## Open questions about the spec
None.

## Rules that must always hold
1. A move passes only if, at every point on it, every part of the head and its tips clears every
   labware top beneath it by the margin, and any tips clear the deck by the margin too.
2. A move that does clear everything is never reported, and a report names just what the move hits.
3. A suggested travel height always clears the whole path. Following the report's heights always
   clears the whole head and its tips.
4. A lid counts from the step that places it, so a later lid never blocks an earlier move.
5. A lid or a stack that was removed before a move no longer blocks it.
6. A plan that wasn't checked to its end is never called clear.
7. A plan is never called clear if a lid or labware is placed under any part of the head without
   leaving the margin below it and its tips, whatever follows.
8. A placement that leaves the margin, or isn't under any part of the head, is never reported.
9. Tips count only from their pick to their drop, so a later pick never blocks an earlier move.
10. A plan that takes the head above its ceiling is never called clear.
11. The report never advises going above the ceiling.
12. A plan with no ceiling has no limit on its Z or its advice, but for the range of its numbers.
13. A move that leaves tips less than the margin above the deck is never called clear or advised.
14. A plan is never called clear if it's cut off inside a step, or moves before it has a slot.
15. From its start on, the head is judged by the plan's own margin, and a start that doesn't clear a
    stack is never called clear.

## Other rules
- The head's underside is a flat rectangle around its position, and tips hang under all of it. Only
  what it really sweeps counts, so a diagonal move may pass a corner. With no `head` it's one point.
- A `start` before the `margin` is a mistake in the plan.
- A second `head`, or one after `start`, is a mistake in the plan, even if its sizes are all 0.
- A second `ceiling`, or one after `start`, is a mistake in the plan, even at the same height.
- The ceiling limits Z as the plan writes it, whatever the tips, the margin and the head's size. A
  `start` or a `move` above it is a mistake, and one exactly at it is fine. Stacks may be taller.
- A move that can't be cleared at or below the ceiling is a collision, and not a mistake. Its travel
  height and each of its ends are advised apart, so an end may get a height when the path has none.
- If no height up to the ceiling is safe, the report says so, and gives no height.
- The height that a hit "needs" is a fact, and not advice. So it's given in full even if it's above
  the ceiling, for a start, a move or a placement.
- A Z of over a kilometer is refused as a number that's out of range, with no word of the ceiling.
- A `start` is judged at its own line, against each stack that's then under any part of the head.
  Its hits are in the order that their slots were added. The check goes on from there, and the first
  move may hit the same stacks.
- A pick, a dispense or a drop goes straight down from where the head is, and back up to the same
  point. The margin doesn't apply to that stroke, and it's never reported. New tips are first judged
  by the next move or placement, so a plan that ends or drops them before then can be clear.
- For that stroke, the head's position has to be over the labware, with no lid on it and no other
  stack under any part of the head. It may overhang the bare deck or an empty slot.
- Tips are longer than 0, and no longer than their labware is tall. Picking them up while carrying
  some is a mistake, and so is a drop with none. Neither step changes a stack's height.
- Placing or removing a lid doesn't move the head. The path of whatever carries it isn't checked.
- Labware and lids fill their slot's whole area, and a point on its edge counts as over it. So a
  pick, a dispense or a drop is refused if the head's edge is on that of a slot that isn't empty.
- A start, a move or a placement that leaves exactly the margin passes.
- The deck lies under every point, slots included. A move with tips collides with it if Z is less
  than their length plus the margin. With no tips it needs nothing. A Z below the deck is refused.
- Slots may share an edge, but may not overlap. No two slots, and no two pieces of labware, may
  share a name. A name is one word, and its case matters.
- A move before any `slot` is a mistake, and an empty slot is enough. More slots, and labware, may
  be added mid-run, and count from their line on.
- Removing a lid from a slot that has none is a mistake in the plan, and so is building a stack over
  a kilometer tall.
- A stack's top, the margin and the tips can add up to over a kilometer, which is a height that no
  plan can hold. With no ceiling, the report still gives it in full.
- After a collision the check goes on, from where that move was meant to end. A placement that
  collides is still made, and the head stays where it is, so the next move may hit that stack too.
- A mistake in the plan, including a pick, a dispense or a drop that can't be done, stops the check.
  The collisions before it are still printed, but there's no closing count.
- Lines end with LF or CR LF. Any other line break inside a line is refused, since it could hide a
  step in a comment. Those are CR, vertical tab, form feed, U+0085, U+2028 and U+2029.
- A step on a last line with no ending is a mistake, even with a comment after it, and it isn't
  checked. A CR alone isn't an ending. A last line that's blank or only a comment needs none.
- If the plan's file is written to during the check, there's no verdict. That's judged by its size
  and time. If another file is renamed over it, the verdict is on the one that was opened.
- A plan with no moves is refused, so that an empty file can't pass for a safe one.
- A move's hits are listed in the order that the head meets them. It meets a stack where it's first
  over it and no higher than it needs to be. Stacks that it meets at once are in the order that
  their slots were added. It meets the deck where it's first no higher than its tips' length plus
  the margin, and that comes after any stack that it meets at once.
- Every count in the report is in plain digits, with no commas.
- A hit's position is the head's own, so it may lie outside the slot. It's shown to the micrometer,
  with Z rounded down. Every height in a report is a Z as the plan writes it, tips included.
- If the report can't be written, the exit code is 2.

# Notes

## Open questions about the spec
Reviews raised these, and no ticket has decided them. The rules below say what happens today.
- Should a pick be reported if the head then can't lift its new tips out of their labware?
- Should the whole head have to be over the labware that it dips into?
- Should a plan get no verdict if another file is renamed over it during its check?

## Rules that must always hold
1. A move passes only if, at every point on it, every part of the head and its tips clears every top
   beneath it by the plan's own margin, and any tips clear the deck by that margin too. A suggested
   travel height does so along the whole path, and so does following the report's other heights.
2. A plan is never called clear if its start, or a lid or labware that's placed under any part of
   the head, leaves less than that margin below the head and its tips, whatever follows.
3. A move or a placement that's clear is never reported, and a report names just what is hit.
4. A lid counts only from its placement to its removal, and tips only from their pick to their drop.
   So a later step never blocks an earlier move.
5. A plan is never called clear if it wasn't checked to its end, is cut off inside a step, or moves
   before it has a slot.
6. A plan that takes the head above its ceiling is never called clear, and the report never advises
   going above it.

## Other rules
### The deck and the head
- Slots may share an edge, but may not overlap. No two slots, and no two pieces of labware, may
  share a name. A name is one word, and its case matters.
- An empty slot is enough for the first move. More slots, and labware, may be added mid-run, and
  count from their line on.
- Labware and lids fill their slot's whole area, and a point on its edge counts as over it, for a
  move and a dip too.
- Removing a lid from a slot that has none is a mistake in the plan, and so is building a stack over
  a kilometer tall.
- Placing or removing a lid doesn't move the head. The path of whatever carries it isn't checked.
- Only what the head really sweeps counts, so a diagonal move may pass a corner.
- A start is judged at its own line, against each stack that's then under any part of the head. A
  placement is judged against its own slot alone, and nothing collides before the start.
- A head with no tips may touch the bare deck. For tips, the deck lies under the slots too.
- A start, a move or a placement that leaves exactly the margin passes.
- A pick, a dispense or a drop goes straight down and back up to the same point, and changes no
  stack's height. The head may overhang the bare deck or an empty slot as it dips.
- New tips are first judged by the next move or placement, so a plan that ends or drops them before
  then can be clear.

### The report
- Collisions are reported in plan order, and name the line that picked up any tips. The closing line
  counts the moves, then any placements that collide, and ends with the start if that does.
- After a collision the check goes on as if the step had gone as planned, so the next move may hit
  the same stack.
- A mistake in the plan, including a dip that can't be done, stops the check. The collisions before
  it are still printed, but there's no closing count.
- A move that can't be cleared at or below the ceiling is a collision, and not a mistake. Its travel
  height and each of its ends are advised apart, so an end may get a height when the path has none.
- The height that a hit "needs" is a fact, and not advice. So it's given in full even if it's above
  the ceiling, for a start, a move or a placement.
- The head meets a stack or the deck where it's first over it and no higher than it needs to be.
  Stacks that it meets at once, as a start does, are listed in the order that their slots were
  added, and the deck comes after them.
- A stack's top, the margin and the tips can add up to over a kilometer, which is a height that no
  plan can hold. With no ceiling, the report still advises it in full.
- A hit's position is the head's own, so it may lie outside the slot. It's shown to the micrometer,
  with Z rounded down.
- Every count is in plain digits, with no commas.
- If the report can't be written, the exit code is 2.

### The plan's text and file
- A Z that's below the deck or over a kilometer is refused as a number that's out of range, with no
  word of the ceiling.
- Lines end with LF or CR LF. Any other line break inside a line is refused, since it could hide a
  step in a comment. Those are CR, vertical tab, form feed, U+0085, U+2028 and U+2029.
- A CR alone isn't an ending, and a comment after a step doesn't make up for one. A last line that's
  blank or only a comment needs none.
- A plan with no moves is refused, so that an empty file can't pass for a safe one.
- If the plan's file is written to during the check, there's no verdict. That's judged by its size
  and time. If another file is renamed over it, the verdict is on the one that was opened.

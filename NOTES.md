# Notes

## Open questions about the spec
- **May the head start inside a stack of lids?** A `start` isn't a placement, so it's only judged as
  the beginning of the first move. If the lids are removed before then, the plan is called clear.

## Rules that must always hold
1. A move passes only if every point on it clears every labware top beneath it by the margin.
2. A move that does clear everything is never reported, and a report names just what the move hits.
3. A suggested travel height always clears the whole path.
4. A lid counts from the step that places it, so a later lid never blocks an earlier move.
5. A lid or a stack that was removed before a move no longer blocks it.
6. A plan that wasn't checked to its end is never called clear.
7. A plan is never called clear if a lid or labware is placed under the head without leaving the
   margin, whatever follows it. That's the margin at its step, which is 0 if none is given yet.
8. A placement that leaves the margin, or isn't under the head, is never reported.

## Other rules
- The head is one point: the lowest that it reaches, with any tip that it carries. A wide or
  multichannel head could still touch labware that's beside its path.
- A pick or a dispense goes straight down from where the head is, and back up to the same point. The
  margin doesn't apply to that stroke. A pick doesn't change Z, so the plan's heights have to allow
  for the new tip's length.
- Placing or removing a lid doesn't move the head. The path of whatever carries it isn't checked.
- Labware and lids fill their slot's whole area, and a point on its edge counts as over it. So a
  pick or a dispense is refused on an edge that's shared with a slot that isn't empty.
- A move or a placement that leaves exactly the margin passes.
- The margin is vertical, and the bare deck needs none. A Z below the deck is refused.
- Slots may share an edge, but may not overlap. No two slots, and no two pieces of labware, may
  share a name. A name is one word, and its case matters.
- Slots and labware may be added mid-run, and count from their line on.
- Removing a lid from a slot that has none is a mistake in the plan, and so is building a stack over
  a kilometer tall.
- A stack that's within the margin of a kilometer needs a height that no plan can hold. The report
  still gives it in full.
- After a collision the check goes on, from where that move was meant to end. A placement that
  collides is still made, and the head stays where it is, so the next move may hit that stack too.
- A mistake in the plan, including a pick or a dispense that can't be done, stops the check. The
  collisions before it are still printed, but there's no closing count.
- Lines end with LF or CR LF. Any other line break inside a line is refused, since it could hide a
  step in a comment. Those are CR, vertical tab, form feed, U+0085, U+2028 and U+2029.
- If the plan's file is written to during the check, there's no verdict. That's judged by its size
  and time. If another file is renamed over it, the verdict is on the one that was opened.
- A plan with no moves is refused, so that an empty file can't pass for a safe one.
- A move's hits are listed in the order that the head meets them. It meets a stack where it's first
  over it and no higher than it needs to be. Stacks that it meets at once are in the order that
  their slots were added.
- Every count in the report is in plain digits, with no commas.
- A hit's position is shown to the micrometer, with Z rounded down.
- If the report can't be written, the exit code is 2.

# Notes

## Open questions about the spec
- **How wide is the head?** The spec speaks of the points of a line, so the head is one point: the
  lowest that it reaches, with any tip that it carries. A wide or multichannel head could still
  touch labware that's beside its path.
- **What's the margin?** The spec gives no number, so each plan has to state its own.
- **Are picks and dispenses moves?** They have to go below a labware top, so the margin can't apply
  to them. Each is taken to go straight down from where the head is, and back up to the same point.
- **Does the head carry the lids?** The spec lists lid placements apart from head moves, so placing
  or removing a lid is taken not to move the head. The path of whatever carries it isn't checked.

## Rules that must always hold
1. A move passes only if every point on it clears every labware top beneath it by the margin.
2. A move that does clear everything is never reported, and a report names just what the move hits.
3. A suggested travel height always clears the whole path.
4. A lid counts from the step that places it, so a later lid never blocks an earlier move.
5. A lid or a stack that was removed before a move no longer blocks it.
6. A plan that wasn't checked to its end is never called clear.

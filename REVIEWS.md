# Reviews

## 2027-01-07, at fd54ae6
No bug found.

### What was tried
- The 15 examples and the ticket's 8 cases, which all pass.
- 5,000 random plans against a separate checker that uses exact fractions. They mixed head sizes,
  tips, lids, placements and ceilings, on decks from micrometers to most of a kilometer wide, with
  many ties. The exit codes and all 332,000 lines of the reports agreed.
- Odd numbers (`-0`, `1e2`, `150,5`, 30 digits), a byte-order mark, CR LF, a lone CR, UTF-16, zero
  bytes, escape codes in names, steps inside comments, a 30 MB line, and the same plan twice.
- A plan reached through a link or a pipe, and one that's cut short, renamed over or deleted during
  its check. The report piped back in or appended to the plan, a full disk, and killing the C model.
- A million moves among 500,000 lids (6 s), and 1,000 colliding moves over 10,000 stacks (4 s).

### For the owner to decide
Each of these is as README.md or NOTES.md says, but could hurt a user. The worst is first. In the
plans, `;` stands for a new line.

1. **A plan that's cut off can be called clear.** `margin 5; ceiling 150; start 0 0 70; move 9 9 400`
   is refused. Without its last digit and line ending, it's "1 move checked: all clear", so even the
   count of moves is what its author expects. Should a plan have to show that it's whole?
2. **A pick of tips with its length left out is taken as a pick of liquid.**
   `margin 5; slot A 0 0 10 10; labware rack A 60; start 5 5 65; pick rack; move 20 5 65` is all
   clear. With `pick rack 50`, that move needs 115 mm. Should a plan say which labware holds tips?
3. **A head can start inside a stack.**
   `margin 5; slot A 0 0 10 10; lid A 50; start 5 5 10; remove_lids A; move 20 5 10` is all clear,
   though the head starts 40 mm below the lid's top. Swap `lid` and `start`, and it's a collision.
   Should a `start` be judged at its own line?
4. **New tips aren't judged until the next move or placement.**
   `margin 5; slot A 0 0 10 10; labware rack A 60; ceiling 100; start 5 5 70; move 5 5 65;
   pick rack 50` is all clear. It ends with the tips 45 mm deep in the rack, and even at the ceiling
   the head can't lift them out. Should that be reported at the pick?
5. **A placement before the `margin` line needs no margin.**
   `slot A 0 0 10 10; start 5 5 10; lid A 10; margin 5; remove_lids A; move 20 5 10` is all clear,
   though the lid touches the head. Should the margin have to come before `start`?
6. **A placement's only height can be above the ceiling.** In
   `margin 5; slot A 0 0 10 10; ceiling 150; start 5 5 70; labware hotel A 210; move 20 5 70`, the
   placement "needs 215 mm". The move's report says that no height up to the ceiling will do, but
   the placement's doesn't, so it can read as advice to go to 215 mm. Should it say so too?

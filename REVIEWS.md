# Reviews

## 2027-01-07, at fd54ae6
No bug found.

### What was tried
- The 15 examples and the ticket's 8 cases, which all pass.
- 5,000 random plans against a separate checker that uses exact fractions. They mixed head sizes,
  tips, lids, placements and ceilings, on decks from micrometers to most of a kilometer wide, with
  many ties. The exit codes and all 332,000 lines of the reports agreed.
- Odd numbers (`-0`, `1e2`, `150,5`, 30 digits), a byte-order mark, CR LF, a lone CR, UTF-16, zero
  bytes, escape codes in names, steps inside comments, a 30 MB line, and the same plan twice.
- A plan reached through a link or a pipe, and one that's cut short, renamed over or deleted during
  its check. The report piped back in or appended to the plan, a full disk, and killing the C model.
- A million moves among 500,000 lids (6 s), and 1,000 colliding moves over 10,000 stacks (4 s).

### For the owner to decide
Each of these is as README.md or NOTES.md says, but could hurt a user. The worst is first. In the
plans, `;` stands for a new line.

1. **A plan that's cut off can be called clear.** `margin 5; ceiling 150; start 0 0 70; move 9 9 400`
   is refused. Without its last digit and line ending, it's "1 move checked: all clear", so even the
   count of moves is what its author expects. Should a plan have to show that it's whole?
2. **A pick of tips with its length left out is taken as a pick of liquid.**
   `margin 5; slot A 0 0 10 10; labware rack A 60; start 5 5 65; pick rack; move 20 5 65` is all
   clear. With `pick rack 50`, that move needs 115 mm. Should a plan say which labware holds tips?
3. **A head can start inside a stack.**
   `margin 5; slot A 0 0 10 10; lid A 50; start 5 5 10; remove_lids A; move 20 5 10` is all clear,
   though the head starts 40 mm below the lid's top. Swap `lid` and `start`, and it's a collision.
   Should a `start` be judged at its own line?
4. **New tips aren't judged until the next move or placement.**
   `margin 5; slot A 0 0 10 10; labware rack A 60; ceiling 100; start 5 5 70; move 5 5 65;
   pick rack 50` is all clear. It ends with the tips 45 mm deep in the rack, and even at the ceiling
   the head can't lift them out. Should that be reported at the pick?
5. **A placement before the `margin` line needs no margin.**
   `slot A 0 0 10 10; start 5 5 10; lid A 10; margin 5; remove_lids A; move 20 5 10` is all clear,
   though the lid touches the head. Should the margin have to come before `start`?
6. **A placement's only height can be above the ceiling.** In
   `margin 5; slot A 0 0 10 10; ceiling 150; start 5 5 70; labware hotel A 210; move 20 5 70`, the
   placement "needs 215 mm". The move's report says that no height up to the ceiling will do, but
   the placement's doesn't, so it can read as advice to go to 215 mm. Should it say so too?

## 2027-01-07, at 6061587
No bug found. This looked where the review above didn't, and used the release build.

### What was tried
- 10,000 random plans against a separate exact checker, with names that resemble each other or a
  step. Over 6,000 ended in a step that has to be refused, of every kind. The hits, their heights,
  the exit codes and the line of each mistake all agreed.
- The 4,877 of those with no ceiling, against the program from before the ticket (f772c9b). The
  output was the same. The 8,644 whose heights were all in reach were clear once they were followed.
- Ctrl-C, SIGTERM and SIGHUP while reading, checking and printing, a terminal that hangs up, and a
  connection that's reset. None got a verdict. A suspended check, a pipe that's idle for two
  minutes, a plan sent a byte at a time, and 100 checks at once all got the right one.
- Closed and non-blocking streams, two plans named at once, odd file names and dates, an empty
  environment, and the program reached through a link, renamed, or moved without its C model.
- More odd text (`14,400`, `1_000`, `.5`, numbers near 2^64, other scripts' digits, no-break spaces,
  Windows-1252 comments, 1 MB names), and every number at its limit at once.
- Memory stays at 6 MB over 200,000 moves, the C model included. Decks far beyond a real one are
  slow: 20,000 moves over 1,536 stacks took 23 s, and adding 50,000 stacks took 54 s.

### For the owner to decide
These are besides the six above, which are still open. Each is as README.md or NOTES.md says, but
could hurt a user. The worst is first, and `;` stands for a new line.

7. **Labware that's listed after the moves blocks none of them.**
   `margin 5; start 0 5 10; move 30 5 10; slot A 10 0 10 10; labware plate A 60` is all clear, and
   so is a plan with no deck at all. With the deck first, that move needs 65 mm. So joining a deck's
   file and a run's file in the wrong order can pass. Should a plan be refused, or warned of, if it
   has no slot by its first move?
8. **There's no margin sideways.**
   `margin 5; slot A 10 0 10 10; labware hotel A 200; start 9.999 -5 10; move 9.999 20 10` is all
   clear, though the head passes 0.001 mm from a 200 mm stack. A lid may be put down as close beside
   the head, and the path of whatever carries it isn't checked. Should there be a gap at the sides,
   or should README.md say to add one to the head's size?
9. **Tips may scrape the deck.**
   `margin 5; slot A 0 0 10 10; labware rack A 60; start 5 5 115; pick rack 50; move 20 5 115;
   move 20 5 50; move 300 5 50` is all clear, though the tips touch the deck for 280 mm. The report
   advises that very height for tips that hit only the deck. Should the deck need the margin too?
10. **A dip is accepted with nearly all of the head off its labware.** In
    `margin 5; slot A 0 0 100 80; labware rack A 60; head 0 0 0 63; start 50 80 115; pick rack 50;
    move 200 80 115`, only the head's front edge is over the rack, and it's all clear. A `dispense`
    is judged the same way, so it could empty tips onto the deck. Should the whole head have to fit?
11. **A plan that's saved during its check can get its old verdict, with no warning.** A clear plan
    of two million moves was replaced by a rename, as many editors save, with one that collides. The
    check ended with "all clear" and 0. So did a write in place that kept the file's size and time.
    It takes a long check, so it's rare. Should a plan that's been replaced get no verdict?

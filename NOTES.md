# Notes

## Open questions about the spec
- **How large is her spot?** It is two squares by two here, since that leaves exactly eight squares at her sides, one for each arm.
- **May the player change the spot?** Yes, but that curls up every arm, so an arrangement always has one spot.
- **Does each cluster need an arm of its own, as the title might suggest?** No. Any part of an arm tends every cluster that it touches. An arm may be laid short, or stay curled up.
- **Should every den need all of its arms?** A few don't, such as small 937, medium 54 and large 19. Ruling them out would change dens that players may have shared.
- **Should `new` ask first, or be undoable?** It drops a den in progress at once. `new` with the old size and number brings back the den, but not the moves.

## Rules that must always hold
1. My arms never cross or share a square, and never lie on rock, eggs or the mother.
2. An arm is one unbroken line from her side, and never exceeds its length or its limit on bends.
3. A move that keeps those rules is never refused, and one that is refused changes nothing.
4. A cluster is safe exactly when an arm touches it and open water leads from it to the sea. I win exactly when all are safe.
5. Every den that I am given can be solved.
6. A hint never lies: if it says that an arm must use a passage, every way to finish has one arm on all of it. If it calls my spot or my position lost, it is, and what it suggests leads to a win.
7. A move does just what I typed, and `undo` takes back just the last one.
8. A size and a number always give the same den, in later builds too.

## Other rules
- Squares touch only along a side. Neither arms nor water go diagonally.
- Rock, eggs, arms and the mother all stop water. Her body tends no eggs.
- A move that smothers eggs is allowed, even one that covers the entrance.
- An arm's length doesn't count her body. A turn on the square at her side counts as a bend.
- Squares of her body that are named before an arm has left it are skipped, and so is a square that is named twice running.
- Laying an arm that is already laid replaces its whole route.
- A move that changes nothing leaves nothing to undo.
- A cluster that has neither an arm nor water is in both lists, and is drawn as smothered.
- Any safe arrangement wins, not just the one that the den was built around. Play may go on after a win.
- To a hint, finishing from here means laying arms or making them longer, with nothing taken back. It names at most three squares of a passage. A second hint, with no move between, gives the move, as the arm's whole route.
- `solution` shows an arrangement, and leaves the player's own as it is.
- `new` keeps the size and takes the next number unless it's told otherwise, and can't be undone. Nothing is saved.
- The program exits with 0 after `quit` or the end of its input, 1 if the input can't be read, 2 for a wrong option, and 101 if the output can't be written.

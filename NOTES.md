# Notes

## Rules that must always hold
1. Whatever moves I make, my arms never cross or share a square, and never lie on rock, eggs or the mother.
2. Each arm is always one unbroken line from her side, and never exceeds its length or its limit on bends.
3. A move that keeps those rules is never refused, and one that is refused changes nothing.
4. A cluster is safe exactly when an arm touches it and open water leads from it to the sea. I win exactly when all are safe.
5. Every den that I am given can be solved.
6. A hint never lies: if it says that an arm must use a passage, every way to finish has one arm on all of it. If it calls my spot or my position lost, it is, and what it suggests leads to a win.
7. A move does just what I typed, and only `sit` moves her or an arm that I didn't name. One `undo` takes back the whole of the last move, and no more.
8. A size and a number always give the same den, in later builds too.
9. I can trust what is shown: `reach` names and marks exactly what my arms can reach, "none" means that I can't win without taking something back, and `spots` never leaves out a spot that can win.
10. Asking `reach` or `spots` changes nothing: not my position, what `undo` takes back, or which hint comes next.
11. After a swap my arms cover the same squares as before, so no cluster gains or loses an arm or its water. If a swap is refused for a limit, the reply is true of the two arms that it names: the first one's route takes that much, the second one has that limit, and the route exceeds it. The order in which I type them makes no difference.

## Other rules
- Her body tends no eggs.
- A move that smothers eggs is allowed, even one that covers the entrance.
- An arm's length doesn't count her body. A turn on the square at her side counts as a bend.
- Squares of her body that are named before an arm has left it are skipped, and so is a square that is named twice running.
- `grow` does what `arm` would if given the arm's present squares and then those named, with the same replies and refusals, apart from their order.
- `trim` refuses a square that isn't the arm's. With no square, it curls up an arm of one square and accepts a curled arm.
- `grow`, `trim`, `swap` and `reach` refuse a malformed line first, then any line before she is seated, and then an arm that the den lacks, whatever squares are named. `arm` refuses squares that aren't in line, or never leave her body, before an arm that the den lacks. `lift` doesn't need her seated. Arm 0 is malformed, and so is any word after `spots`.
- A move that changes nothing, such as swapping an arm with itself or two curled arms, leaves nothing to undo.
- A cluster that has neither an arm nor water is listed as both neglected and smothered.
- Play may go on after a win.
- To a hint, finishing from here means laying arms or making them longer. It names at most three squares of a passage, and gives a move as the arm's whole route.
- `reach` lists arms in rising order. `reach 2` marks the entrance like any other square, and never adds the line that announces a win.
- `spots` lists by column and then by row. `new` clears its stars, even for the same den.
- The program exits with 0 after `quit` or the end of its input, 1 if the input can't be read, 2 for a wrong option, and 101 if the output can't be written.

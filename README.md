# An Arm for Every Egg

A puzzle for the terminal. Pick a mother octopus's spot in a rocky den, then lay her arms, each with its own length and limit on bends. Every cluster of eggs has to touch an arm, and also water that is still open to the sea.

    stet build
    tmp/main                        # a small den, at random
    tmp/main --size large --den 7   # small, medium and large dens use 4, 6 and 8 arms

It reads and prints whole lines, in UTF-8. Type `help` for the rules and all the commands. `new` leaves your game and goes on to the next den, and `undo` can't bring it back.

## A first game

Start `tmp/main --den 3`. Type `sit h3` to seat her, and `hint` to see a passage that an arm must use. Then type `arm 4 b3` and `arm 1 e4`:

```
    a  b  c  d  e  f  g  h  i  j  k
 1 █████████████████████████████████ 1
 2 ███(x) .  .  .  .  . ███ . ██████ 2
 3 ███ 4━━━━━━━━━━━━━━━━╭────╮██████ 3
 4 ███ ~ (@)(@) 1━━━━━━━╰─••─╯██████ 4
 5 ███ ~  ~  ~  ~ (@)███ ~  ~  ~ ███ 5
 6 ██████ ~  ~  ~ (o) ~  ~  ~  ~ ███ 6
 7 ███ ~  ~  ~  ~  ~  ~  ~  ~ (o)███ 7
 8 ██████ ~ ███ ~ ███ ~ ████████████ 8
 9 ██████████████████SEA████████████ 9
Arm        1     2     3     4
Length   3/3   0/3   0/3   6/6
Bends    0/0   0/1   0/1   0/1
Safe: 3 of 6
Neglected (no arm): f6 j7
Smothered (no fresh water): b2
```

Arm 4 touches the eggs at b2, but it has cut off their water: `~` is fresh and `.` is stale. Lay it again with a bend, by `arm 4 c3 c2`. Then `arm 3 h6 g6` and `arm 2 i6 j6` win.

A den may not need every arm, and a win with arms still curled up is fair. In small den 0, `sit c5`, `arm 2 b5 b2`, `arm 3 g5 g4` and `arm 4 d8 h8` win without arm 1.

| Size | Dens with an arm to spare | Counted |
|-|-|-|
| small | about one in six | 158 of the first 1,000 |
| medium | over a third | 104 of the first 300 |
| large | over half | 58 of the first 100 |

## Letting the game count

| Type | To |
|-|-|
| `grow 2 h6 j6` | Go on from arm 2's tip, or from her side if it's curled up. Length and bends count over the whole arm. |
| `trim 2 h6` | Cut arm 2 back to end on h6. `trim 2` takes off one square. |
| `swap 1 4` | Make arms 1 and 4 trade routes. If one is curled up, it takes over the other's route, and the other curls up. |
| `reach` | List the arms that can reach each neglected cluster. |
| `reach 2` | Draw the den with `+` on each square that arm 2 could grow onto, whatever that does to the water. |
| `spots` | List the spots from which every cluster is in reach, with all arms curled up. A `*` marks one where she has sat in this den. Sometimes it lists only one, which gives the answer away. |

A swap is one move for `undo`. Each arm keeps its own limits, so the swap is refused if a route is too long or too bent for the arm that would take it. The reply names the arm that lies on that route, and then the one that can't take it:

    Arm 4's route takes 6 squares, and arm 1's length is 3.

An arm can reach a cluster if growing that arm alone could touch it, with the others where they lie. In the den above, after `sit h3` and `arm 4 e3 e2`, `reach` says:

```
b2: none
c4: none
d4: 1 2 3
f5: 1 2 3
f6: 2 3
j7: (1) 2 3
```

`none` means that you can't win without taking something back. `(1)` means that each of arm 1's ways there would smother some cluster that has fresh water now. Each arm is judged alone, so a spot or a position with every cluster in reach may still not win.

For `reach` and for hints, here and below, a swap counts as taking something back. So one may rescue a position that they call lost: after `sit h3`, `arm 1 e3` and `arm 4 e4`, no arm can reach b2 until you `swap 1 4`.

## How sure it is

**Proved**
- Arms never cross or share a square, and never lie on rock, eggs or the mother.
- Each arm is one unbroken line from her side, within its length and its limit on bends.
- A spot or a route that keeps the rules is accepted, and a refused move changes nothing.
- A cluster counts as safe exactly when an arm touches it and a path of open water leads from the entrance to its side. A den counts as won exactly when all are safe.
- An arm runs straight to each square that you name, in order, and stops at the last. Squares of her body at the start are skipped.
- `sit` seats her there and curls up every arm. `arm`, `grow`, `trim` and `lift` change just that arm. `undo` brings back the position before the last move that changed anything. Apart from these, only `swap` and `new` change the position.
- `grow` does what `arm` would if you typed the arm's present squares and then the new ones. It takes nothing back. `trim` keeps the arm up to the square that you name, or all but its last square.
- `swap` is accepted exactly when she is seated, the den has both arms, and each route is within its new arm's limits. Those two arms trade routes, and she and the others don't move. The arms cover the same squares as before, no cluster gains or loses an arm or its water, and one `undo` takes it all back.
- A swap that is refused for a limit gets a true reason, about the two arms that you typed: one's route takes that much, the other has that limit, and the route exceeds it. Whichever you typed first, the lower-numbered arm's limits come first, and length comes before bends.
- `reach` finds exactly the arms that can reach each neglected cluster, in rising order, and exactly which of them would have to smother eggs that have water now. For one arm, it finds exactly the squares that a legal `grow` would newly cover. If it finds no arm for a cluster, there is no win without taking something back.
- `spots` finds exactly the spots with every cluster in reach, by column and then by row, and leaves out none that can win. For the stars, the game remembers exactly where she has sat in this den, even if you undo it.
- `reach` and `spots` change nothing: not the position, what `undo` takes back, or the next hint.
- If a hint says that an arm must use a passage, every win that takes nothing back has one arm on all of it.
- If a hint calls her spot lost, there is no win from that spot. If it calls your position lost, there is no win without taking something back.
- Each arm that a hint tells you to lift is in the way, even once the others that it names are lifted. If you can win without taking anything back, you're never told to lift an arm or move her.
- The squares that a hint gives for an arm lay the route that it found, which keeps every square that the arm has now.

The proofs begin once a line has been read as a command, and they don't cover the reply. So for `reach`, `spots`, hints, safe eggs and a refused swap, working out the answer is proved, and showing it to you is only tested. They also don't show that a search finishes, or that the game never crashes.

**Checked on every call**

If either check failed, the game would stop with an error.
- Each new den has an arrangement that wins by those rules.
- Each arrangement that a hint is based on wins too. Given that, it's proved that a suggested spot can win, that lifting the named arms is enough, that a suggested move leads to a win, and that if a hint says no passage is forced, none is.

**Only tested**
- That those checks pass, and that building a den or finding a hint finishes. Hints are compared with trying every arrangement in tiny dens, and followed to a win in real ones of each size.
- That the spot and the water matter in the dens that are picked. Ten small and ten medium ones are tried.
- How many dens have an arm to spare. slow/spare-arms.stet counts them, by solving each without one arm at a time.
- That a size and a number always give the same den. 101 small, 31 medium and 13 large ones are pinned.
- That rock never counts as water. The proofs keep her and her arms in the water, and rely on this to keep them off rock.
- That `reach`, `spots` and hints show what was found for your present position, with the right marks, parentheses and stars. That `reach` and `spots` come quickly in large dens.
- That a refused swap's reply puts the right arms and numbers in the right places. It's compared with the table of arms, with arms laid at random in a den of each size.
- Reading what you type as a command, which refusal the other commands give, the words of hints and refusals, the picture and its lists, the line that announces a win, and the exit codes.

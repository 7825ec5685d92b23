# An Arm for Every Egg

This is a puzzle that you play by typing lines in a terminal. A mother octopus stays in one spot of a rocky den while she tends her eggs. You pick that spot and then lay her arms, each of which has its own length and limit on bends.

You win when every cluster of eggs is safe, which means that it touches an arm and also water that is still open to the sea. The catch is that her body and her arms stop the water, just as rock and eggs do.

## Building and starting it

You need Stet, and a terminal that shows UTF-8. Run these in the project's folder:

    stet build
    tmp/main                        # a small den, at random
    tmp/main --size large --den 7   # small, medium and large dens use 4, 6 and 8 arms

A size and a number name a den, so you can come back to it or share it.

## A first game

In these examples, `$` marks what you type in the shell, and `>` marks what you type in the game, which shows no prompt of its own. Leave both marks out. The game answers every command, but only its last answer is shown here.

```
$ tmp/main --den 3
AN ARM FOR EVERY EGG
Pick the mother's spot, then lay her arms so that every cluster of eggs
touches an arm and also touches fresh water from the sea.

Den: small 3
███ rock   SEA entrance   ~ fresh water   . stale water
(o) neglected eggs   (x) smothered eggs   (@) safe eggs

    a  b  c  d  e  f  g  h  i  j  k
 1 █████████████████████████████████ 1
 2 ███(o) ~  ~  ~  ~  ~ ███ ~ ██████ 2
 3 ███ ~  ~  ~  ~  ~  ~  ~  ~ ██████ 3
 4 ███ ~ (o)(o) ~  ~  ~  ~  ~ ██████ 4
 5 ███ ~  ~  ~  ~ (o)███ ~  ~  ~ ███ 5
 6 ██████ ~  ~  ~ (o) ~  ~  ~  ~ ███ 6
 7 ███ ~  ~  ~  ~  ~  ~  ~  ~ (o)███ 7
 8 ██████ ~ ███ ~ ███ ~ ████████████ 8
 9 ██████████████████SEA████████████ 9
Arm        1     2     3     4
Length   0/3   0/3   0/3   0/6
Bends    0/0   0/1   0/1   0/1
Safe: 0 of 6
Neglected (no arm): b2 c4 d4 f5 f6 j7
She fills 2x2 squares. Type sit and the top left one, or help for the rules.
```

A square is named by its column and its row, so the eggs at the top left are on b2. Squares touch only along a side, and nothing goes diagonally.

| Mark | What it means |
|-|-|
| `~` | This water is fresh, since it's joined to the entrance at `SEA`. |
| `.` | This water is stale, since it's cut off from the sea. |
| `(o)` | This cluster is neglected. It has fresh water, but no arm touches it. |
| `(x)` | This cluster is smothered. It has no fresh water, whether or not an arm touches it. |
| `(@)` | This cluster is safe. It has both an arm and fresh water. |

The table under the den has a column for each arm, which shows what it uses and then what it may use. Arm 4 covers 0 of its 6 squares, and makes 0 of the 1 bend that it's allowed. Arm 1 can't bend at all.

First seat her. She fills two squares by two, and `sit h3` puts the top left one on h3. If you like, ask for a `hint` then, which marks a passage that an arm must use with `***`.

To lay an arm, type `arm`, its number, each square where it bends, and last the square for its tip. It starts at her side and runs straight to each of those in turn, so a straight arm needs only its tip. Arms lie in the water, and can't cross or share a square. Any part of an arm tends every cluster beside it.

```
> sit h3
> hint
> arm 4 b3
> arm 1 e4
    a  b  c  d  e  f  g  h  i  j  k
 1 █████████████████████████████████ 1
 2 ███(x) .  .  .  .  . ███ . ██████ 2
 3 ███ 4━━━━━━━━━━━━━━━━╭────╮██████ 3
 4 ███ ~ (@)(@) 1━━━━━━━╰─••─╯██████ 4
 5 ███ ~  ~  ~  ~ (@)███ ~  ~  ~ ███ 5
 6 ██████ ~  ~  ~ (o) ~  ~  ~  ~ ███ 6
 7 ███ ~  ~  ~  ~  ~  ~  ~  ~ (o)███ 7
 8 ██████ ~ ███ ~ ███ ~ ████████████ 8
 9 ██████████████████SEA████████████ 9
Arm        1     2     3     4
Length   3/3   0/3   0/3   6/6
Bends    0/0   0/1   0/1   0/1
Safe: 3 of 6
Neglected (no arm): f6 j7
Smothered (no fresh water): b2
```

Each arm has its number at its tip. Arm 4 touches the eggs at b2, but it has cut off their water. Laying an arm again replaces its whole route, so bend this one at c3 and end it on c2. The last two arms then win the den.

```
> arm 4 c3 c2
> arm 3 h6 g6
> arm 2 i6 j6
    a  b  c  d  e  f  g  h  i  j  k
 1 █████████████████████████████████ 1
 2 ███(@) 4  .  .  .  . ███ . ██████ 2
 3 ███ ~  ┗━━━━━━━━━━━━━╭────╮██████ 3
 4 ███ ~ (@)(@) 1━━━━━━━╰─••─╯██████ 4
 5 ███ ~  ~  ~  ~ (@)███ ┃  ┃  . ███ 5
 6 ██████ ~  ~  ~ (@) 3━━┛  ┗━━2 ███ 6
 7 ███ ~  ~  ~  ~  ~  ~  ~  ~ (@)███ 7
 8 ██████ ~ ███ ~ ███ ~ ████████████ 8
 9 ██████████████████SEA████████████ 9
Arm        1     2     3     4
Length   3/3   3/3   3/3   6/6
Bends    0/0   1/1   1/1   1/1
Safe: 6 of 6
Every cluster is safe, and her long vigil begins. Type new for another den.
```

## The commands

| Type | What happens |
|-|-|
| `sit h3` | She sits there, and every arm curls up. You may move her at any time. |
| `arm 4 c3 c2` | Arm 4 runs out to c3, and bends to end on c2. |
| `grow 2 h6 j6` | Arm 2 goes on from its tip, or from her side if it's curled up. Length and bends count over the whole arm. |
| `trim 2 h6` | Arm 2 is cut back to end on h6. `trim 2` takes off one square. |
| `lift 2` | Arm 2 curls up, which frees its squares. |
| `swap 1 4` | Arms 1 and 4 trade routes. If one is curled up, it takes over the other's route, and the other curls up. |
| `undo` | Your last move is taken back. Each of the commands above is one move. |
| `look` | The den is drawn again. |
| `reach` | The game lists the arms that can reach each neglected cluster. |
| `reach 2` | The den is drawn with `+` on each square that arm 2 could grow onto, whatever that does to the water. |
| `spots` | The game lists the spots from which every cluster is in reach, with all arms curled up. A `*` marks one where she has sat in this den. **Sometimes it lists only one, which gives the answer away.** |
| `hint` | You get a nudge. Ask again, with no move between, and you get the move itself. |
| `solution` | You see the arrangement that the den was built around, and your own stays as it is. Any other safe arrangement wins too. |
| `new` | You go on to the next den of this size. You may give a size, a number or both, as in `new large 7`. **This leaves your game at once, and `undo` can't bring it back.** |
| `help` | The game lists its rules and commands. |
| `quit` | The game ends. Nothing is saved. |

### What is in reach

An arm can reach a cluster if growing that arm alone could touch it, with the others where they lie.

```
$ tmp/main --den 3
> sit h3
> arm 4 e3 e2
> reach
b2: none
c4: none
d4: 1 2 3
f5: 1 2 3
f6: 2 3
j7: (1) 2 3
```

`none` means that you can't win without taking something back. `(1)` means that each of arm 1's ways there would smother some cluster that has fresh water now, perhaps that very one. Each arm is judged alone, so a spot or a position with every cluster in reach may still not win.

### Swapping arms

Each arm keeps its own limits, so a swap is refused if a route is too long or too bent for the arm that would take it. The reply names the arm that lies on that route, and then the one that can't take it.

```
$ tmp/main --den 3
> sit h3
> arm 4 c3 c2
> swap 1 4
Arm 4's route takes 6 squares, and arm 1's length is 3.
```

For `reach` and for hints, here and below, a swap counts as taking something back, and hints never suggest one. So a swap may rescue a position that they call lost. In this den, after `sit h3`, `arm 1 e3` and `arm 4 e4`, no arm can reach b2 until you `swap 1 4`.

### Spare arms

An arm may be laid short, and a win with arms still curled up is fair. In small den 0, `sit c5`, `arm 2 b5 b2`, `arm 3 g5 g4` and `arm 4 d8 h8` win without arm 1.

| Size | Dens with an arm to spare | Counted |
|-|-|-|
| small | about one in six | 158 of the first 1,000 |
| medium | over a third | 104 of the first 300 |
| large | over half | 58 of the first 100 |

## How sure it is

### What is proved

`stet prove --thorough` shows that these hold in every den and every position.

**The arms keep the rules.** Each is one unbroken line from her side, within its length and its limit on bends. They stay in the water, off the eggs and the mother, and never cross or share a square. A move that keeps the rules is accepted, and a refused one changes nothing.

**The eggs are judged rightly.** A cluster counts as safe exactly when an arm touches it and open water leads from the entrance to its side. A den counts as won exactly when all are safe.

**Moves do what you typed.** `sit`, `arm`, `grow`, `trim`, `lift` and `swap` change the position as described above, and move nothing else. `undo` brings back the position before the last move that changed anything. Of the other commands, only `new` changes the position.

**Swaps are harmless to the eggs.** After a swap the arms cover the same squares, so no cluster gains or loses an arm or its water. If one is refused for a limit, the reason is true of the two arms. Whichever you typed first, the lower-numbered arm's limits are checked first, and length before bends.

**`reach` and `spots` are exact.** They find just the arms, squares and spots described above, and just the arms that would have to smother eggs. If no arm can reach a neglected cluster, you can't win without taking something back, and no spot that can win is left out. The game remembers exactly where she has sat in this den, even if you undo it. Asking changes nothing, not even the next hint.

**Hints raise no false alarms.** If a hint says that an arm must use a passage, every win that takes nothing back has one arm on all of it. If it calls her spot lost, there is no win from there. It calls your position lost, or tells you to lift an arm or move her, only if you can't win without taking something back. Each arm that it tells you to lift is in the way, even once the others that it names are lifted.

The proofs begin once a line has been read as a command, and they don't cover the reply. So working out an answer is proved, and showing it to you is only tested. They also don't show that a search finishes, or that the game never crashes.

### What is checked as it runs

The game makes these two checks every time, and would stop with an error if either failed.
- Each new den has an arrangement that wins by the rules above.
- Each arrangement that a hint is based on wins too. Given that, it's proved that a suggested spot can win, that lifting the named arms is enough, that a suggested route takes nothing back and leads to a win, and that if a hint says no passage is forced, none is.

### What is only tested

`stet test --thorough --scripts` runs the tests, which try these on examples.
- Those two checks pass, and the searches finish. Hints are compared with trying every arrangement in tiny dens, and followed to a win in real ones of each size. `reach` and `spots` come quickly in large dens.
- Rock never counts as water. The proofs rely on this to keep her and her arms off rock.
- A size and a number always give the same den. The tests pin 101 small, 31 medium and 13 large ones.
- The spot and the water matter in the dens that are picked. Ten small and ten medium ones are tried.
- What you type is read as the right command, a line with several faults gets the right refusal, and the program exits with the right code.
- The picture, its lists and the replies show what was worked out for your present position, with the right marks, parentheses and stars. A refused swap's reply is compared with the table of arms, with arms laid at random in a den of each size.
- The games on this page run as they're shown.

The figures for spare arms come from solving each den without one arm at a time. `stet run slow/spare-arms.stet` checks them, which takes several minutes.

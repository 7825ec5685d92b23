# An Arm for Every Egg

A puzzle for the terminal. Pick a mother octopus's spot in a rocky den, then lay her arms, each with its own length and limit on bends. Every cluster of eggs has to touch an arm, and also water that is still open to the sea.

    stet build
    tmp/main                        # a small den, at random
    tmp/main --size large --den 7   # small, medium and large dens use 4, 6 and 8 arms

It reads and prints whole lines, in UTF-8. Type `help` for the rules and all the commands.

## A first game

Start `tmp/main --den 3`. Type `sit h3` to seat her, and `hint` to see a passage that an arm must use. Then type `arm 4 b3` and `arm 1 e4`:

```
    a  b  c  d  e  f  g  h  i  j  k
 1 █████████████████████████████████ 1
 2 ███(x) .  .  .  .  . ███ . ██████ 2
 3 ███ 4━━━━━━━━━━━━━━━━╭────╮██████ 3
 4 ███ ~ (@)(@) 1━━━━━━━╰─••─╯██████ 4
 5 ███ ~  ~  ~  ~ (@)███ ~  ~  ~ ███ 5
 6 ██████ ~  ~  ~ (o) ~  ~  ~  ~ ███ 6
 7 ███ ~  ~  ~  ~  ~  ~  ~  ~ (o)███ 7
 8 ██████ ~ ███ ~ ███ ~ ████████████ 8
 9 ██████████████████SEA████████████ 9
Arm        1     2     3     4
Length   3/3   0/3   0/3   6/6
Bends    0/0   0/1   0/1   0/1
Safe: 3 of 6
Neglected (no arm): f6 j7
Smothered (no fresh water): b2
```

Arm 4 touches the eggs at b2, but it has cut off their water: `~` is fresh and `.` is stale. Lay it again with a bend, by `arm 4 c3 c2`. Then `arm 3 h6 g6` and `arm 2 i6 j6` win.

## How sure it is

**Proved**
- Arms never cross or share a square, and never lie on rock, eggs or the mother.
- Each arm is one unbroken line from her side, within its length and its limit on bends.
- A spot or a route that keeps the rules is accepted, and a refused move changes nothing.
- A cluster counts as safe exactly when an arm touches it and a path of open water leads from the entrance to its side. A den counts as won exactly when all are safe.

**Checked on every call**
- Each new den has an arrangement that wins by those rules.
- Each arrangement that a hint's move is taken from wins too.

**Only tested**
- That a hinted passage can't be avoided, and that a position which a hint calls lost is lost. Hints are compared with trying every arrangement in tiny dens, and followed to a win in real ones.
- That building a den finishes, and gives one where the spot and the water matter.
- Turning what you type into a route, undo, and the picture and lists that are printed.

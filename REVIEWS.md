# Reviews

## 2027-01-08, at 5c7a996

**No bug found.**

### What I tried
- About 710,000 random lines in 2,719 dens of all sizes, against a separate model of the rules: every kind of move, `undo`, `reach`, `spots` and hints. Each picture, table and list matched, as did which moves were refused. In small and medium dens, a separate solver confirmed each hinted passage, move, lost spot and list of arms to lift.
- Following the hints in all 10,000 small dens that can come up at random, 5,736 medium and 2,106 large ones. Each was won. The slowest den took 0.64 s to build, and the slowest reply 0.07 s.
- `swap` before she sits, with missing, zero, signed and huge numbers, past each limit, and between two hints. 100,000 swaps and as many undos took 2.6 s.
- CR LF, a byte order mark, bad UTF-8, a 50 MB line, a million squares in one `arm`, squares outside the den or under her body, the last den number, wrong options, a folder as input, a full disk as output, and the game piped into itself.
- The games in README.md and the 12 given cases.

### For the owner to decide
These are all in NOTES.md already, and none breaks the spec.
1. **`new` throws a game away without asking.** In small 3, type `sit h3`, `arm 4 c3 c2`, `new` and `undo`: "There is no move to take back." `new 3` brings back the den, but not the arms or the stars. Should `undo` bring the game back?
2. **A hint can cost two good routes where one swap would do.** In small 3, after `sit h3`, `arm 1 e3` and `arm 4 e4`, the hint says that the den can't be finished, and then to lift arms 1 and 4. After `swap 1 4` it can be won with nothing lifted. Should hints suggest a swap?
3. **A refused swap doesn't say which arm is meant.** In small 3, after `sit h3` and `arm 4 c3 c2`, `swap 4 1` says "That takes 6 squares, and this arm's length is 3." That is arm 1, though 4 was typed first. Should it name the arm?
4. **Spare arms are common in large dens.** NOTES.md says that "a few" dens can be won with an arm to spare. The hints alone left an arm curled in 1.5% of the small dens, 6% of the medium and 15% of the large, such as arm 4 in large 0. Picking dens more strictly would change what a number gives, against rule 8.

## 2027-01-08, second review, at af6f8b1

**No bug found.**

### What I tried
- 13,670 hints in 364 large dens, against a separate solver, from lost spots and with arms half laid or astray. Each passage, move, lost spot, list of arms to lift and "no passage is forced" was right.
- `new` and `solution` in 29,555 dens: large 2106 to 9999, medium 5736 to 9999, and 17,397 of all sizes with random numbers from 10,000 to 4294967295. Each solution was read off its picture, checked by a separate model, and typed back in to a win. The slowest den took 1.3 s to build, on a busy machine.
- 2,500 dens against two older builds. The dens and solutions are those of the first finished game (64df7d8). The hints and `reach` are as they were before `swap` (a01dffe).
- A search for the slowest `hint` or `reach`, over 13,714 positions in five large dens. The worst took 0.09 s.
- A real terminal: Ctrl-C, Ctrl-D in the middle of a line, an arrow key, pasted lines, a resize, a stop and resume, and non-blocking input. Also closed input and output, and 38 odd commands.
- Whether the spot and the water matter, in the first 2,000 small, 500 medium and 300 large dens. They do. Only one spot wins in 91% of the small, 98% of the medium and all of the large. In every den, the game's own rating finds a careless way to smother eggs.

### For the owner to decide
The four questions above are still open. Neither of these breaks the spec.
1. **Spare arms are far more common than question 4 says, and most large dens have one.** Of those 2,800 dens, I won 16% of the small, 37% of the medium and 58% of the large with arm 1 curled up. By the separate solver, 15% of the large need neither arm 1 nor arm 2, such as large 4. In small 0, `sit c5`, `arm 2 b5 b2`, `arm 3 g5 g4` and `arm 4 d8 h8` win. Yet NOTES.md says "a few" dens, and small 0 passes the test "the dens that are picked need every arm, …", so that test shows less than its name says. Is this easier than you want? If not, only those words need to change. Stricter picking would change what a number gives, against rule 8.
2. **`spots` sometimes gives the spot away.** It lists just one, which has to be the answer, in 10% of those small dens, 8% of the medium and 2% of the large, such as small 2 and large 15. That is as README.md describes it. Should `help` warn of it?

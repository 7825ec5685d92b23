# Reviews

## 2027-01-08, at 5c7a996

**No bug found.**

### What I tried
- About 710,000 random lines in 2,719 dens of all sizes, against a separate model of the rules: every kind of move, `undo`, `reach`, `spots` and hints. Each picture, table and list matched, as did which moves were refused. In small and medium dens, a separate solver confirmed each hinted passage, move, lost spot and list of arms to lift.
- Following the hints in all 10,000 small dens that can come up at random, 5,736 medium and 2,106 large ones. Each was won. The slowest den took 0.64 s to build, and the slowest reply 0.07 s.
- `swap` before she sits, with missing, zero, signed and huge numbers, past each limit, and between two hints. 100,000 swaps and as many undos took 2.6 s.
- CR LF, a byte order mark, bad UTF-8, a 50 MB line, a million squares in one `arm`, squares outside the den or under her body, the last den number, wrong options, a folder as input, a full disk as output, and the game piped into itself.
- The games in README.md and the 12 given cases.

### For the owner to decide
These are all in NOTES.md already, and none breaks the spec.
1. **`new` throws a game away without asking.** In small 3, type `sit h3`, `arm 4 c3 c2`, `new` and `undo`: "There is no move to take back." `new 3` brings back the den, but not the arms or the stars. Should `undo` bring the game back?
2. **A hint can cost two good routes where one swap would do.** In small 3, after `sit h3`, `arm 1 e3` and `arm 4 e4`, the hint says that the den can't be finished, and then to lift arms 1 and 4. After `swap 1 4` it can be won with nothing lifted. Should hints suggest a swap?
3. **A refused swap doesn't say which arm is meant.** In small 3, after `sit h3` and `arm 4 c3 c2`, `swap 4 1` says "That takes 6 squares, and this arm's length is 3." That is arm 1, though 4 was typed first. Should it name the arm?
4. **Spare arms are common in large dens.** NOTES.md says that "a few" dens can be won with an arm to spare. The hints alone left an arm curled in 1.5% of the small dens, 6% of the medium and 15% of the large, such as arm 4 in large 0. Picking dens more strictly would change what a number gives, against rule 8.

# Reviews

## 2027-01-07, at 955b196
One small bug. No wrong map or report was found, going by the rules in README.md and NOTES.md.

### Bug: a refused pipe is read to its end if a later file is missing, or is a folder
    (printf '\377\376-\0\n\0'; sleep 5) | tmp/main - missing.txt examples/crypt.txt
    tmp/main - missing.txt examples/crypt.txt < /dev/zero

- **Right answer:** refuse standard input at once, report `missing.txt`, print the crypt and exit with 2. NOTES.md says that a refused pipe is read no further unless a later operand could be the same pipe, and a missing file or a folder can't be.
- **What it did:** the first took 5 s. The second printed nothing, not even the refusal, until it was killed after 8 s. A folder in place of `missing.txt` hangs it too. Without that operand, both end at once.

It takes a slow or endless pipe to notice this, and nothing is lost.

### For the owner to decide
Each of these follows README.md or NOTES.md, but could hurt a user. The inputs are for `printf`.
1. **A room with no floor symbol passes as sealed.** `--  -\n| @ |\n-----\n` has a hole in its north wall, and exits with 0 and no report. So does a room floored with `·`, which a key can't name. A whole collection typed in either way passes unchecked. Should a map with walls and no floor get a warning?
2. **A missing wall isn't reported if the space beyond it is closed in.** That goes for a whole level with a frame around it, and for the space between two rooms, as in `----------\n|..|  |..|\n|...  |..|\n|..|  |..|\n----------\n`, which exits with 0.
3. **`--style ascii` prints nothing for an ordinary map if the key makes `+` floor, blank or a thing.** With `--thing +`, `--------\n|..||..|\n--------\n` is withheld, though it has no `+`. One such level withholds its whole collection, as with bench/load.py's, and the message doesn't say which level. The ticket says that the style works with a key. This is the open question in NOTES.md.
4. **A sealed room that is printed with such a key can leak when it's read back.** `---\n|.|\n---\n` with `--style ascii --floor +` exits with 0, and `--check --floor +` on its result says `4 rooms leak`.
5. **An `ascii` result can't be turned back if it has `+` doors.** For that of `-----\n|...+\n-----\n`, the light style leaves the corners as `+`, and with `--wall +` it walls up the door. Nothing warns of that.
6. **Lines that end in CR alone can hide a whole level,** if the first line ends in LF. `; t\n; u\r---\r|. \r---\r` is read as two comments, and exits with 0.
7. **UTF-16LE with no byte-order mark isn't refused if its first line is empty.** `\n---\n|.|\n---\n` in that form comes out garbled, and its sealed room is flagged.
8. **A note after a row is part of the map, even with a `;`.** In `-----\n|...|  ; Orc-hold.\n-----\n`, the dash is redrawn and the full stop is flagged as a leaking room.
9. **A room that looks right can get the wrong corners, or stay partly in box pieces.** `-----\n|😀.|\n-----\n` gets `┬─` for its top right corner, and `╔═╤═╗` comes out of the `ascii` style as `+-╤-+`.

### What was tried
- About 22,000 random maps and 52 collections of 700 KB, against a cell-by-cell version written for this review. They had all five styles, random keys, uneven rows, tabs, CRs, byte-order marks and bytes that aren't UTF-8, and came by pipe and by redirection. The maps, reports, exit codes and withheld files all matched.
- 23 awkward shapes of up to 30 MB, such as one row, one column, spirals, pits, huge labels and long rows among short ones. None panicked or took over 3 s.
- The 5,000 generated levels with `STET_CORES` from 1 to 256, piped through the tool three times, and 300 large files in one run.
- A file that's cut short, replaced or added to while it's read, output appended to its own input, a FIFO, a socket, non-blocking and closed streams, partly read standard input, odd file names and odd options.
- With `ulimit -n 32`, a run on 100 large files stops with exit code 102 and advice to raise the limit. It works with 48, so that isn't counted as a bug.

Only the AVX-512 build was run.

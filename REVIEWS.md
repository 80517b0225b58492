# Reviews
Nothing below is still open. The bug has been fixed, and so have the first review's case 1 and the second's cases 1 and 2. The owner has settled the other cases as the tool behaves.

## 2027-01-07, at 955b196
One small bug. No wrong map or report was found, going by the rules in README.md and NOTES.md.

### Bug: a refused pipe is read to its end if a later file is missing, or is a folder
    (printf '\377\376-\0\n\0'; sleep 5) | tmp/main - missing.txt examples/crypt.txt
    tmp/main - missing.txt examples/crypt.txt < /dev/zero

- **Right answer:** refuse standard input at once, report `missing.txt`, print the crypt and exit with 2. NOTES.md says that a refused pipe is read no further unless a later operand could be the same pipe, and a missing file or a folder can't be.
- **What it did:** the first took 5 s. The second printed nothing, not even the refusal, until it was killed after 8 s. A folder in place of `missing.txt` hangs it too. Without that operand, both end at once.

It takes a slow or endless pipe to notice this, and nothing is lost.

### For the owner to decide
Each of these follows README.md or NOTES.md, but could hurt a user. The inputs are for `printf`.
1. **A room with no floor symbol passes as sealed.** `--  -\n| @ |\n-----\n` has a hole in its north wall, and exits with 0 and no report. So does a room floored with `·`, which a key can't name. A whole collection typed in either way passes unchecked. Should a map with walls and no floor get a warning?
2. **A missing wall isn't reported if the space beyond it is closed in.** That goes for a whole level with a frame around it, and for the space between two rooms, as in `----------\n|..|  |..|\n|...  |..|\n|..|  |..|\n----------\n`, which exits with 0.
3. **`--style ascii` prints nothing for an ordinary map if the key makes `+` floor, blank or a thing.** With `--thing +`, `--------\n|..||..|\n--------\n` is withheld, though it has no `+`. One such level withholds its whole collection, as with bench/load.py's, and the message doesn't say which level. The ticket says that the style works with a key. This is the open question in NOTES.md.
4. **A sealed room that is printed with such a key can leak when it's read back.** `---\n|.|\n---\n` with `--style ascii --floor +` exits with 0, and `--check --floor +` on its result says `4 rooms leak`.
5. **An `ascii` result can't be turned back if it has `+` doors.** For that of `-----\n|...+\n-----\n`, the light style leaves the corners as `+`, and with `--wall +` it walls up the door. Nothing warns of that.
6. **Lines that end in CR alone can hide a whole level,** if the first line ends in LF. `; t\n; u\r---\r|. \r---\r` is read as two comments, and exits with 0.
7. **UTF-16LE with no byte-order mark isn't refused if its first line is empty.** `\n---\n|.|\n---\n` in that form comes out garbled, and its sealed room is flagged.
8. **A note after a row is part of the map, even with a `;`.** In `-----\n|...|  ; Orc-hold.\n-----\n`, the dash is redrawn and the full stop is flagged as a leaking room.
9. **A room that looks right can get the wrong corners, or stay partly in box pieces.** `-----\n|😀.|\n-----\n` gets `┬─` for its top right corner, and `╔═╤═╗` comes out of the `ascii` style as `+-╤-+`.

### What was tried
- About 22,000 random maps and 52 collections of 700 KB, against a cell-by-cell version written for this review. They had all five styles, random keys, uneven rows, tabs, CRs, byte-order marks and bytes that aren't UTF-8, and came by pipe and by redirection. The maps, reports, exit codes and withheld files all matched.
- 23 awkward shapes of up to 30 MB, such as one row, one column, spirals, pits, huge labels and long rows among short ones. None panicked or took over 3 s.
- The 5,000 generated levels with `STET_CORES` from 1 to 256, piped through the tool three times, and 300 large files in one run.
- A file that's cut short, replaced or added to while it's read, output appended to its own input, a FIFO, a socket, non-blocking and closed streams, partly read standard input, odd file names and odd options.
- With `ulimit -n 32`, a run on 100 large files stops with exit code 102 and advice to raise the limit. It works with 48, so that isn't counted as a bug.

Only the AVX-512 build was run.

## 2027-01-07, a second review, at ca5c899
No new bug. The code hasn't changed, so the bug and the nine cases above still stand.

### For the owner to decide
The inputs are for `printf`.
1. **A `/` or `+` in a title is a door, and can hide a leak.** `Level 1/3\n------- ---\n|.........|\n-----------\n` has a hole in its north wall, and exits with 0 and no report. With the title `Level 1`, the hole is reported. If the wall is whole, it gets a `┴` under the slash. README.md only advises a `;` for a title that has a dash or a dot.
2. **If a file has no final newline, its report starts in the map's last row.** In a terminal, or with `2>&1`, `---\n|. \n---` ends with `└──stdin:2:2: the room at 2:2 is open to the east`. Each stream is right by itself, but many editors save files that way.
3. **A comment between a room's rows gets a sealed room flagged.** `-----\n|...|\n; altar here\n|...|\n-----\n` gives `2 rooms leak`, since a comment separates levels.
4. **A row that has lost its west wall is a comment if a `;` then comes first.** `----\n ;.|\n----\n` exits with 0, and its `|` isn't redrawn. It takes a map that uses `;` as a thing.
5. **Lines that end in U+2028 aren't refused, as those that end in CR are.** `; t\xe2\x80\xa8---\xe2\x80\xa8|. \xe2\x80\xa8---` is read as one comment, and exits with 0.
6. **Leaks take memory that README.md doesn't count.** It gives about 3.5 bytes a cell, but a level of 25 million cells with 4 million leaking rooms took 670 MB, or 27 a cell. That level was made for the purpose.

### What was tried
- The builds that the first review didn't run: AVX2, the release, and the code for processors without AVX2, which was forced by patching a copy's processor test. About 20,000 random files were shared among them, in groups of up to 25, with all five styles and random keys. Their rows ended around the vectors' edges, and some were over 400 KB. The maps, reports and exit codes matched a new cell-by-cell version.
- 2,000 runs on one mix of small, large, piped and missing files, with 2 to 16 threads on one, two or four processors. All gave the same bytes, with the map and the report in one stream.
- 294 files that end at or near the edge of a part, with tidy and untidy levels mixed, by pipe and by redirection.
- 840 runs with refused standard input named twice, as a pipe, a file, a partly read file and one open for writing. None of it was printed or reported.
- Counts past 32 bits: 4.4 billion lines, a file of over 4 GB, one level of 4.5 billion cells, and a column past 2.4 billion. Also 80,000 files in one run, which took 1.4 s.
- Eleven signals in mid-run, and a stall of 130 s on each of the three streams. Output that fails while piped input is idle, limits on file size, stack and address space, and a working folder that has been removed.
- Maps typed at a terminal, links to files and folders, a link loop, process substitution, and files in /proc and /sys.
- Thick walls, double doors and rooms cut into rock, checked by eye.

Only x86-64 Linux was run.

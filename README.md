# Dungeon Wall Tidier

`walltidy` redraws dungeon maps typed with dashes, bars and dots as neatly joined walls, and points out the rooms that leak into the void. Build it with `stet build -o tmp/walltidy`.

```
$ cat examples/crypt.txt
; The crypt
-----------      -------
|....|....|      |.....|
|.<..+....+######+..$..|
|....|....|      |.....---
|----|-+--|      |.......|
|.........|      ----  ---
|...@.....|
-----------
$ tmp/walltidy examples/crypt.txt
; The crypt
┌────┬────┐      ┌─────┐
│....│....│      │.....│
│.<..+....+######+..$..│
│....│....│      │.....└─┐
├────┴─+──┤      │.......│
│.........│      └───  ──┘
│...@.....│
└─────────┘
examples/crypt.txt:6:22: the room at 3:19 is open to the south for 2 cells
1 room leaks
```

    tmp/walltidy --style double < examples/crypt.txt    # light, rounded, heavy or double
    tmp/walltidy --check examples/*.txt                 # only the report

The maps go to standard output and the report to standard error, or with `--check` to standard output. It exits with 0 if every room is sealed, 1 if any leaks, and 2 if something went wrong. A file can hold any number of levels, with an empty line or a comment between them.

| Type | For |
|-|-|
| `-` and `\|`, or a piece of any style | A wall. A tidied map can be edited and tidied again |
| `.` | Floor |
| `+` and `/` | A door. It seals a room, and walls line up with it |
| a space, or `#` for a corridor | Nothing. A room that opens onto a corridor with no walls needs a door |
| `;` at the start of a line | A comment. Use it for a title that has a dash or a dot |
| anything else | Something that stands on the floor, or a label |

The report has a line for each gap. It starts with the place of the floor cell that's open to the outside, which is the top or left one if the gap is wide, and it names the room by its first dot.

## Speed
A map is laid out as rows of bits (src/board.stet). Walls' arms are found 512 cells at a time, by comparing each row with those above and below, shifted left and right, and their pieces are looked up 64 at a time (src/pieces.stet). Vector shuffles read and write the UTF-8 (src/symbols.stet, src/utf8.stet). Leaks are traced by a flood fill that starts only where floor touches a blank (src/leaks.stet). Each core reads its own part of a file (src/pipeline.stet).

These times are for 5,000 levels repeated 50 times, which is 2.8 billion cells. They're from four cores with AVX-512, with the file in the system's cache and the output discarded. That machine is shared, and took twice as long when it was busy.

| | Time | Memory | With only AVX2 |
|-|-|-|-|
| As typed | 0.55 s | 8 MB | 1.3 s |
| Already tidy | 0.65 s | 8 MB | 1.3 s |
| `--check` | 0.3 s | 6 MB | 0.4 s |

Through a pipe, the pipe sets the pace. To try it:

    bench/load.py > tmp/levels.txt
    for n in $(seq 50); do cat tmp/levels.txt; done > tmp/typed.txt
    tmp/walltidy tmp/typed.txt > tmp/tidy.txt 2> /dev/null
    bench/time.py tmp/typed.txt tmp/tidy.txt tmp/walltidy

Levels are streamed, but each is held whole, at about 3.5 bytes a cell and 35 a row.

## What's proved, and what's tested
Three steps of the vector code are proved for every input:
- Among ASCII symbols, only dashes, bars and doors can be joined to, and only spaces, `#` and control characters are classed as blank.
- Given which of its eight neighbors are walls or doors, a wall gets an arm toward each one beside it, unless the two lie side by side in parallel walls, and gets no other.
- Given which cells of a vector are walls or doors, choosing pieces leaves the doors and all the other cells as they were.

The rest is only tested, including reading and writing UTF-8, laying out and shifting the rows, drawing those arms as a piece, and all leak tracing:
- Pieces and leaks match a plain cell-by-cell version (src/plain.tests), on generated maps with ragged rows.
- Only walls change, and everything stays where it was typed.
- Closing the reported gaps seals the map, and a flagged room leaks through each one of its gaps.
- Cutting a collection into batches changes nothing, and the built program gives exactly the right maps and report for another 5,000 levels (test/collection.py).

Indexes and arithmetic that the compiler couldn't prove safe are checked at run time.

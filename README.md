# Dungeon Wall Tidier

`walltidy` redraws dungeon maps typed with dashes, bars and dots as neatly joined walls, and points out the rooms that leak into the void. Build it with `stet build -o tmp/walltidy`.

```
$ cat examples/crypt.txt
; The crypt
-----------      -------
|....|....|      |.....|
|.<..+....+######+..$..|
|....|....|      |.....---
|----|-+--|      |.......|
|.........|      ----  ---
|...@.....|
-----------
$ tmp/walltidy examples/crypt.txt
; The crypt
┌────┬────┐      ┌─────┐
│....│....│      │.....│
│.<..+....+######+..$..│
│....│....│      │.....└─┐
├────┴─+──┤      │.......│
│.........│      └───  ──┘
│...@.....│
└─────────┘
examples/crypt.txt:6:22: the room at 3:19 is open to the south for 2 cells
1 room leaks
```

    tmp/walltidy --style double < examples/crypt.txt    # light, rounded, heavy or double
    tmp/walltidy --check examples/*.txt                 # only the report

The maps go to standard output and the report to standard error, or with `--check` to standard output. It exits with 0 if every room is sealed, 1 if any leaks, and 2 if something went wrong. A file can hold any number of levels, with an empty line or a comment between them.

| Type | For |
|-|-|
| `-` and `\|`, or a piece of any style | A wall. A tidied map can be edited and tidied again |
| `.` | Floor |
| `+` and `/` | A door. It seals a room, and walls line up with it |
| a space, or `#` for a corridor | Nothing. A room that opens onto a corridor with no walls needs a door |
| `;` at the start of a line | A comment. Use it for a title that has a dash or a dot |
| anything else | Something that stands on the floor, or a label |

The report has a line for each gap. It starts with the place of the floor cell that's open to the outside, which is the top or left one if the gap is wide, and it names the room by its first dot.

## Speed
Pieces are chosen 32 cells at a time, by comparing each row with those above and below, shifted left and right (src/pieces.stet). Vector shuffles turn them into UTF-8 (src/draw.stet). Leaks are traced by an ordinary flood fill (src/leaks.stet).

A collection of 5,000 levels and 47 million cells takes about 0.05 s and 13 MB on four cores, or 0.12 s on one, with the output discarded. To try it:

    test/collection.py tmp/levels.txt
    time tmp/walltidy tmp/levels.txt > /dev/null 2>&1

Levels are streamed, but each is held whole, at about 6 bytes a cell and 60 a row.

## What's proved, and what's tested
Three steps of the vector code are proved for every input:
- Among ASCII symbols, only dashes and bars are classed as walls, and only they and doors can be joined to.
- Given the kinds of its eight neighbors, a wall gets an arm toward each wall or door beside it, unless the two lie side by side in parallel walls, and gets no other.
- Choosing pieces for a vector of cells leaves every cell that isn't a wall as it was.

The rest is only tested, including laying out the rows, drawing those arms as a piece, and all leak tracing:
- Pieces and leaks match a plain cell-by-cell version (src/plain.tests), on generated maps with ragged rows.
- Only walls change, and everything stays where it was typed.
- Closing the reported gaps seals the map, and a flagged room leaks through each one of its gaps.
- Cutting a collection into batches changes nothing, and the built program gives exactly the right maps and report for the 5,000 levels.

Indexes and arithmetic that the compiler couldn't prove safe are checked at run time.

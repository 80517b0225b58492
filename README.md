# Dungeon Wall Tidier

`walltidy` is a command for game masters and level designers who type their dungeon maps with dashes, bars and dots. It redraws the walls as neatly joined lines. It also points out each room that *leaks*, which means that its floor reaches the outside without crossing a wall or a door.

## Tidying a map
Build the tool in this folder with `stet build -o tmp/walltidy`, and then give it a map. This one has a hole in the south wall of its east room.

```
$ cat examples/crypt.txt
; The crypt
-----------      -------
|....|....|      |.....|
|.<..+....+######+..$..|
|....|....|      |.....---
|----|-+--|      |.......|
|.........|      ----  ---
|...@.....|
-----------
$ tmp/walltidy examples/crypt.txt
; The crypt
┌────┬────┐      ┌─────┐
│....│....│      │.....│
│.<..+....+######+..$..│
│....│....│      │.....└─┐
├────┴─+──┤      │.......│
│.........│      └───  ──┘
│...@.....│
└─────────┘
examples/crypt.txt:6:22: the room at 3:19 is open to the south for 2 cells
1 room leaks
```

The tidied map goes to standard output, so you can save it with `> tidy.txt`. The report of leaks goes to standard error. You can name several files, and if you name none, the tool reads standard input.

With `--check`, the tool prints only the report, and sends it to standard output.

```
$ tmp/walltidy --check examples/crypt.txt
examples/crypt.txt:6:22: the room at 3:19 is open to the south for 2 cells
1 room leaks
```

The report has a line for each gap. It starts with the line and column of the floor cell that's open to the outside, which is the top or left one if the gap is wide, and it names the room by its first floor symbol. The tool exits with 0 if every room is sealed, 1 if any leaks, and 2 if something went wrong.

## Typing a map
A file can hold any number of levels, with an empty line or a comment between them. Unless you name your own symbols, the tool reads them like this.

| Type | For |
|-|-|
| `-` and `\|`, or a piece of any box style | A wall. A tidied map can be edited and tidied again |
| `.` | Floor |
| `+` and `/` | A door. It seals a room, and walls line up with it |
| a space, or `#` for a corridor | Nothing. A room that opens onto a corridor with no walls needs a door |
| a tab | One to eight blank cells, so that the next character is in column 9, 17, 25 and so on. It's printed as the tab that you typed |
| `;` with only spaces and tabs before it | A comment. Use it for every title |
| anything else | Something that stands on the floor, or a label |

## Your own symbols
Five options say what your symbols mean, and together they're the map's *key*.

```
$ cat examples/cave.txt
###########
#.....#####
#..#..#####
#.....#####
###+#######
$ tmp/walltidy --wall '#' examples/cave.txt
┌─────┬───┐
│.....│###│
│..#..│###│
│.....│###│
└──+──┴───┘
$ cat examples/store.txt
; Crypt + Store
+---+---+
|...S.$.|
+-/-+-S-+
$ tmp/walltidy --wall + --door S examples/store.txt
; Crypt + Store
┌───┬───┐
│...S.$.│
└─/─┴─S─┘
```

| Option | Its symbols are |
|-|-|
| `--wall` | Walls, which are redrawn, and join every other kind of wall |
| `--door` | Doors, like `/` |
| `--floor` | Floor, like `.` |
| `--blank` | Nothing, like `#`. They can't indent a comment |
| `--thing` | Things that stand on the floor or are part of a label, like `@` |

Each takes one or more symbols, as in `--wall '#+'`, and can be repeated. A named symbol has that meaning in place of its usual one, and every other character keeps its own. Capitals and small letters differ. Comments, doors, floors, blanks and things are printed as you typed them. So is a wall in a symbol of your own that joins nothing, such as a pillar or the inside of solid rock.

A key is refused if it names a symbol for two meanings, has an empty value or a `;`, or changes the meaning of `-`, `|`, `.` or a space. Then no map is read, and the exit code is 2.

## Styles
`--style` chooses how the walls are drawn. The styles are `light`, `rounded`, `heavy`, `double` and `ascii`, and the default is `light`.

`--style ascii` draws straight pieces as `-` and `|`, and every corner, T and crossing as `+`. It redraws box pieces too, so it works on a map that's already tidy.

```
$ printf '┌──┬──┐\n│..│.@│\n└──┴─/┘\n' | tmp/walltidy --style ascii
+--+--+
|..|.@|
+--+-/+
```

Only walls change, so comments, labels and things stay as typed, even where they aren't ASCII.

## What's proved, and what's tested
The code that tidies a map is proved to draw the right walls and to find the right gaps. Reading the files for it, printing its results and wording the report are only tested.

The tool cuts its input into *batches* of whole levels. These rules are proved for each batch, whatever its bytes and the key:
1. Every wall gets the piece that the cell-by-cell rule gives it, in each style, even at the map's edges and on rows of uneven length. A wall that joins nothing keeps its direction, or stays as typed if it's a symbol of your own.
2. Only walls change. Everything else is kept in its place, even a byte that isn't UTF-8.
3. Each leak points to a real gap: every cell of it is in the room that's named, and has the outside on the side that's named.
4. A sealed room is never flagged. You can always walk off the map from a flagged room, without crossing a wall or a door.
5. No leak is missed in a room that has a floor symbol. With the reported gaps closed, you can't walk off the map from any floor symbol.
6. A level gets the same pieces and gaps alone as in a collection, if empty lines or comments set it apart.
7. A map with tabs gets the same pieces and gaps as it would with the tabs typed out as spaces.
8. With a key, a map gets the same gaps as it would in the usual symbols, and every wall that joins something gets the same piece.
9. Tidying the result again, with the same key and style, leaves the maps as they are. For the `ascii` style with a key that makes `+` floor, blank or a thing, this is checked on every call instead. That check is proved to find just the results that would change.
10. In the `ascii` style, every wall comes out as one ASCII character. A map gets the same gaps in every style.

Here, "the same gaps" means that the same sides of the same cells are reported as open. How they're grouped into the report's lines is only tested.

These rules are about the map as the tool reads it, which isn't always how it looks (see [Limits](#limits)). So in a title with no `;` a dash is a wall and a slash is a door, `╤` isn't one, a room with an emoji can be flagged though it looks sealed, and a gap into closed-in space isn't a leak.

These are proved too:
- Input is only cut at an empty line or a comment, and no byte is lost or repeated, given that each read returns the file's bytes.
- Once a batch is large enough, it ends at the next empty line or comment. It may run past one whose indent has a byte-order mark, or in a file, is over 12 KB.
- The decision to refuse a file, and its reason, follow the rule for [first lines](#refused-files), however the bytes arrive.
- In each batch, floor is found just if there's a floor symbol outside the comments, going by the key. If there's none, the same goes for walls.
- A key is refused in just the cases given above. Otherwise each named symbol has its new meaning, and every other keeps its own.
- No index or slice is out of range in the code that cuts up input and tidies a batch.

The proofs rely on three large shuffle tables, whose every row the build checks. [For programmers](#for-programmers) says where each rule's claim is.

Nothing is proved about how long a run takes, or that it ends. These are only tested:
- Reading the files, sharing batches among the cores, and printing them in order. Several generated levels go through the whole tool, and are compared with a plain cell-by-cell version (src/plain.tests). The built program gives exactly the right maps and report for 5,000 more (test/collection.py).
- That each file's first line is checked, and that a refused file is never printed and never passes as sealed. That's tried with small and large files, pipes and redirected input.
- That a file isn't printed, even in part, if it fails the check in rule 9.
- That a file gets the warning about floor just if its batches have a wall and no floor, and gets it once.
- That with both streams on one terminal, nothing but the map is on a map's row.
- That a file that's appended to grows by just what would have been printed elsewhere (test/appending.py), and that a refused pipe holds up no other operand (test/refused_pipes.py).
- That only a few batches are held at once, and that piped input is printed before it ends, unless it has to be held whole for rule 9's check.
- The report's wording, its line numbers after the first batch, the count of rooms, the options and the exit codes. These are also tried with reads and writes that fail.
- That the key's options reach every file, and that a refused key is explained before any map is read.
- That a room is reported once and named by its *first* floor symbol, that a straight run of open cells is one gap, and that the report is in reading order. These are compared with the plain version, and with a key, the whole report is compared with that of the retyped map. In the `ascii` style, it's compared with the `light` style's.

The tests also try the ten rules themselves, with code that shares nothing with the claims. They use ragged maps, random keys, tabs, Unicode spaces, byte-order marks, bytes that aren't UTF-8, and dungeons of up to 150 rows.

A few things are checked at run time, and stop the tool if they fail: that a batch's rows fit in memory, that counts don't overflow, and the indexes and arithmetic outside the code above, as in src/pipeline.stet.

## Limits
The limits that few users will meet are under [Rare cases](#rare-cases).

These limits affect which leaks are found:
- Text that isn't a comment is part of the map, so start every title with a `;`. Without one, `Level 1. Orc-hold` has its dot flagged and its dash redrawn. A door symbol in a title is a door, so the `/` in `Level 1/3` can hide a gap in the wall under it, or bend that wall.
- An area with no floor symbol isn't a room, and is never flagged. So a room floored with only spaces or `·` isn't checked, however many walls it lacks. You're only warned if the whole file has no floor: one floor symbol anywhere in it, outside a comment, is enough to prevent the warning, even a dot in a title with no `;`.
- Leaks don't pass diagonally, so a room that only lacks a corner is sealed.
- Blank space that's closed in isn't the outside. So a pit is no leak, and a level with a frame of walls around it never leaks, however many walls its rooms lack.
- A wide character or a combining accent is one cell, however it's shown. So a room with an emoji in it can look sealed, and yet be flagged or get the wrong corners.
- Box characters outside the four box styles, such as `╤` and `╌`, aren't walls, so a room with one in its outer wall is flagged.

These affect your symbols and how they're drawn:
- `+` is a door unless the key says otherwise, so a room typed as `+--+` needs `--wall +`.
- That goes for the `ascii` style's corners too, so keep the original if it has `+` doors. Without `--wall +`, another style leaves those corners as `+`, and with it, the doors become walls.
- Only ASCII symbols can be named, from space to `~`. A key with any other is refused.
- Each symbol has one meaning in a run, for all the files. So with `--wall '#'`, corridors need another symbol, and with `--wall +`, so do doors.
- Walls that lie side by side join only where one of them ends.
- Tab stops are eight columns apart, and there's no option for another width.
- Several files are printed with no empty line between them. If that output is tidied again as one file, walls can join where the files meet.

## Rare cases
### A file with no floor
If a file has a wall but no floor symbol, going by the key and leaving out comments, this follows its maps on standard error, even with `--check`. It doesn't change the exit code, and a file that's refused, withheld or can't be read doesn't get it.

    walltidy: NAME: no floor was found, so no room was checked

### Refused files
A file that would be misread is refused, going by its first line, which is all that comes before its first LF:
- If that starts with the bytes FF FE or FE FF, or holds a zero byte, as UTF-16 does, you're told to save the file as UTF-8.
- Otherwise, if it has a CR that's followed by anything but another CR, you're told that lines can't end in CR alone.

None of a refused file is printed or reported. The other files are still done, and the exit code is 2.

Only the first line can get a file refused. On later lines, a CR or a zero byte is a blank cell. A refused pipe that's named twice, as in `walltidy - -`, is read to its end, so the run waits for that.

### An `ascii` result that's withheld
If the key makes `+` floor, blank or a thing, the `ascii` style's corners are read back as that, and may be reported as leaks. A file whose result would then change if it were tidied again, as where two walls lie side by side, isn't printed. You're told why, its leaks are still reported, and the exit code is 2. Use another style, or leave `+` a door or a wall.

### Tabs in the report
Columns and the widths of gaps are in cells, so they count all of a tab's.

### A file with no final newline
If a file has no final newline, nor has its result. A line break then goes to standard error before the next report line or message, so that in a terminal it starts on a line of its own. That break isn't part of the report.

### Appending to a file that's being read
You can append to a file that's being read, as in `walltidy f >> f` or `{ read title; walltidy >> f; } < f`. But the tool can't tell that a pipe comes from the file that it appends to, so `cat f | walltidy >> f` can grow without end. So can standard input that's partly read or open for writing too, on a system with no /dev/stdin or /dev/stdout.

### Many large files
The tool keeps up to 32 large files open at once. A run on 100 large files stopped with exit code 102 under `ulimit -n 40`, and worked with 48.

## Speed and memory
A map is laid out as rows of bits (src/board.stet). Walls' arms are found 512 cells at a time, by comparing each row with those above and below, shifted left and right, and their pieces are looked up 64 at a time (src/pieces.stet). Vector shuffles read and write the UTF-8 (src/symbols.stet, src/utf8.stet). Leaks are traced by a flood fill that starts only where floor touches a blank (src/leaks.stet). Each core reads its own part of a file (src/pipeline.stet).

These times are for 5,000 levels repeated 50 times, which is 2.8 billion cells. They're from four cores with AVX-512, with the file in the system's cache and the output discarded. That machine is shared, and took twice as long when it was busy.

| | Time | Memory | With only AVX2 |
|-|-|-|-|
| As typed | 0.55 s | 8 MB | 1.3 s |
| Already tidy | 0.65 s | 8 MB | 1.3 s |
| `--check` | 0.3 s | 6 MB | 0.4 s |

With a key, each batch is first retyped in the usual symbols (src/key.stet). The same levels walled with `#` take about 1.2 times as long, or 1.4 for `--check` with only AVX2. Maps that are already tidy, or are full of tabs, are decoded twice, and take about 1.6 times as long as with no key.

Through a pipe, the pipe sets the pace. To try it:

    bench/load.py > tmp/levels.txt
    for n in $(seq 50); do cat tmp/levels.txt; done > tmp/typed.txt
    tmp/walltidy tmp/typed.txt > tmp/tidy.txt 2> /dev/null
    bench/time.py tmp/typed.txt tmp/tidy.txt tmp/walltidy

Levels are streamed, but each is held whole, at about 3.5 bytes a cell, 35 a row and 32 for each run of tabs. A key adds a byte a cell, or about 2.5 if the level is already tidy. Maps with a tab wherever one fits take about three times as long.

Leaks take memory of their own. One 8 MB level with four million leaking rooms took over 600 MB.

The `ascii` style is streamed like the others, unless the key makes `+` floor, blank or a thing. Then each file is held whole, at about 7 bytes a cell, and is tidied twice on one core. The 5,000 levels take 0.8 s and 400 MB.

## For programmers
A change has to pass `stet prove --thorough`, and then `stet test --thorough --scripts`. Each module's tests are beside it, those of the whole command are in src/end_to_end/, and the scripts in test/ run the built program.

src/main.stet reads the options, and src/pipeline.stet shares the files' batches among the cores. It gets them from src/large_file.stet or src/stream.stet, and has src/tidy.stet do the work on each. Then src/ledger.stet prints the results in order, and keeps count of them.

The rules have the same numbers here, in NOTES.md and in the code's comments. NOTES.md goes on to rules 11 to 14, which are at most partly proved.

| Rule | Its claims are on | In |
|-|-|-|
| 1 to 5 | `Tidier.tidy` | src/tidy.stet |
| 6 | `levels_are_drawn_alike` and `levels_leak_alike` | src/level_rules.stet |
| 7 | `tabs_are_read_as_spaces` | src/rules.stet |
| 8 | `own_symbols_are_read_as_usual` | src/rules.stet |
| 9 | `tidying_again_changes_nothing` and `Tidier.would_change` | src/rules.stet and src/tidy.stet |
| 10 | `walls_are_drawn_in_ascii` and `Tidier.tidy` | src/rules.stet and src/tidy.stet |

The claims' terms are defined in src/rules.stet and the four files src/*_rules.stet. Those and the tests' plain versions look like copies of the code, and are kept apart from it so that one slip can't change both. The lemmas in src/proofs/ can be skipped.

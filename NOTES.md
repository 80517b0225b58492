# Notes

## Open questions
None.

## Rules that must always hold
1. Every wall gets the piece that a plain cell-by-cell version gives it, even at the map's edges and on rows of uneven length.
2. Only my walls change. Everything else, including every tab and every comment, stays as I typed it, where I typed it.
3. Each leak that's reported points to a real gap.
4. A sealed room is never flagged.
5. No leaking room is missed: once I've closed the reported gaps, the map is sealed.
6. A level comes out the same alone as it does in a collection of thousands, if neither file is refused.
7. A map with tabs gets the same pieces and the same report as that map with each tab typed out as spaces.
8. A refused file is never printed, even in part, and never passes as sealed.
9. With any key, I get the same report as for that map retyped in the usual symbols, and every wall that joins something gets the same piece.
10. My doors, floors, blanks and things come out as the very symbols that I typed.
11. Tidying a file's result again, with the same key and style, changes nothing.
12. In the `ascii` style, every wall comes out as one ASCII character.
13. A map gets the same report in every style.
14. Appending to a file that the tool itself reads never makes it grow without end.
15. With both streams together, nothing but the map is ever on a map's row.
16. A file with walls and no floor never passes in silence, and a file with floor never gets that warning.

## Other rules
- A symbol that the key names has that meaning in place of its usual one. Every other character keeps its own, and so does all that's beyond ASCII.
- A key is refused, before any map is read, if it gives a symbol two meanings, has an empty value, or names `;` or anything that isn't ASCII from space to `~`. So is one that changes the meaning of `-`, `|`, `.` or a space.
- A key's option takes the next argument as its symbols, even one that starts with a dash. So `--wall '-+'` works, and `--wall --check` names five walls.
- `+` is read as a door, and never a corner, unless the key says otherwise. That goes for one that the `ascii` style drew, too.
- The `ascii` style draws a straight piece as `-` or `|`, and every corner, T and crossing as `+`.
- If tidying a file's result again would change it, none of its maps is printed. That's explained, its leaks are still reported, the other files are still done, and the exit code is 2. Only the maps count, so a result is printed even if its corners would be reported as leaks.
- Leaks don't pass diagonally.
- Walls that lie side by side join only where one of them ends.
- The outside is what can be reached from beyond the map's edge. Blank space that's closed in, even by a frame around the level, isn't the outside.
- Text that isn't a comment is part of the map.
- Box characters outside the four box styles aren't walls.
- A wall with one neighbor is a straight piece that points at it. A wall that joins nothing keeps the direction that it was typed in. If it was typed as a symbol of my own, it has none, and stays as it is.
- A Unicode space, or any ASCII control character but a tab, is one blank cell. It can't indent a comment, and nor can `#` or a symbol that the key makes blank.
- A word with no floor, wall or door in it and a blank at each end is a label, and counts as blank. Any other unknown symbol stands on the floor. An area with no floor symbol isn't a room, and is never flagged.
- Apart from a tab's, a cell is one Unicode code point, even a wide character or a combining accent, or one byte that isn't UTF-8. A byte-order mark is kept, and takes up no cell.
- Several files are printed one after another, each starting on a new line, with no empty line between them. One that can't be read is reported, and the rest are still done. If it fails partway, the rooms that were reported from it are counted.
- If a printed map's last line has no newline, the next report line or message has a line break before it, on standard error. If another file follows, standard output still gets its newline after that, so the two streams together show an empty line.
- A file is read up to the size that it has when it's opened, so one that comes after others can include what the run has appended by then. If the maps or the report go to the file that is standard input, and that's partly read, named again or open for writing too, just what was left of it when the run started is read.
- A refused pipe is read no further, unless a later operand is the same pipe, as in `walltidy - -` or `walltidy - /dev/stdin`. Then the rest of it is read and discarded, so the run waits for it to end.
- If the report can't be written to standard error, the maps are still finished, and the exit code is 2. It isn't trouble if the report's reader just went away.

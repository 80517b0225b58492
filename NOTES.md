# Notes

## Open questions
None.

## Rules that must always hold
README.md and the comments in src/ use these same numbers.
1. Every wall gets the piece that a plain cell-by-cell version gives it, even at the map's edges and on rows of uneven length.
2. Only my walls change. Everything else stays as the very symbol that I typed, where I typed it. That goes for every tab and every comment, and for my own doors, floors, blanks and things.
3. Each leak that's reported points to a real gap.
4. A sealed room is never flagged.
5. No leaking room is missed: once I've closed the reported gaps, the map is sealed.
6. A level comes out the same alone as it does in a collection of thousands, if neither file is refused.
7. A map with tabs gets the same pieces and the same report as that map with each tab typed out as spaces.
8. With any key, I get the same report as for that map retyped in the usual symbols, and every wall that joins something gets the same piece.
9. Tidying a file's result again, with the same key and style, changes nothing.
10. A map gets the same report in every style, and in the `ascii` style, every wall comes out as one ASCII character.
11. A refused file is never printed, even in part, and never passes as sealed.
12. A file with walls and no floor never passes in silence, and a file with floor never gets that warning.
13. With both streams together, nothing but the map is ever on a map's row.
14. Appending to a file that the tool itself reads never makes it grow without end.

## Other rules
- A key's option takes the next argument as its symbols, even one that starts with a dash. So `--wall '-+'` works, and `--wall --check` names five walls.
- A wall with one neighbor is a straight piece that points at it.
- A word with no floor, wall or door in it and a blank at each end is a label, and counts as blank. Any other unknown symbol stands on the floor.
- Apart from a tab's, a cell is one Unicode code point, or one byte that isn't UTF-8. A byte-order mark is kept, and takes up no cell.
- A Unicode space, or any ASCII control character but a tab, is one blank cell, and can't indent a comment.
- Each file's maps start on a new line. So if a map has no last newline and another file follows, standard output gets a newline after any line break on standard error, and the two streams together show an empty line.
- A file that's withheld or can't be read is reported, and the rest are still done. If it fails partway, the rooms that were reported from it are counted.
- Only a change to its maps gets an `ascii` result withheld. It's printed even if its corners would be reported as leaks.
- A file is read up to the size that it has when it's opened, so one that comes after others can include what the run has appended by then. If the maps or the report go to the file that is standard input, and that's partly read, named again or open for writing too, just what was left of it when the run started is read.
- A refused pipe is read no further, unless a later operand is the same pipe under any name, as in `walltidy - /dev/stdin`. Then the rest of it is discarded.
- If the report can't be written to standard error, the maps are still finished, and the exit code is 2. It isn't trouble if the report's reader just went away.

# Notes

## Open questions
- **Is `+` a door or a corner?** It's a door, as in Rogue, since the spec's maps have only dashes, bars and dots. A map typed as `+--+` keeps its `+` corners, and is still checked for leaks correctly.
- **Can a leak pass diagonally?** No. A room that only lacks a corner is sealed.
- **Should two walls that lie side by side be joined at every cell?** No, since that draws a ladder. They're joined only where one of them ends.
- **Is a blank that's closed in, such as a pit or a courtyard, "the outside"?** No. The outside is what can be reached from beyond the map's edge.

## Rules that must always hold
1. Every wall gets the piece that a plain cell-by-cell version gives it, even at the map's edges and on rows of uneven length.
2. Only my walls change. Everything else stays as I typed it, where I typed it.
3. Each leak that's reported points to a real gap.
4. A sealed room is never flagged.
5. No leaking room is missed: once I've closed the reported gaps, the map is sealed.
6. A level comes out the same alone as it does in a collection of thousands.

## Other rules
- A wall with one neighbor is a straight piece that points at it. A wall that joins nothing keeps the direction that it was typed in.
- A tab, any other ASCII control character or a Unicode space is one blank cell. Tabs aren't expanded.
- A word with no dot, wall or door in it and a blank at each end is a label, and counts as blank. Any other unknown symbol stands on the floor. An area with no dot isn't a room, and is never flagged.
- A cell is one Unicode code point, however wide it's shown, or one byte that isn't UTF-8. A byte-order mark is kept, and takes up no cell.
- Several files are printed one after another, each starting on a new line. One that can't be read is reported, and the rest are still done.

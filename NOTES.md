# Notes

## Open questions
- **Is `+` a door or a corner?** It's a door, as in Rogue, since the spec's maps have only dashes, bars and dots. A map typed as `+--+` keeps its `+` corners, and is still checked for leaks correctly.
- **Can a leak pass diagonally?** No. A room that only lacks a corner is sealed.
- **Should two walls that lie side by side be joined at every cell?** No, since that draws a ladder. They're joined only where one of them ends.
- **Is a blank that's closed in, such as a pit or a courtyard, "the outside"?** No. The outside is what can be reached from beyond the map's edge. So a level with a frame of walls around it never leaks, however many walls its rooms lack. The alternative is to flag floor beside any blank, which flags pits too.
- **Should cells line up as they're shown?** They don't: a tab, a wide character and a combining accent are one cell each. So a room that looks sealed is flagged if one row is indented with a tab and the rest with spaces, and an emoji in a room can give it the wrong corners. The alternative is to count columns as a terminal does, with some width for a tab.
- **Should text that isn't a comment be left alone?** It's part of the map. The title `Level 1. Orc-hold` is flagged as a room and has its dash redrawn, even after an indented `;`. A title that touches a wall counts as floor, so a gap beside it is reported around the title. The alternative is to guess which words are prose, and monsters are letters too.
- **Should other box characters, such as `╤` and `╌`, be walls?** Only the four styles' pieces are, so a room with `╤` in its outer wall is flagged. If they were walls, they'd be redrawn as ordinary ones.
- **Should UTF-16, or lines that end in CR alone, be read or refused?** They're taken for UTF-8 with LF or CR LF, and there's no warning. UTF-16 comes out garbled. A file with only CRs is one row, so if it starts with a comment it passes unchecked.

## Rules that must always hold
1. Every wall gets the piece that a plain cell-by-cell version gives it, even at the map's edges and on rows of uneven length.
2. Only my walls change. Everything else stays as I typed it, where I typed it.
3. Each leak that's reported points to a real gap.
4. A sealed room is never flagged.
5. No leaking room is missed: once I've closed the reported gaps, the map is sealed.
6. A level comes out the same alone as it does in a collection of thousands.

## Other rules
- A wall with one neighbor is a straight piece that points at it. A wall that joins nothing keeps the direction that it was typed in.
- A tab, any other ASCII control character or a Unicode space is one blank cell. Tabs aren't expanded.
- A word with no dot, wall or door in it and a blank at each end is a label, and counts as blank. Any other unknown symbol stands on the floor. An area with no dot isn't a room, and is never flagged.
- A cell is one Unicode code point, however wide it's shown, or one byte that isn't UTF-8. A byte-order mark is kept, and takes up no cell.
- Several files are printed one after another, each starting on a new line. One that can't be read is reported, and the rest are still done. If it fails partway, the rooms that were reported from it are counted.
- If the report can't be written to standard error, the maps are still finished, and the exit code is 2. It isn't trouble if the report's reader just went away.

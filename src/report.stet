// Words the report. Each line starts with FILE:LINE:COLUMN, which editors can jump to.
import ./leaks { Leak }

// The leaks were found in a part of the file that has `lines_before` lines before it.
pub fn describe(file_name: Str, lines_before: Int, leaks: [Leak]) -> Text {
  var text = ""
  for leak in leaks {
    room = "{lines_before + leak.room.line}:{leak.room.column}"
    for gap in leak.gaps {
      text.add("{file_name}:{lines_before + gap.start.line}:{gap.start.column}: ")
      text.add("the room at {room} is open to the {gap.side.name}")
      if gap.width > 1 { text.add(" for {gap.width} cells") }
      text.push('\n')
    }
  }

  text
}

pub fn summary(leaking_rooms: Int) -> Text {
  if leaking_rooms == 1 { "1 room leaks\n" } else { "{leaking_rooms.with_commas()} rooms leak\n" }
}

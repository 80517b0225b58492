// Words the report. Each line starts with FILE:LINE:COLUMN, which editors can jump to.
import ./leaks { Leak }

pub fn describe(file_name: Str, leaks: [Leak]) -> Text {
  var text = ""
  for leak in leaks {
    for gap in leak.gaps {
      text.add("{file_name}:{gap.start.line}:{gap.start.column}: ")
      text.add("the room at {leak.room.line}:{leak.room.column} is open to the {gap.side.name}")
      if gap.width > 1 { text.add(" for {gap.width} cells") }
      text.push('\n')
    }
  }

  text
}

pub fn summary(leaking_rooms: Int) -> Text {
  if leaking_rooms == 1 { "1 room leaks\n" } else { "{leaking_rooms.with_commas()} rooms leak\n" }
}

// The maps that the tests in this folder share, and the messages that they expect.

pub const sealed = "---\n|.|\n---\n"
pub const sealed_tidy = "┌─┐\n│.│\n└─┘\n"
pub const leaky = "--  -\n|...|\n|...\n-----\n"
pub const leaky_tidy = "┌─  │\n│...│\n│...\n└────\n"
pub const leaky_report = """
  leaky:2:3: the room at 2:2 is open to the north for 2 cells
  leaky:3:4: the room at 2:2 is open to the east

  """

// With + as neither a wall nor a door, this map's ascii result is withheld.
pub const twin_rooms = "--------\n|..||..|\n--------\n"

pub const not_utf8 = "it looks like UTF-16 or binary data, so save it as UTF-8"
pub const lone_cr = "lines can't end in CR alone, so save it with LF or CR LF"

pub fn no_floor(name: Str) -> Text {
  "walltidy: {name}: no floor was found, so no room was checked\n"
}

pub fn withheld(name: Str) -> Text {
  "walltidy: {name}: not printed, since with + as neither a wall nor a door, "
    + "tidying again would change it\n"
}

// What the claims mean by a file that would be misread. As with src/rules.stet, none of this is
// compiled, and it calls none of the program's code.

// The first line is all that comes before the first LF, or the whole file if it has none.
pub spec fn first_line(file: [u8]) -> [u8] {
  file[..file.find_where(byte => byte == '\n') else file.size]
}

pub spec fn is_not_utf8(line: [u8]) -> Bool {
  (line.size >= 2 and (line[0], line[1]) is (0xFF, 0xFE) | (0xFE, 0xFF))
    or any at in 0..line.size { line[at] == 0 }
}

pub spec fn has_lone_cr(line: [u8]) -> Bool {
  any at in 1..line.size { line[at - 1] == '\r' and line[at] != '\r' }
}

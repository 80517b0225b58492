// Decides from a file's first line whether the file would be misread, and so has to be refused.
// The claims here are the proved part of rule 11.
import ./file_rules

must only panic explicitly

pub table FileRefusal | message: LogLine {
  not_utf8            | "it looks like UTF-16 or binary data, so save it as UTF-8"
  lone_cr             | "lines can't end in CR alone, so save it with LF or CR LF"
}

// What's known of the first line so far. The line isn't kept, since it may be all of a huge file.
pub type FirstLine {
  pub readonly refusal: FileRefusal? = none,
  has_ended: Bool = false,
  first_two: List<u8> = [],
  ends_with_cr: Bool = false,
  // All of the file that has been added.
  pub readonly file: ProofOnly<List<u8>> = proof_only([]),
}
  claim @refusal == refusal_for(file_rules.first_line(@file))
  claim @has_ended == (file_rules.first_line(@file).size < @file.size)
  claim @first_two == @file[..min(file_rules.first_line(@file).size, 2)]
  claim @ends_with_cr == (file_rules.first_line(@file).last() == '\r')

pub spec fn refusal_for(line: [u8]) -> FileRefusal? {
  if file_rules.is_not_utf8(line) { return FileRefusal.not_utf8 }
  if file_rules.has_lone_cr(line) { FileRefusal.lone_cr } else { none }
}

pub fn FirstLine.new() -> FirstLine {
  claim result.file.size == 0

  FirstLine {}
}

// Takes the next piece of the file.
pub fn FirstLine.add(edit self, chunk: [u8]) {
  claim @file == old @file + chunk
  claim if (old self).is_decided() { @is_decided() and @refusal == old @refusal }

  @file = proof_only(@file + chunk)
  if @has_ended { return }
  more = chunk[..chunk.find_or_end('\n')]
  @has_ended = more.size < chunk.size
  if more.is_empty() { return }

  @first_two.extend(more.first_items(2 - @first_two.size))
  if @first_two is [0xFF, 0xFE] | [0xFE, 0xFF] or more.find(0) is not none {
    @refusal = :not_utf8
  } else if @refusal is none and ((@ends_with_cr and more[0] != '\r') or has_lone_cr(more)) {
    @refusal = :lone_cr
  }

  @ends_with_cr = more.last() == '\r'
}

// Says that no more of the file can change the answer. After a lone CR, a zero byte still could.
pub fn FirstLine.is_decided(self) -> Bool { @has_ended or @refusal is some(:not_utf8) }

fn has_lone_cr(line: [u8]) -> Bool {
  claim result == file_rules.has_lone_cr(line)

  line.skip(line.find_or_end('\r'), "\r") < line.size
}

// The special cases that arise when one pipe or file has two uses in a run. A path of none stands
// for standard input.
//
// - A refused pipe is named again, as in `walltidy - -`. What's left of it would pass for a new
//   file.
// - Standard input is a file that the run appends to. The run would read its own output without
//   end.
import io
import system { Stdin }

// Returns none if there's nothing to describe, or it can't be looked at.
fn stat_of(path: Path?) -> io.Stat? {
  io.stat(path else "/dev/stdin") catch _ { none }
}

// Reads a refused pipe to its end, if a later operand could be the same pipe. Otherwise it's left
// unread, since it may never end.
pub fn discard_if_named_again(edit reader: io.Reader, path: Path?, later: [Path?]) {
  if reader.size() is not none or not later.any(other => may_share_pipe(path, other)) { return }
  while reader.fill(1) > 0 { reader.skip(reader.buffered().size) }
}

fn may_share_pipe(path: Path?, later: Path?) -> Bool {
  match (stat_of(path), stat_of(later)) {
    (some(own), some(other)) => own.is_same_file(other)
    (none, some(other)) => other.kind is not :file | :folder
    (_, none) => later is none
  }
}

// Returns the size of standard input, if the run reads it and it's a file that the run prints to.
// This has to be asked before anything is printed.
pub fn stdin_size_if_appended_to(paths: [Path?]) -> Int? {
  if paths.all(path => path is not none) { return none }
  stdin = try stat_of(none)
  if stdin.kind is not :file { return none }
  outputs = [stat_of("/dev/stdout"), stat_of("/dev/stderr")]
  if outputs.any(output => output is some(stat) and stat.is_same_file(stdin)) {
    stdin.size
  } else {
    none
  }
}

// Returns a reader that won't go on into what this run appends, and any file that has to be kept
// open for it to work. `stdin_end` comes from `stdin_size_if_appended_to`.
//
// A file's reader stops at the size that the file had. But once standard input has been partly
// read, or if it's open for writing too, its reader is like a pipe's. So that one is made to stop.
pub fn open_reader(path: Path?, stdin_end: Int?) -> (io.Reader, io.File?) {
  if path is none and stdin_end is some(end) and Stdin.stat_file() is :stream {
    file = io.open("/dev/stdin")
    at = stdin_position(file)
    return (file.reader(at, max(end - at, 0)), file)
  }

  (io.reader_or_stdin(path), none)
}

// Standard input can't be asked how far into its file it is, so this counts what's left of it.
fn stdin_position(file: io.File) -> Size {
  size = file.size()
  var at: Int = size
  while at >= 0 and io.read_stdin_chunk() is some(chunk) { at -= chunk.size }
  if at < 0 or file.size() != size { fail file.error(:busy) }
  at
}

// Opens regular files of several parts, which can be read in any order, by any core.
import io
import system { Stdin }
import ./batches { usual_size }
import ./failure { Failure }
import ./first_line { FirstLine, FileRefusal }

// One that failed as it was opened is kept with the others, so that it's reported in its turn.
pub type LargeFile = readable(file: io.File, size: Size) | failed(Failure)

// Large files that come together are shared out together, since stopping and starting the cores
// takes as long as tidying many megabytes. This many are open at once.
const max_open_files = 32

// Opens the files, up to the first that isn't a regular file of several parts. That one is left to
// be read as a stream, which also reports any trouble with it. A path of none is standard input.
pub fn open_leading(paths: [Path?]) -> List<LargeFile> {
  var found = List<LargeFile>()
  for path in paths.first_items(max_open_files) {
    large = open_if_large(path) catch _ { break }
    found.push(large else break)
  }

  found
}

fn open_if_large(path: Path?) -> LargeFile? {
  if (try regular_size(path)) <= usual_size { return none }
  file = if path is some(named) { io.open(named) } else { try io.open_stdin() }

  // This trouble can't be left to a stream, since opening standard input has used it up.
  refusal = refusal_of(file) catch cause { return LargeFile.failed(:unreadable(cause)) }
  if refusal is some(reason) { return LargeFile.failed(:refused(reason)) }
  size = file.size()
  LargeFile.readable(file, size)
}

// Returns none for a pipe, or anything else that isn't a regular file.
fn regular_size(path: Path?) -> Int? {
  stat = if path is some(named) {
    try io.stat(named)
  } else {
    :ok(redirected) = Stdin.stat_file() else return none
    redirected
  }

  if stat.kind is :file { stat.size } else { none }
}

fn refusal_of(file: io.File) -> FileRefusal? {
  var line = FirstLine.new(), at: Size = 0
  while not line.is_decided() and file.next_at(edit at) is some(chunk) { line.add(chunk) }
  line.refusal
}

// Every file has a last part, even if it has nothing to read.
pub fn LargeFile.is_last_part(self, number: Size) -> Bool {
  match self {
    :readable(_, size) => (number + 1) * usual_size >= size
    :failed(_) => true
  }
}

// Reads the batch that starts in one part, and returns where it starts and ends in `buffer`.
pub fn LargeFile.read_part(self, number: Size, edit buffer: List<u8>) -> (Size, Size) {
  match self {
    :failed(failure) => fail failure
    :readable(_, 0) => (0, 0)  // It was emptied as it was being opened.
    :readable(file, size) => batches.read_part(
      number,
      usual_size,
      size,
      edit buffer,
      (at, edit into) => {
        // As with a stream, it's an error for the file to get shorter while it's being read.
        if file.read_at(at, edit into) < into.size { fail file.error(:busy) }
      },
    ) catch cause {
      fail Failure.unreadable(cause)
    }
  }
}

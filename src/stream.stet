// Reads batches from input that's read in order, such as a pipe or a small file.
import io
import ./batches { Splitter }
import ./failure { Failure }
import ./first_line { FirstLine }
import ./same_file

// A failure just ends the stream, since a fold that fails would drop the count of what it printed.
pub type Stream {
  path: Path?,
  reader: io.Reader,
  // The reader may need this to stay open.
  file: io.File?,
  first_line: FirstLine,
  splitter: Splitter,
  pub readonly has_ended: Bool = false,
  pub readonly failure: Failure? = none,
}

// A path of none is standard input. `stdin_end` comes from `same_file.stdin_size_if_appended_to`.
pub fn Stream.open(path: Path?, stdin_end: Int?, min_batch_size: Size) -> Stream {
  (reader, file) = same_file.open_reader(path, stdin_end)
  Stream { path, reader, file, first_line: FirstLine.new(), splitter: Splitter.new(min_batch_size) }
}

// Returns none once the stream has ended or failed.
pub fn Stream.next_batch(edit self) -> List<u8>? {
  @read_batch() catch cause {
    @has_ended = true
    @failure = :unreadable(cause)
    none
  }
}

fn Stream.read_batch(edit self) -> List<u8>? {
  while not @has_ended and @reader.fill(1) > 0 {
    @first_line.add(@reader.buffered())
    is_refused = @first_line.refusal is not none
    if is_refused and @first_line.is_decided() { break }
    batch = if is_refused { none } else { @splitter.add(@reader.buffered()) }
    @reader.skip(@reader.buffered().size)

    // No batch is complete before the first line is.
    if batch is not none { return batch }
  }

  @has_ended = true
  refusal = @first_line.refusal else return @splitter.finish()
  @failure = :refused(refusal)
  none
}

// Keeps the rest of a refused pipe from being read by any of the `later` operands.
pub fn Stream.discard_if_refused(edit self, later: [Path?]) {
  if @failure is not some(:refused(_)) { return }

  // If this fails too, the refusal is still the trouble to report.
  same_file.discard_if_named_again(edit @reader, @path, later) catch _ {}
}

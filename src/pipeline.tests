import system { Disk, FakeDisk, FakeLog, FakeStdout, Fs, Stdin, Stdout }
import unix { FileControl, FileInfo }
import ./batches { long_title }
import ./spares { Shelf }

// A pipe that fails where it should have ended.
shared type BrokenPipe { input: List<u8> }

BrokenPipe is Stdin {
  fn read(edit self, max_bytes: Int) -> Stdin.read {
    if @input.is_empty() { return :failed(:other) }
    rest = @input.split_off(min(max_bytes, @input.size))
    :ok(replace(edit @input, rest))
  }

  fn read_into(edit self, edit into: [u8]) -> Stdin.read_into {
    :ok(bytes) = @read(into.size) else return :failed(:other)
    into[..bytes.size].copy_from(bytes)
    :ok(bytes.size)
  }

  fn open_file(self) -> Stdin.open_file { :stream }
  fn stat_file(self) -> Stdin.stat_file { :stream }
}

with Spares = Shelf.new(), Stdout = FakeStdout.new(), Log = FakeLog.new()
with Fs, Disk, FileInfo, FileControl = FakeDisk.new()

fn check_stdin() -> Ledger {
  job = Job { key: Key.empty(), mode: :check_only }
  tidy_files(job, [Input { path: none, name: "stdin" }], Printer.new(report_to: :stdout))
}

test "wherever a pipe fails, each room that was reported is counted"
    with Stdin = BrokenPipe { input: [] } {
  // Each level has one gap, and two make a batch.
  levels = each(0..10)
  level = long_title(batches.usual_size / 2) + "---\n|.\n---\n"
  Stdin.input = level.repeat(levels).into_bytes()
  ledger = check_stdin()
  reported = Stdout.out.count(byte => byte == '\n')
  expect ledger.leaking_rooms == reported and reported >= levels - 2
  expect ledger.has_trouble() and Log.lines.size == 1
}

test "a pipe that fails before any floor is found isn't warned of as well"
    with Stdin = BrokenPipe { input: [] } {
  level = long_title(batches.usual_size / 2) + "---\n"
  Stdin.input = level.repeat(each(1, 3, 9)).into_bytes()
  ledger = check_stdin()
  expect ledger.has_trouble() and Log.lines.size == 1 and not Log.lines[0].contains("floor")
}

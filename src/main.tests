// The tests of the whole command are in src/end_to_end/, with a file for each subject. This has
// what needs main's private names.
import system { Disk, FakeDisk, FakeLog, FakeStdin, FakeStdout, Fs, FsError, Stdin, Stdout }
import unix { FakeStderr, FileControl, FileInfo, Stderr }
import server/scenarios
import ./batches { long_title }
import ./end_to_end/samples { leaky, leaky_tidy, sealed }

// Runs `scene` on a simulated machine that has the real main. Its disk starts with `files`.
pub fn with_tool(files: [(Str, [u8])] = [("sealed", sealed), ("leaky", leaky)], scene: fn()) {
  scenarios.run(main, autostart: false, files: files, scene)
}

test "whichever write of the report fails, the maps are finished and the exit code says so"
    with Stdin = FakeStdin.new(""),
      Stdout = FakeStdout.new(),
      Stderr = FakeStderr.new(),
      Log = FakeLog.new(),
      Fs, Disk, FileInfo, FileControl = FakeDisk.new(),
      Spares = Shelf.new() {
  // There's a write for each of the three batches, and one for the count.
  title = long_title(batches.usual_size)
  Stdin.input = (title + leaky).repeat(3).into_bytes()
  for _ in 0..each(0..4) { Stderr.write.answer_next(:done) }
  reason = each(FsError.full, FsError.other, FsError.closed)
  Stderr.write.answer_next(:failed(reason))

  // A reader that went away, as with `| head`, didn't want the rest.
  expect run(Options { files: [], check: false }) == if reason is :closed { 1 } else { 2 }
  expect Stdout.out == (title + leaky_tidy).repeat(3).bytes
}

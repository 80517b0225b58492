// These tests run the real main on a simulated machine.
import system { Disk, FakeDisk, FakeLog, FakeStdin, FakeStdout, Fs, FsError, Stdin, Stdout }
import tasks
import unix { FakeStderr, FileControl, FileInfo, Stderr }
import server/scenarios { CommandResult, main_host, run_command, start_command }
import ./batches { long_title }
import ./end_to_end/samples {
  leaky, leaky_report, leaky_tidy, lone_cr, no_floor, not_utf8, sealed, sealed_tidy, twin_rooms,
  withheld,
}
import ./plain
import ./random_maps

// The disk starts with `files`, which are `sealed` and `leaky` unless a test needs others.
pub fn with_tool(files: [(Str, [u8])] = [("sealed", sealed), ("leaky", leaky)], scene: fn()) {
  scenarios.run(main, autostart: false, files: files, scene)
}

test "a file with no last newline doesn't push the next one aside" with scenarios {
  with_tool(() => {
    expect run_command("- sealed", input: "|").stdout == "│\n" + sealed_tidy
    expect run_command("sealed -", input: "|").stdout == sealed_tidy + "│"
  })
}

test "a file that can't be read is reported, and the others are still done" with scenarios {
  with_tool(() => {
    expect run_command("x sealed") == CommandResult {
      exit_code: 2,
      stdout: sealed_tidy,
      stderr: "walltidy: \"x\": no such file or folder\n",
    }
  })
}

test "a missing file and an empty one add no line between the other files' maps" with scenarios {
  (open, cell) = ("---\n|. \n---", "---\n|.|\n---")
  with_tool(files: [("open.txt", open), ("empty.txt", ""), ("cell.txt", cell)], () => {
    expect run_command("open.txt missing.txt empty.txt cell.txt") == CommandResult {
      exit_code: 2,
      stdout: "┌──\n│. \n└──\n┌─┐\n│.│\n└─┘",
      stderr: "\nopen.txt:2:2: the room at 2:2 is open to the east\n"
        + "walltidy: \"missing.txt\": no such file or folder\n"
        + "\n1 room leaks\n",
    }
  })
}

test "a reader that goes away ends the tool with 141" with scenarios {
  with_tool(() => {
    process = start_command("sealed")
    process.close_output()
    expect process.wait_for_exit(1m) == 141
  })
}

test "a collection that several cores share comes out in order" with scenarios {
  // With this title, there are more batches than outputs to hold them.
  title = long_title(batches.usual_size * 3 / 4)
  var expected = ""
  for level in 0..12 {
    (room, line) = ("the room at {5 * level + 3}:2", 5 * level)
    expected.add("NAME:{line + 3}:3: {room} is open to the north for 2 cells\n")
    expected.add("NAME:{line + 4}:4: {room} is open to the east\n")
  }

  typed = (title + leaky).repeat(12)
  with_tool(files: [("levels", typed)], () => {
    for (name, result) in [
      ("levels", run_command("levels")),
      ("stdin", run_command("", input: typed)),
    ] {
      expect result == CommandResult {
        exit_code: 1,
        stdout: (title + leaky_tidy).repeat(12),
        stderr: expected.replace("NAME", name) + "12 rooms leak\n",
      }
    }
  })
}

test "levels that come one at a time are printed before the input ends" with scenarios {
  // The 300 levels come to a batch and a half.
  title = long_title(batches.usual_size / 200)
  with_tool(() => {
    process = start_command("")
    for _ in 0..300 {
      process.type_text(title + sealed)
      _ = tasks.sleep(1s)
    }

    expect process.stdout().starts_with(title + sealed_tidy)
    process.close_input()
    expect process.wait_for_exit(1m) == 0
    expect process.stdout() == (title + sealed_tidy).repeat(300)
  })
}

test "large files that are shared out together each start afresh" with scenarios {
  title = long_title(batches.usual_size)
  (typed, tidied) = (title + leaky + "\n|", title + leaky_tidy + "\n│")
  report =
    leaky_report.replace("leaky:3", "big:4").replace("leaky:2", "big:3").replace("2:2", "3:2")
  with_tool(files: [("big", typed), ("sealed", sealed)], () => {
    expect run_command("big big x big sealed big") == CommandResult {
      exit_code: 2,
      stdout: [tidied, tidied, tidied, sealed_tidy + tidied].join("\n"),
      stderr: report.repeat(2)
        + "walltidy: \"x\": no such file or folder\n"
        + report.repeat(2)
        + "\n4 rooms leak\n",
    }
  })
}

test "whichever file call fails, the report covers just the maps that are printed" with scenarios {
  set_time_limit(120s)
  level = long_title(batches.usual_size / 2) + leaky
  calls_that_work = each(0..16)
  with_tool(files: [("big", level.repeat(5)), ("leaky", leaky)], () => {
    main_host().edit_disk(disk => { disk.failing_calls = [calls_that_work] })
    result = run_command("big leaky")
    rooms = result.stdout.count(leaky_tidy)
    expect result.stderr.count("open to the east") == rooms
    expect result.stderr.ends_with("\n" + report.summary(rooms))
    expect result.exit_code == if rooms == 6 { 1 } else { 2 }
  })
}

test "whichever write of the report fails, the maps are finished and the exit code says so"
    with Stdin = FakeStdin.new(""),
      Stdout = FakeStdout.new(),
      Stderr = FakeStderr.new(),
      Log = FakeLog.new(),
      Fs, Disk, FileInfo, FileControl = FakeDisk.new(),
      Spares = Shelf.new() {
  // There's a write for each of the three batches, and one for the count.
  title = long_title(batches.usual_size)
  Stdin.input = (title + leaky).repeat(3).into_bytes()
  for _ in 0..each(0..4) { Stderr.write.answer_next(:done) }
  reason = each(FsError.full, FsError.other, FsError.closed)
  Stderr.write.answer_next(:failed(reason))

  // A reader that went away, as with `| head`, didn't want the rest.
  expect run(Options { files: [], check: false }) == if reason is :closed { 1 } else { 2 }
  expect Stdout.out == (title + leaky_tidy).repeat(3).bytes
}

// Words one of the plain version's gaps as the tool would, if its level came after some lines.
fn report_line(name: Str, lines_before: Int, gap: plain.Gap) -> Text {
  room = "{lines_before + gap.room.0}:{gap.room.1}"
  start = "{lines_before + gap.start.0}:{gap.start.1}"
  length = if gap.width == 1 { "" } else { " for {gap.width} cells" }
  "{name}:{start}: the room at {room} is open to the {gap.side}{length}\n"
}

test "each level of a collection comes out as the plain version has it alone" (
  seeds: [u32; 5],
  is_piped: Bool,
) with scenarios {
  set_time_limit(120s)
  name = if is_piped { "stdin" } else { "levels" }
  var typed = "", maps = "", gaps = List<Text>(), rooms = Set<(Int, (Int, Int))>()
  var has_wall = false, has_floor = false
  for n, seed in seeds {
    // The long titles put the levels in different batches, and the ends of batches anywhere.
    half = batches.usual_size / 2
    comment = "; é{"x".repeat(half + Int(seed) % half)}\n"
    title = if n % 2 == 0 { comment } else if n == 1 { "\r\n" } else { " \t\n" }
    level = random_maps.scribble(seed, "---|||+...  @é┼\u{FEFF}\u{A0}") + "\n"
    lines_before = typed.count("\n") + 1
    for gap in plain.leaks(level) {
      gaps.push(report_line(name, lines_before, gap))
      rooms.add((n, gap.room))
    }

    if plain.Plan.new(level).has(:wall) { has_wall = true }
    if plain.Plan.new(level).has(:floor) { has_floor = true }
    typed.add(title + level)
    maps.add(title + plain.redraw(level, "heavy"))
  }

  with_tool(files: [("levels", typed)], () => {
    result = if is_piped {
      run_command("-s heavy", input: typed)
    } else {
      run_command("-s heavy levels")
    }

    expect result == CommandResult {
      exit_code: u8(Int(not rooms.is_empty())),
      stdout: maps,
      stderr: gaps.join("")
        + (if has_wall and not has_floor { no_floor(name) } else { "" })
        + if rooms.is_empty() { "" } else { report.summary(rooms.size) },
    }
  })
}

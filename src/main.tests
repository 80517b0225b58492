// These tests run the real main on a simulated machine.
import system { Disk, FakeDisk, FakeLog, FakeStdin, FakeStdout, Fs, FsError, Stdin, Stdout }
import tasks
import unix { FakeStderr, FileControl, FileInfo, Stderr }
import server/scenarios { CommandResult, main_host, run_command, start_command }
import ./batches { long_title }
import ./end_to_end/samples {
  leaky, leaky_report, leaky_tidy, lone_cr, no_floor, not_utf8, sealed, sealed_tidy, twin_rooms,
  withheld,
}
import ./plain
import ./random_maps

// The disk starts with `files`, which are `sealed` and `leaky` unless a test needs others.
pub fn with_tool(files: [(Str, [u8])] = [("sealed", sealed), ("leaky", leaky)], scene: fn()) {
  scenarios.run(main, autostart: false, files: files, scene)
}

test "it redraws files, or standard input" with scenarios {
  with_tool(() => {
    expect run_command("sealed") == CommandResult { stdout: sealed_tidy }
    expect run_command("", input: sealed) == CommandResult { stdout: sealed_tidy }
    expect run_command("- sealed", input: "|\n")
      == CommandResult { stdout: "│\n" + sealed_tidy, stderr: no_floor("stdin") }
    expect run_command("- sealed", input: sealed_tidy).stdout == sealed_tidy + sealed_tidy
    expect run_command("", input: "") == CommandResult {}
  })
}

test "a file with no last newline doesn't push the next one aside" with scenarios {
  with_tool(() => {
    expect run_command("- sealed", input: "|").stdout == "│\n" + sealed_tidy
    expect run_command("sealed -", input: "|").stdout == sealed_tidy + "│"
  })
}

test "leaks are reported beside the map" with scenarios {
  with_tool(() => {
    expect run_command("leaky")
      == CommandResult { exit_code: 1, stdout: leaky_tidy, stderr: leaky_report + "1 room leaks\n" }
  })
}

test "the report starts on a new line after a map that has no last newline" with scenarios {
  (a, b) = ("---\n|. \n---\n", "---\n|.|\n---")
  with_tool(files: [("a.txt", a), ("b.txt", b)], () => {
    expect run_command("", input: "---\n|. \n---") == CommandResult {
      exit_code: 1,
      stdout: "┌──\n│. \n└──",
      stderr: "\nstdin:2:2: the room at 2:2 is open to the east\n1 room leaks\n",
    }

    expect run_command("a.txt b.txt") == CommandResult {
      exit_code: 1,
      stdout: "┌──\n│. \n└──\n┌─┐\n│.│\n└─┘",
      stderr: "a.txt:2:2: the room at 2:2 is open to the east\n\n1 room leaks\n",
    }
  })
}

// Each is a file that gets a different kind of report or message, or none.
table Sample | text: Str {
  closed     | sealed
  open       | leaky
  floorless  | "---\n|@|\n---\n"
  empty      | ""
  refused    | "-\r-\n"
  twins      | twin_rooms
  missing    | ""
}

test "with both streams together, a map's rows and the report's lines are all whole"
    with scenarios {
  set_time_limit(120s)
  files = List.filled_by(each(1, 2), _ => (each(Sample.all), each(true, false)))

  // With the title, a file is shared among the cores. Only the ascii style withholds the twins.
  title = each("", long_title(batches.usual_size))
  style = if files.any(file => file.0 is :twins) { "ascii" } else { "light" }
  with_tool(() => {
    var command = "-s {style} --thing +", maps = "", unfinished = List<Int>()
    for n, (sample, has_last_newline) in files {
      typed = sample.text.trim_suffix(if has_last_newline { "" } else { "\n" })
      whole = if sample is :refused { typed + title } else { title + typed }
      if sample is not :missing { scenarios.write_file("file{n}", whole) }
      command.add(" file{n}")

      if not maps.is_empty() and not maps.ends_with("\n") { maps.push('\n') }
      if sample is :twins | :refused | :missing { continue }
      maps.add(title + plain.redraw(typed, style))
      if typed != "" and not has_last_newline { unfinished.push(n) }
    }

    apart = run_command(command)
    expect apart.stdout == maps

    process = start_command(command, has_terminal: true)
    expect process.wait_for_exit(1m) == apart.exit_code
    together = process.terminal_output().lines()
    said = apart.stderr.lines().filter(line => line != "")
    expect together.filter(line => line != "" and not said.has(line)) == maps.lines()
    expect together.filter(line => said.has(line)) == said

    // There's one break for each unfinished map that something is said after, and no other.
    breaks = unfinished.count(n => {
      apart.stderr.contains("file{n}") or (n == files.size - 1 and apart.stderr.contains(" leak"))
    })

    expect apart.stderr.count("\n") == said.size + breaks
  })
}

test "a name that isn't ASCII is reported too" with scenarios {
  with_tool(files: [("é", leaky)], () => {
    expect run_command("é").stderr == leaky_report.replace("leaky", "é") + "1 room leaks\n"
  })
}

test "--check prints only the report" with scenarios {
  with_tool(() => {
    expect run_command("--check sealed") == CommandResult {}
    expect run_command("-c leaky sealed leaky")
      == CommandResult { exit_code: 1, stdout: leaky_report + leaky_report + "2 rooms leak\n" }
    expect run_command("-c", input: "---\n|.\n---").stdout
      == "stdin:2:2: the room at 2:2 is open to the east\n1 room leaks\n"
    expect run_command("-c x leaky").exit_code == 2
  })
}

test "a gap is reported, but not a missing corner or a closed-in space" with scenarios {
  typed = "Crypt\n-- --\n|.D.|\n|...|\n-----\n\n --\n|..|\n --\n\n"
    + "-------\n|     |\n| .-- |\n|     |\n-------\n"
  with_tool(() => {
    expect run_command("--check", input: typed) == CommandResult {
      exit_code: 1,
      stdout: "stdin:3:3: the room at 3:2 is open to the north\n1 room leaks\n",
    }
  })
}

test "a file that's named twice is reported and counted twice" with scenarios {
  with_tool(files: [("a.txt", "----\n...|\n...|\n----\n")], () => {
    expect run_command("-c a.txt - a.txt", input: "---\n|.##\n---\n") == CommandResult {
      exit_code: 1,
      stdout: """
        a.txt:2:1: the room at 2:1 is open to the west for 2 cells
        stdin:2:2: the room at 2:2 is open to the east
        a.txt:2:1: the room at 2:1 is open to the west for 2 cells
        3 rooms leak

        """,
    }
  })
}

test "a tab reaches to the next tab stop, and is printed as typed" with scenarios {
  with_tool(() => {
    expect run_command("", input: "        ----\n\t|..|\n        ----\n")
      == CommandResult { stdout: "        ┌──┐\n\t│..│\n        └──┘\n" }

    typed = "┌──┐    ----\n│é.│ \t|..|\n└──┘\t----\n\n"
      + "--------\t---\n|......|        |.|\n--------\t---\n"
    tidied = "╔══╗    ╔══╗\n║é.║ \t║..║\n╚══╝\t╚══╝\n\n"
      + "╔══════╗\t╔═╗\n║......║        ║.║\n╚══════╝\t╚═╝\n"
    expect run_command("--style double", input: typed) == CommandResult { stdout: tidied }
  })
}

test "the report counts a tab's cells" with scenarios {
  with_tool(() => {
    expect run_command("--check", input: "\t--\t--\n\t|........|\n        ----------\n")
      == CommandResult {
        exit_code: 1,
        stdout: "stdin:2:11: the room at 2:10 is open to the north for 6 cells\n1 room leaks\n",
      }
  })
}

test "an indented comment is kept as typed, and separates levels" with scenarios {
  (first, second) = ("  ; Level 1. Orc-hold\n", " \t; Level 2. Rat-run\n")
  typed = "{first}  -----\n  |.;.|\n  -----\n{second}  ---\n  |.|\n  ---\n"
  tidied = "{first}  ┌───┐\n  │.;.│\n  └───┘\n{second}  ┌─┐\n  │.│\n  └─┘\n"
  with_tool(() => {
    expect run_command("", input: typed) == CommandResult { stdout: tidied }
  })
}

test "--help advises a ; for every title, since a door in one can hide a gap" with scenarios {
  room = "------- ---\n|.........|\n-----------"
  with_tool(() => {
    expect run_command("--check", input: "Level 1/3\n" + room) == CommandResult {}
    expect run_command("--check", input: "; Level 1/3\n" + room) == CommandResult {
      exit_code: 1,
      stdout: "stdin:3:8: the room at 3:2 is open to the north\n1 room leaks\n",
    }

    expect run_command("--help").stdout.contains("Start every title with ;")
  })
}

test "a file that can't be read is reported, and the others are still done" with scenarios {
  with_tool(() => {
    expect run_command("x sealed") == CommandResult {
      exit_code: 2,
      stdout: sealed_tidy,
      stderr: "walltidy: \"x\": no such file or folder\n",
    }
  })
}

test "a missing file and an empty one add no line between the other files' maps" with scenarios {
  (open, cell) = ("---\n|. \n---", "---\n|.|\n---")
  with_tool(files: [("open.txt", open), ("empty.txt", ""), ("cell.txt", cell)], () => {
    expect run_command("open.txt missing.txt empty.txt cell.txt") == CommandResult {
      exit_code: 2,
      stdout: "┌──\n│. \n└──\n┌─┐\n│.│\n└─┘",
      stderr: "\nopen.txt:2:2: the room at 2:2 is open to the east\n"
        + "walltidy: \"missing.txt\": no such file or folder\n"
        + "\n1 room leaks\n",
    }
  })
}

test "a reader that goes away ends the tool with 141" with scenarios {
  with_tool(() => {
    process = start_command("sealed")
    process.close_output()
    expect process.wait_for_exit(1m) == 141
  })
}

test "a collection that several cores share comes out in order" with scenarios {
  // With this title, there are more batches than outputs to hold them.
  title = long_title(batches.usual_size * 3 / 4)
  var expected = ""
  for level in 0..12 {
    (room, line) = ("the room at {5 * level + 3}:2", 5 * level)
    expected.add("NAME:{line + 3}:3: {room} is open to the north for 2 cells\n")
    expected.add("NAME:{line + 4}:4: {room} is open to the east\n")
  }

  typed = (title + leaky).repeat(12)
  with_tool(files: [("levels", typed)], () => {
    for (name, result) in [
      ("levels", run_command("levels")),
      ("stdin", run_command("", input: typed)),
    ] {
      expect result == CommandResult {
        exit_code: 1,
        stdout: (title + leaky_tidy).repeat(12),
        stderr: expected.replace("NAME", name) + "12 rooms leak\n",
      }
    }
  })
}

test "levels that come one at a time are printed before the input ends" with scenarios {
  // The 300 levels come to a batch and a half.
  title = long_title(batches.usual_size / 200)
  with_tool(() => {
    process = start_command("")
    for _ in 0..300 {
      process.type_text(title + sealed)
      _ = tasks.sleep(1s)
    }

    expect process.stdout().starts_with(title + sealed_tidy)
    process.close_input()
    expect process.wait_for_exit(1m) == 0
    expect process.stdout() == (title + sealed_tidy).repeat(300)
  })
}

test "large files that are shared out together each start afresh" with scenarios {
  title = long_title(batches.usual_size)
  (typed, tidied) = (title + leaky + "\n|", title + leaky_tidy + "\n│")
  report =
    leaky_report.replace("leaky:3", "big:4").replace("leaky:2", "big:3").replace("2:2", "3:2")
  with_tool(files: [("big", typed), ("sealed", sealed)], () => {
    expect run_command("big big x big sealed big") == CommandResult {
      exit_code: 2,
      stdout: [tidied, tidied, tidied, sealed_tidy + tidied].join("\n"),
      stderr: report.repeat(2)
        + "walltidy: \"x\": no such file or folder\n"
        + report.repeat(2)
        + "\n4 rooms leak\n",
    }
  })
}

test "whichever file call fails, the report covers just the maps that are printed" with scenarios {
  set_time_limit(120s)
  level = long_title(batches.usual_size / 2) + leaky
  calls_that_work = each(0..16)
  with_tool(files: [("big", level.repeat(5)), ("leaky", leaky)], () => {
    main_host().edit_disk(disk => { disk.failing_calls = [calls_that_work] })
    result = run_command("big leaky")
    rooms = result.stdout.count(leaky_tidy)
    expect result.stderr.count("open to the east") == rooms
    expect result.stderr.ends_with("\n" + report.summary(rooms))
    expect result.exit_code == if rooms == 6 { 1 } else { 2 }
  })
}

test "whichever write of the report fails, the maps are finished and the exit code says so"
    with Stdin = FakeStdin.new(""),
      Stdout = FakeStdout.new(),
      Stderr = FakeStderr.new(),
      Log = FakeLog.new(),
      Fs, Disk, FileInfo, FileControl = FakeDisk.new(),
      Spares = Shelf.new() {
  // There's a write for each of the three batches, and one for the count.
  title = long_title(batches.usual_size)
  Stdin.input = (title + leaky).repeat(3).into_bytes()
  for _ in 0..each(0..4) { Stderr.write.answer_next(:done) }
  reason = each(FsError.full, FsError.other, FsError.closed)
  Stderr.write.answer_next(:failed(reason))

  // A reader that went away, as with `| head`, didn't want the rest.
  expect run(Options { files: [], check: false }) == if reason is :closed { 1 } else { 2 }
  expect Stdout.out == (title + leaky_tidy).repeat(3).bytes
}

// Words one of the plain version's gaps as the tool would, if its level came after some lines.
fn report_line(name: Str, lines_before: Int, gap: plain.Gap) -> Text {
  room = "{lines_before + gap.room.0}:{gap.room.1}"
  start = "{lines_before + gap.start.0}:{gap.start.1}"
  length = if gap.width == 1 { "" } else { " for {gap.width} cells" }
  "{name}:{start}: the room at {room} is open to the {gap.side}{length}\n"
}

test "each level of a collection comes out as the plain version has it alone" (
  seeds: [u32; 5],
  is_piped: Bool,
) with scenarios {
  set_time_limit(120s)
  name = if is_piped { "stdin" } else { "levels" }
  var typed = "", maps = "", gaps = List<Text>(), rooms = Set<(Int, (Int, Int))>()
  var has_wall = false, has_floor = false
  for n, seed in seeds {
    // The long titles put the levels in different batches, and the ends of batches anywhere.
    half = batches.usual_size / 2
    comment = "; é{"x".repeat(half + Int(seed) % half)}\n"
    title = if n % 2 == 0 { comment } else if n == 1 { "\r\n" } else { " \t\n" }
    level = random_maps.scribble(seed, "---|||+...  @é┼\u{FEFF}\u{A0}") + "\n"
    lines_before = typed.count("\n") + 1
    for gap in plain.leaks(level) {
      gaps.push(report_line(name, lines_before, gap))
      rooms.add((n, gap.room))
    }

    if plain.Plan.new(level).has(:wall) { has_wall = true }
    if plain.Plan.new(level).has(:floor) { has_floor = true }
    typed.add(title + level)
    maps.add(title + plain.redraw(level, "heavy"))
  }

  with_tool(files: [("levels", typed)], () => {
    result = if is_piped {
      run_command("-s heavy", input: typed)
    } else {
      run_command("-s heavy levels")
    }

    expect result == CommandResult {
      exit_code: u8(Int(not rooms.is_empty())),
      stdout: maps,
      stderr: gaps.join("")
        + (if has_wall and not has_floor { no_floor(name) } else { "" })
        + if rooms.is_empty() { "" } else { report.summary(rooms.size) },
    }
  })
}

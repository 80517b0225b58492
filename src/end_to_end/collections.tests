// Tests collections that are large enough to be cut into batches.
import tasks
import server/scenarios { CommandResult, run_command, start_command }
import ../batches { long_title }
import ../main { with_tool }
import ../plain
import ../random_maps
import ../report
import ./samples { leaky, leaky_tidy, no_floor, sealed, sealed_tidy }

test "a collection that several cores share comes out in order" with scenarios {
  // With this title, there are more batches than outputs to hold them.
  title = long_title(batches.usual_size * 3 / 4)
  var expected = ""
  for level in 0..12 {
    (room, line) = ("the room at {5 * level + 3}:2", 5 * level)
    expected.add("NAME:{line + 3}:3: {room} is open to the north for 2 cells\n")
    expected.add("NAME:{line + 4}:4: {room} is open to the east\n")
  }

  typed = (title + leaky).repeat(12)
  with_tool(files: [("levels", typed)], () => {
    for (name, result) in [
      ("levels", run_command("levels")),
      ("stdin", run_command("", input: typed)),
    ] {
      expect result == CommandResult {
        exit_code: 1,
        stdout: (title + leaky_tidy).repeat(12),
        stderr: expected.replace("NAME", name) + "12 rooms leak\n",
      }
    }
  })
}

test "levels that come one at a time are printed before the input ends" with scenarios {
  // The 300 levels come to a batch and a half.
  title = long_title(batches.usual_size / 200)
  with_tool(() => {
    process = start_command("")
    for _ in 0..300 {
      process.type_text(title + sealed)
      _ = tasks.sleep(1s)
    }

    expect process.stdout().starts_with(title + sealed_tidy)
    process.close_input()
    expect process.wait_for_exit(1m) == 0
    expect process.stdout() == (title + sealed_tidy).repeat(300)
  })
}

// Words one of the plain version's gaps as the tool would, if its level came after some lines.
fn report_line(name: Str, lines_before: Int, gap: plain.Gap) -> Text {
  room = "{lines_before + gap.room.0}:{gap.room.1}"
  start = "{lines_before + gap.start.0}:{gap.start.1}"
  length = if gap.width == 1 { "" } else { " for {gap.width} cells" }
  "{name}:{start}: the room at {room} is open to the {gap.side}{length}\n"
}

test "each level of a collection comes out as the plain version has it alone" (
  seeds: [u32; 5],
  is_piped: Bool,
) with scenarios {
  set_time_limit(120s)
  name = if is_piped { "stdin" } else { "levels" }
  var typed = "", maps = "", gaps = List<Text>(), rooms = Set<(Int, (Int, Int))>()
  var has_wall = false, has_floor = false
  for n, seed in seeds {
    // The long titles put the levels in different batches, and the ends of batches anywhere.
    half = batches.usual_size / 2
    comment = "; é{"x".repeat(half + Int(seed) % half)}\n"
    title = if n % 2 == 0 { comment } else if n == 1 { "\r\n" } else { " \t\n" }
    level = random_maps.scribble(seed, "---|||+...  @é┼\u{FEFF}\u{A0}") + "\n"
    lines_before = typed.count("\n") + 1
    for gap in plain.leaks(level) {
      gaps.push(report_line(name, lines_before, gap))
      rooms.add((n, gap.room))
    }

    if plain.Plan.new(level).has(:wall) { has_wall = true }
    if plain.Plan.new(level).has(:floor) { has_floor = true }
    typed.add(title + level)
    maps.add(title + plain.redraw(level, "heavy"))
  }

  with_tool(files: [("levels", typed)], () => {
    result = if is_piped {
      run_command("-s heavy", input: typed)
    } else {
      run_command("-s heavy levels")
    }

    expect result == CommandResult {
      exit_code: u8(Int(not rooms.is_empty())),
      stdout: maps,
      stderr: gaps.join("")
        + (if has_wall and not has_floor { no_floor(name) } else { "" })
        + if rooms.is_empty() { "" } else { report.summary(rooms.size) },
    }
  })
}

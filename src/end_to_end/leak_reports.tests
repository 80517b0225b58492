// Tests the report of leaks, and where it's printed.
import server/scenarios { CommandResult, run_command, start_command }
import ../batches { long_title }
import ../main { with_tool }
import ../plain
import ./samples { leaky, leaky_report, leaky_tidy, sealed, twin_rooms }

test "leaks are reported beside the map" with scenarios {
  with_tool(() => {
    expect run_command("leaky")
      == CommandResult { exit_code: 1, stdout: leaky_tidy, stderr: leaky_report + "1 room leaks\n" }
  })
}

test "--check prints only the report" with scenarios {
  with_tool(() => {
    expect run_command("--check sealed") == CommandResult {}
    expect run_command("-c leaky sealed leaky")
      == CommandResult { exit_code: 1, stdout: leaky_report + leaky_report + "2 rooms leak\n" }
    expect run_command("-c", input: "---\n|.\n---").stdout
      == "stdin:2:2: the room at 2:2 is open to the east\n1 room leaks\n"
    expect run_command("-c x leaky").exit_code == 2
  })
}

test "a gap is reported, but not a missing corner or a closed-in space" with scenarios {
  typed = "Crypt\n-- --\n|.D.|\n|...|\n-----\n\n --\n|..|\n --\n\n"
    + "-------\n|     |\n| .-- |\n|     |\n-------\n"
  with_tool(() => {
    expect run_command("--check", input: typed) == CommandResult {
      exit_code: 1,
      stdout: "stdin:3:3: the room at 3:2 is open to the north\n1 room leaks\n",
    }
  })
}

test "the report counts a tab's cells" with scenarios {
  with_tool(() => {
    expect run_command("--check", input: "\t--\t--\n\t|........|\n        ----------\n")
      == CommandResult {
        exit_code: 1,
        stdout: "stdin:2:11: the room at 2:10 is open to the north for 6 cells\n1 room leaks\n",
      }
  })
}

test "a name that isn't ASCII is reported too" with scenarios {
  with_tool(files: [("é", leaky)], () => {
    expect run_command("é").stderr == leaky_report.replace("leaky", "é") + "1 room leaks\n"
  })
}

test "a file that's named twice is reported and counted twice" with scenarios {
  with_tool(files: [("a.txt", "----\n...|\n...|\n----\n")], () => {
    expect run_command("-c a.txt - a.txt", input: "---\n|.##\n---\n") == CommandResult {
      exit_code: 1,
      stdout: """
        a.txt:2:1: the room at 2:1 is open to the west for 2 cells
        stdin:2:2: the room at 2:2 is open to the east
        a.txt:2:1: the room at 2:1 is open to the west for 2 cells
        3 rooms leak

        """,
    }
  })
}

test "the report starts on a new line after a map that has no last newline" with scenarios {
  (a, b) = ("---\n|. \n---\n", "---\n|.|\n---")
  with_tool(files: [("a.txt", a), ("b.txt", b)], () => {
    expect run_command("", input: "---\n|. \n---") == CommandResult {
      exit_code: 1,
      stdout: "┌──\n│. \n└──",
      stderr: "\nstdin:2:2: the room at 2:2 is open to the east\n1 room leaks\n",
    }

    expect run_command("a.txt b.txt") == CommandResult {
      exit_code: 1,
      stdout: "┌──\n│. \n└──\n┌─┐\n│.│\n└─┘",
      stderr: "a.txt:2:2: the room at 2:2 is open to the east\n\n1 room leaks\n",
    }
  })
}

// Each is a file that gets a different kind of report or message, or none.
table Sample | text: Str {
  closed     | sealed
  open       | leaky
  floorless  | "---\n|@|\n---\n"
  empty      | ""
  refused    | "-\r-\n"
  twins      | twin_rooms
  missing    | ""
}

test "with both streams together, a map's rows and the report's lines are all whole"
    with scenarios {
  set_time_limit(120s)
  files = List.filled_by(each(1, 2), _ => (each(Sample.all), each(true, false)))

  // With the title, a file is shared among the cores. Only the ascii style withholds the twins.
  title = each("", long_title(batches.usual_size))
  style = if files.any(file => file.0 is :twins) { "ascii" } else { "light" }
  with_tool(() => {
    var command = "-s {style} --thing +", maps = "", unfinished = List<Int>()
    for n, (sample, has_last_newline) in files {
      typed = sample.text.trim_suffix(if has_last_newline { "" } else { "\n" })
      whole = if sample is :refused { typed + title } else { title + typed }
      if sample is not :missing { scenarios.write_file("file{n}", whole) }
      command.add(" file{n}")

      if not maps.is_empty() and not maps.ends_with("\n") { maps.push('\n') }
      if sample is :twins | :refused | :missing { continue }
      maps.add(title + plain.redraw(typed, style))
      if typed != "" and not has_last_newline { unfinished.push(n) }
    }

    apart = run_command(command)
    expect apart.stdout == maps

    process = start_command(command, has_terminal: true)
    expect process.wait_for_exit(1m) == apart.exit_code
    together = process.terminal_output().lines()
    said = apart.stderr.lines().filter(line => line != "")
    expect together.filter(line => line != "" and not said.has(line)) == maps.lines()
    expect together.filter(line => said.has(line)) == said

    // There's one break for each unfinished map that something is said after, and no other.
    breaks = unfinished.count(n => {
      apart.stderr.contains("file{n}") or (n == files.size - 1 and apart.stderr.contains(" leak"))
    })

    expect apart.stderr.count("\n") == said.size + breaks
  })
}

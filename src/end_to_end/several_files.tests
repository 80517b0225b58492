// Tests runs on several files, and reads and writes that fail.
import server/scenarios { CommandResult, main_host, run_command, start_command }
import ../batches { long_title }
import ../main { with_tool }
import ../report
import ./samples { leaky, leaky_report, leaky_tidy, sealed, sealed_tidy }

test "a file with no last newline doesn't push the next one aside" with scenarios {
  with_tool(() => {
    expect run_command("- sealed", input: "|").stdout == "│\n" + sealed_tidy
    expect run_command("sealed -", input: "|").stdout == sealed_tidy + "│"
  })
}

test "a file that can't be read is reported, and the others are still done" with scenarios {
  with_tool(() => {
    expect run_command("x sealed") == CommandResult {
      exit_code: 2,
      stdout: sealed_tidy,
      stderr: "walltidy: \"x\": no such file or folder\n",
    }
  })
}

test "a missing file and an empty one add no line between the other files' maps" with scenarios {
  (open, cell) = ("---\n|. \n---", "---\n|.|\n---")
  with_tool(files: [("open.txt", open), ("empty.txt", ""), ("cell.txt", cell)], () => {
    expect run_command("open.txt missing.txt empty.txt cell.txt") == CommandResult {
      exit_code: 2,
      stdout: "┌──\n│. \n└──\n┌─┐\n│.│\n└─┘",
      stderr: "\nopen.txt:2:2: the room at 2:2 is open to the east\n"
        + "walltidy: \"missing.txt\": no such file or folder\n"
        + "\n1 room leaks\n",
    }
  })
}

test "large files that are shared out together each start afresh" with scenarios {
  title = long_title(batches.usual_size)
  (typed, tidied) = (title + leaky + "\n|", title + leaky_tidy + "\n│")
  report =
    leaky_report.replace("leaky:3", "big:4").replace("leaky:2", "big:3").replace("2:2", "3:2")
  with_tool(files: [("big", typed), ("sealed", sealed)], () => {
    expect run_command("big big x big sealed big") == CommandResult {
      exit_code: 2,
      stdout: [tidied, tidied, tidied, sealed_tidy + tidied].join("\n"),
      stderr: report.repeat(2)
        + "walltidy: \"x\": no such file or folder\n"
        + report.repeat(2)
        + "\n4 rooms leak\n",
    }
  })
}

test "whichever file call fails, the report covers just the maps that are printed" with scenarios {
  set_time_limit(120s)
  level = long_title(batches.usual_size / 2) + leaky
  calls_that_work = each(0..16)
  with_tool(files: [("big", level.repeat(5)), ("leaky", leaky)], () => {
    main_host().edit_disk(disk => { disk.failing_calls = [calls_that_work] })
    result = run_command("big leaky")
    rooms = result.stdout.count(leaky_tidy)
    expect result.stderr.count("open to the east") == rooms
    expect result.stderr.ends_with("\n" + report.summary(rooms))
    expect result.exit_code == if rooms == 6 { 1 } else { 2 }
  })
}

test "a reader that goes away ends the tool with 141" with scenarios {
  with_tool(() => {
    process = start_command("sealed")
    process.close_output()
    expect process.wait_for_exit(1m) == 141
  })
}

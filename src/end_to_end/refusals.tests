// Tests that a file that would be misread is refused, going by its first line.
import server/scenarios { CommandResult, run_command, start_command }
import ../batches
import ../main { with_tool }
import ../plain
import ./samples { lone_cr, not_utf8, sealed, sealed_tidy }

test "a file whose lines end in CR alone is refused" with scenarios {
  with_tool(() => {
    expect run_command("--check", input: "; Crypt\r----\r|.. \r----\r")
      == CommandResult { exit_code: 2, stderr: "walltidy: stdin: {lone_cr}\n" }
  })
}

test "UTF-16 is refused, and the other files are still done" with scenarios {
  wide = "----\r\n|..|\r\n----\r\n".char_list().map(symbol => "{symbol}\u{0}").join("")
  with_tool(files: [("wide.txt", wide), ("good.txt", sealed)], () => {
    expect run_command("wide.txt good.txt") == CommandResult {
      exit_code: 2,
      stdout: sealed_tidy,
      stderr: "walltidy: wide.txt: {not_utf8}\n",
    }
  })
}

test "after the first line, a CR or a zero byte is a blank" with scenarios {
  with_tool(() => {
    expect run_command("", input: " ----\r\r\n\r|..|\r\n\u{0}----\r\n")
      == CommandResult { stdout: " ┌──┐\r\r\n\r│..│\r\n\u{0}└──┘\r\n" }
  })
}

test "a file is refused whole or read whole, by its first line alone" with scenarios {
  set_time_limit(120s)
  heads: List<List<u8>> = [[], [0xFF, 0xFE], [0xFE, 0xFF], ['\r']]
  tails: List<List<u8>> = [[0], ['\r', 'x'], ['\r', '\r'], ['\n', 0, '\r', 'x']]

  // The filler puts the tail across the end of a read, or beyond the first part of a file.
  filler = "x".repeat(each(0, 4095, batches.usual_size * 5 / 4))
  start = concat([heads[each(0..4)], filler, tails[each(0..4)], "\n\n"])
  typed = concat([start, sealed])
  with_tool(() => {
    scenarios.write_file("odd", typed)
    for (name, is_drawn, result) in [
      ("odd", true, run_command("sealed odd sealed")),
      ("odd", false, run_command("--check odd")),
      ("stdin", true, run_command("sealed - sealed", input: typed)),
      ("stdin", false, run_command("--check", input: typed)),
    ] {
      if plain.refusal(typed) is some(word) {
        expect result == CommandResult {
          exit_code: 2,
          stdout: if is_drawn { sealed_tidy + sealed_tidy } else { "" },
          stderr: "walltidy: {name}: {if word == "CR" { lone_cr } else { not_utf8 }}\n",
        }
      } else {
        tidied = concat([sealed_tidy, start, sealed_tidy, sealed_tidy]).utf8_lossy()
        expect result == CommandResult { stdout: if is_drawn { tidied } else { "" } }
      }
    }
  })
}

test "naming refused input again doesn't print the rest of it" with scenarios {
  rest = sealed.repeat(2 * batches.usual_size / sealed.size)
  with_tool(() => {
    expect run_command("- sealed -", input: "\u{0}\n" + rest) == CommandResult {
      exit_code: 2,
      stdout: sealed_tidy,
      stderr: "walltidy: stdin: {not_utf8}\n",
    }
  })
}

test "refused input that stays open doesn't hold up a missing file or the next" with scenarios {
  with_tool(() => {
    process = start_command("- missing.txt sealed")
    process.type_text("-\u{0}-\u{0}-\u{0}\n\u{0}")
    expect process.wait_for_exit(1m) == 2
    expect process.stdout() == sealed_tidy
    expect process.stderr()
      == "walltidy: stdin: {not_utf8}\nwalltidy: \"missing.txt\": no such file or folder\n"
  })
}

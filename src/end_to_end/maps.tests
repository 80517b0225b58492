// Tests how maps are read and printed with no key.
import server/scenarios { CommandResult, run_command }
import ../main { with_tool }
import ./samples { no_floor, sealed, sealed_tidy }

test "it redraws files, or standard input" with scenarios {
  with_tool(() => {
    expect run_command("sealed") == CommandResult { stdout: sealed_tidy }
    expect run_command("", input: sealed) == CommandResult { stdout: sealed_tidy }
    expect run_command("- sealed", input: "|\n")
      == CommandResult { stdout: "│\n" + sealed_tidy, stderr: no_floor("stdin") }
    expect run_command("- sealed", input: sealed_tidy).stdout == sealed_tidy + sealed_tidy
    expect run_command("", input: "") == CommandResult {}
  })
}

test "a tab reaches to the next tab stop, and is printed as typed" with scenarios {
  with_tool(() => {
    expect run_command("", input: "        ----\n\t|..|\n        ----\n")
      == CommandResult { stdout: "        ┌──┐\n\t│..│\n        └──┘\n" }

    typed = "┌──┐    ----\n│é.│ \t|..|\n└──┘\t----\n\n"
      + "--------\t---\n|......|        |.|\n--------\t---\n"
    tidied = "╔══╗    ╔══╗\n║é.║ \t║..║\n╚══╝\t╚══╝\n\n"
      + "╔══════╗\t╔═╗\n║......║        ║.║\n╚══════╝\t╚═╝\n"
    expect run_command("--style double", input: typed) == CommandResult { stdout: tidied }
  })
}

test "an indented comment is kept as typed, and separates levels" with scenarios {
  (first, second) = ("  ; Level 1. Orc-hold\n", " \t; Level 2. Rat-run\n")
  typed = "{first}  -----\n  |.;.|\n  -----\n{second}  ---\n  |.|\n  ---\n"
  tidied = "{first}  ┌───┐\n  │.;.│\n  └───┘\n{second}  ┌─┐\n  │.│\n  └─┘\n"
  with_tool(() => {
    expect run_command("", input: typed) == CommandResult { stdout: tidied }
  })
}

test "--help advises a ; for every title, since a door in one can hide a gap" with scenarios {
  room = "------- ---\n|.........|\n-----------"
  with_tool(() => {
    expect run_command("--check", input: "Level 1/3\n" + room) == CommandResult {}
    expect run_command("--check", input: "; Level 1/3\n" + room) == CommandResult {
      exit_code: 1,
      stdout: "stdin:3:8: the room at 3:2 is open to the north\n1 room leaks\n",
    }

    expect run_command("--help").stdout.contains("Start every title with ;")
  })
}

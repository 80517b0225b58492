// Tests --style, including the ascii results that have to be withheld.
import server/scenarios { CommandResult, run_command }
import ../batches { long_title }
import ../main { with_tool }
import ../plain
import ../random_maps
import ./samples { leaky, leaky_report, no_floor, sealed, sealed_tidy, twin_rooms, withheld }

test "styles" with scenarios {
  with_tool(() => {
    expect run_command("--style double sealed").stdout == "╔═╗\n║.║\n╚═╝\n"
    expect run_command("-s rounded sealed").stdout == "╭─╮\n│.│\n╰─╯\n"
    expect run_command("-s heavy sealed").stdout == "┏━┓\n┃.┃\n┗━┛\n"
    expect run_command("-s wavy sealed").exit_code == 2
  })
}

test "rooms that touch are joined in the rounded and heavy styles" with scenarios {
  with_tool(() => {
    expect run_command("--style rounded", input: "--------\n|..||..|\n|..||..|\n--------\n")
      == CommandResult { stdout: "╭──┬┬──╮\n│..││..│\n│..││..│\n╰──┴┴──╯\n" }
    expect run_command("-s heavy", input: "\u{FEFF}-----\n|.|.|\n-----\n|. .|\n-----\n")
      == CommandResult { stdout: "\u{FEFF}┏━┳━┓\n┃.┃.┃\n┣━┻━┫\n┃. .┃\n┗━━━┛\n" }
  })
}

test "--help lists the styles" with scenarios {
  with_tool(() => {
    expect run_command("--help").stdout
      .contains("(one of light, rounded, heavy, double, ascii) (light by default)")
  })
}

test "the ascii style draws every corner, T and crossing as +" with scenarios {
  typed = "---------\n|...|...|\n|-/-|---|\n|.@.+.$.|\n---------\n"
  tidied = "+---+---+\n|...|...|\n+-/-+---+\n|.@.+.$.|\n+---+---+\n"
  with_tool(() => {
    for map in [typed, tidied] {
      expect run_command("--style ascii", input: map) == CommandResult { stdout: tidied }
    }
  })
}

test "the ascii style redraws box pieces, and nothing else that's beyond ASCII" with scenarios {
  title = "; Crypte ─ étage 1\n"
  typed = "{title}╔══╤══╗\n\n╔══╦══╗ ╭─╮ ┏━┓\n║.é║..║ │.│ ┃.┃ Café\n╚══╩══╝ ╰─╯ ┗━┛\n"
  tidied = "{title}---╤---\n\n+--+--+ +-+ +-+\n|.é|..| |.| |.| Café\n+--+--+ +-+ +-+\n"
  with_tool(() => {
    expect run_command("-s ascii", input: typed) == CommandResult { stdout: tidied }
  })
}

test "in the ascii style, a wall with one neighbor or none is straight" with scenarios {
  with_tool(() => {
    expect run_command("--style ascii", input: "║ ═ ┼ | -  ||  -\n               -\n")
      == CommandResult { stdout: "| - - | -  --  |\n               |\n", stderr: no_floor("stdin") }
  })
}

test "the ascii style works with a key" with scenarios {
  cave = "###########\n#.....#####\n#..#..#####\n#.....#####\n###/#######\n"
  store = "; Crypt + Store\n--+-----+\n|...|.+.|\n+-S-+---|\n"
  with_tool(() => {
    expect run_command("--wall '#' --style ascii", input: cave) == CommandResult {
      stdout: "+-----+---+\n|.....|###|\n|..#..|###|\n|.....|###|\n+--/--+---+\n",
    }

    expect run_command("--style ascii --wall + --door S", input: store)
      == CommandResult { stdout: "; Crypt + Store\n+---+-+-+\n|...|.|.|\n+-S-+-+-+\n" }
  })
}

test "the ascii style reports leaks, and makes no difference to --check" with scenarios {
  with_tool(() => {
    expect run_command("--style ascii", input: "\t-----\r\n        |... \r\n\t-----\r\n")
      == CommandResult {
        exit_code: 1,
        stdout: "\t+----\r\n        |... \r\n\t+----\r\n",
        stderr: "stdin:2:12: the room at 2:10 is open to the east\n1 room leaks\n",
      }

    expect run_command("--check --style ascii", input: "┌──  ┐\n│....│\n└────┘\n")
      == CommandResult {
        exit_code: 1,
        stdout: "stdin:2:4: the room at 2:2 is open to the north for 2 cells\n1 room leaks\n",
      }
  })
}

test "the ascii style covers every file" with scenarios {
  a = "----\n|..|\n----"
  with_tool(files: [("a.txt", a), ("b.txt", sealed_tidy)], () => {
    expect run_command("--style ascii a.txt b.txt")
      == CommandResult { stdout: "+--+\n|..|\n+--+\n+-+\n|.|\n+-+\n" }
  })
}

test "the file after one that's withheld is still printed" with scenarios {
  with_tool(files: [("twins.txt", twin_rooms), ("cell.txt", sealed)], () => {
    expect run_command("--style ascii --thing + twins.txt cell.txt")
      == CommandResult { exit_code: 2, stdout: "+-+\n|.|\n+-+\n", stderr: withheld("twins.txt") }
  })
}

test "a result that would change again is withheld whole, but still reported" with scenarios {
  key = each("--floor +", "--blank +", "--thing +")

  // With the long title, the rooms before the clash would be a batch of their own.
  title = long_title(each(0, batches.usual_size))
  typed = leaky + title + sealed + title + twin_rooms
  with_tool(() => {
    scenarios.write_file("twins", typed)
    for (name, result) in [
      ("twins", run_command("-s ascii {key} sealed twins sealed")),
      ("stdin", run_command("-s ascii {key} sealed - sealed", input: typed)),
    ] {
      expect result == CommandResult {
        exit_code: 2,
        stdout: "+-+\n|.|\n+-+\n".repeat(2),
        stderr: leaky_report.replace("leaky", name) + withheld(name) + "1 room leaks\n",
      }
    }

    expect run_command("--check -s ascii {key} twins") == CommandResult {
      exit_code: 1,
      stdout: leaky_report.replace("leaky", "twins") + "1 room leaks\n",
    }
  })
}

test "an ascii result is withheld only if the plain version would change it again" (
  seed: u32,
  meaning: plain.Meaning,
) with scenarios {
  legend: plain.Legend = Map.of_pairs([('+', meaning)])
  typed = random_maps.scribble(seed, each("---|||+. é┼", "-|+..    "))
  once = plain.redraw(typed, "ascii", legend)
  with_tool(() => {
    light = run_command("--{meaning.name} +", input: typed)
    ascii = run_command("--{meaning.name} + -s ascii", input: typed)
    if plain.redraw(once, "ascii", legend) == once {
      expect ascii == CommandResult { ..light, stdout: once }
    } else {
      // No map is printed, so there's no line to break, and no warning.
      expect ascii.exit_code == 2 and ascii.stdout == ""
      expect ascii.stderr.cut_text(withheld("stdin")) is (before, some(after))
        and before + after == light.stderr.trim_prefix("\n").trim_suffix(no_floor("stdin"))
    }
  })
}

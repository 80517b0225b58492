// Tests the options that name a map's own symbols.
import server/scenarios { CommandResult, run_command }
import ../main { with_tool }
import ./samples { leaky, sealed }

test "a room typed as +---+, with secret doors" with scenarios {
  typed = "; Crypt + Store\n+---+---+\n|...S.$.|\n+-/-+-S-+\n"
  with_tool(() => {
    expect run_command("--wall + --door S", input: typed)
      == CommandResult { stdout: "; Crypt + Store\n┌───┬───┐\n│...S.$.│\n└─/─┴─S─┘\n" }
  })
}

test "a room typed as +--+ can have both its symbols named" with scenarios {
  with_tool(() => {
    expect run_command("--wall -+", input: "+--+\n|..|\n+--+\n")
      == CommandResult { stdout: "┌──┐\n│..│\n└──┘\n" }
  })
}

test "a pillar and the inside of solid rock stay as they were typed" with scenarios {
  typed = "###########\n#.....#####\n#..#..#####\n#.....#####\n###+#######\n"
  tidied = "╔═════╦═══╗\n║.....║###║\n║..#..║###║\n║.....║###║\n╚══+══╩═══╝\n"
  with_tool(() => {
    for map in [typed, tidied] {
      expect run_command("--wall '#' --style double", input: map)
        == CommandResult { stdout: tidied }
    }
  })
}

test "a room is named by its first floor symbol, whichever that is" with scenarios {
  typed = "~~~~~~~~\n~######~\n~#@,\".#~\n~##~~##~\n~~~~~~~~\n"
  with_tool(() => {
    expect run_command(`--check --wall '#' --floor , --floor '"' --blank '~'`, input: typed)
      == CommandResult {
        exit_code: 1,
        stdout: "stdin:3:4: the room at 3:4 is open to the south for 2 cells\n1 room leaks\n",
      }
  })
}

test "a lone dash is drawn even if it's named, and a value can start with one" with scenarios {
  wall = each("--wall '|-+'", "--wall '-|+'", "--wall=-+", "--wall - --wall +", "--wall --+")
  with_tool(() => {
    expect run_command("--thing '/#' {wall}", input: "+----+\n|./..|  +  -\n|.#..|\n+----+\n")
      == CommandResult { stdout: "┌────┐\n│./..│  +  ─\n│.#..│\n└────┘\n" }
  })
}

test "the key covers every file, but not comments or what's beyond ASCII" with scenarios {
  (a, b) = ("\t#?##\u{A0}\n        #é.?\n\t####\n", " ; ## ??\n┏━━#\n|..#\n#--┛\n")
  with_tool(files: [("a.txt", a), ("b.txt", b)], () => {
    expect run_command("--wall '#?' a.txt b.txt") == CommandResult {
      stdout: "\t┌──┐\u{A0}\n        │é.│\n\t└──┘\n ; ## ??\n┌──┐\n│..│\n└──┘\n",
    }
  })
}

test "a blank of my own can't indent a comment, but a space that's named still can" with scenarios {
  with_tool(() => {
    expect run_command("--check --blank '~' --door S", input: "----\n|..S~\n----\n~; a.\n")
      == CommandResult {
        exit_code: 1,
        stdout: """
          stdin:4:4: the room at 4:5 is open to the south for 2 cells
          stdin:4:4: the room at 4:5 is open to the west
          stdin:4:5: the room at 4:5 is open to the north
          stdin:4:5: the room at 4:5 is open to the east
          1 room leaks

          """,
      }

    expect run_command("--blank ' ~'", input: " ; a-b.\n") == CommandResult { stdout: " ; a-b.\n" }
  })
}

test "a refused key is explained, and no map is read" with scenarios {
  not_a_symbol = "can only name ASCII from space to ~, other than ;"
  with_tool(() => {
    for (options, message) in [
      ("--wall '#X' --door SX", "--wall and --door can't both name 'X'"),
      (`--thing '"' --floor '"'`, `--floor and --thing can't both name '"'`),
      (`--wall '\' --blank '\'`, `--wall and --blank can't both name '\'`),
      ("--check --blank '~.'", "--blank can't name '.', which always means floor"),
      ("--door -", "--door can't name '-', which always means wall"),
      ("--thing '|'", "--thing can't name '|', which always means wall"),
      ("--wall '# '", "--wall can't name ' ', which always means blank"),
      ("--floor , --floor ''", "--floor needs at least one symbol"),
      ("--floor ''", "--floor needs at least one symbol"),
      ("--door=", "--door needs at least one symbol"),
      ("--thing 'a;'", "--thing {not_a_symbol}"),
      ("--wall '█'", "--wall {not_a_symbol}"),
      ("--blank '\t'", "--blank {not_a_symbol}"),
    ] {
      expect run_command("{options} - x leaky", input: sealed)
        == CommandResult { exit_code: 2, stderr: "walltidy: {message}\n" }
    }
  })
}

test "--help lists the key's options" with scenarios {
  with_tool(() => {
    help = run_command("--help").stdout
    for name in ["wall", "door", "floor", "blank", "thing"] {
      expect help.contains("--{name} SYMBOLS")
    }
  })
}

// Tests the warning that a file has walls but no floor.
import server/scenarios { CommandResult, run_command }
import ../batches { long_title }
import ../main { with_tool }
import ../plain
import ./samples { no_floor, sealed, twin_rooms, withheld }

test "a file with walls and no floor gets a warning, which changes nothing else" with scenarios {
  (cellar, hall) = ("; Level 1. The cellar\n-- --\n|···|\n-----\n", "---\n|. \n---\n")
  with_tool(files: [("cellar.txt", cellar), ("hall.txt", hall)], () => {
    expect run_command("--check", input: "--  -\n| @ |\n-----\n")
      == CommandResult { stderr: no_floor("stdin") }

    expect run_command("cellar.txt hall.txt") == CommandResult {
      exit_code: 1,
      stdout: "; Level 1. The cellar\n┌─ ─┐\n│···│\n└───┘\n┌──\n│. \n└──\n",
      stderr: no_floor("cellar.txt")
        + "hall.txt:2:2: the room at 2:2 is open to the east\n1 room leaks\n",
    }

    expect run_command("--wall '#'", input: "####\n#,,#\n####")
      == CommandResult { stdout: "┌──┐\n│,,│\n└──┘", stderr: "\n" + no_floor("stdin") }
  })
}

// With the key below, the third and fourth have a wall, and only the last has any floor.
const warning_levels: List<Text> = [
  " \t; a-b. ,#┼\n",
  "+/@· ~\n",
  "x; #\n",
  "\t┼\n",
  " ~,\n",
]

test "just the files with a wall and no floor are warned of, once, at any size" with scenarios {
  set_time_limit(120s)
  legend: plain.Legend = Map.of_pairs([('#', :wall), (',', :floor), ('~', :blank)])
  levels = List.filled_by(2, _ => warning_levels[each(0..warning_levels.size)])
  is_warned = plain.lacks_floor(levels.join(""), legend)

  // The long title puts the levels in different batches, with one between them that has neither.
  typed = levels.join(each("", long_title(batches.usual_size).repeat(2) + "\n"))
  options = "--wall '#' --floor , --blank '~' {each("", "--check", "-s ascii --thing +")}"
  with_tool(() => {
    scenarios.write_file("map", typed)
    result = run_command("{options} map sealed - map", input: typed)
    expect result.stderr.lines()
        .filter(line => line.starts_with("walltidy"))
        .map(line => line + "\n")
      == if is_warned { [no_floor("map"), no_floor("stdin"), no_floor("map")] } else { [] }
    expect result.exit_code == Int(not plain.leaks(levels.join("\n"), legend).is_empty())
  })
}

test "a file that's withheld isn't warned of as well" with scenarios {
  with_tool(() => {
    expect run_command("-s ascii --thing +", input: twin_rooms.replace(".", " "))
      == CommandResult { exit_code: 2, stderr: withheld("stdin") }
  })
}

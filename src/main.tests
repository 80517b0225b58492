// These tests run the real main on a simulated machine.
import server/scenarios { CommandResult, run_command, start_command }

const sealed = "---\n|.|\n---\n"
const sealed_tidy = "┌─┐\n│.│\n└─┘\n"

fn with_tool(scene: fn()) {
  scenarios.run(main, autostart: false, files: [("sealed", sealed)], scene)
}

test "it redraws files, or standard input" with scenarios {
  with_tool(() => {
    expect run_command("sealed") == CommandResult { stdout: sealed_tidy }
    expect run_command("", input: sealed) == CommandResult { stdout: sealed_tidy }
    expect run_command("- sealed", input: "|\n") == CommandResult { stdout: "│\n" + sealed_tidy }
    expect run_command("", input: "") == CommandResult {}
  })
}

test "styles" with scenarios {
  with_tool(() => {
    expect run_command("--style double sealed").stdout == "╔═╗\n║.║\n╚═╝\n"
    expect run_command("-s rounded sealed").stdout == "╭─╮\n│.│\n╰─╯\n"
    expect run_command("-s heavy sealed").stdout == "┏━┓\n┃.┃\n┗━┛\n"
    expect run_command("-s wavy sealed").exit_code == 2
  })
}

test "a file that can't be read is reported, and the others are still done" with scenarios {
  with_tool(() => {
    expect run_command("x sealed") == CommandResult {
      exit_code: 2,
      stdout: sealed_tidy,
      stderr: "walltidy: \"x\": no such file or folder\n",
    }
  })
}

test "a reader that goes away ends the tool with 141" with scenarios {
  with_tool(() => {
    process = start_command("sealed")
    process.close_output()
    expect process.wait_for_exit(1m) == 141
  })
}

// These tests, and those in command/, run the real main on a simulated machine.
import server/scenarios { CommandResult, read_file, run_command }
import ./command/samples { dash, kite, refusal }
import ./pupil

pub fn with_tool(scene: fn()) {
  scenarios.run(main, autostart: false, files: [("kite.svg", kite), ("old.svg", "old")], scene)
}

test "the same puzzle is printed or saved, from a file or standard input" with scenarios {
  with_tool(() => {
    printed = run_command("kite.svg")
    expect printed.exit_code == 0 and not pupil.solve(printed.stdout).is_empty()
    expect run_command("-", input: kite) == printed
    expect run_command("kite.svg -o puzzle.svg") == CommandResult { stderr: printed.stderr }
    expect read_file("puzzle.svg") == printed.stdout
  })
}

const dash_puzzle: Str = embed "golden/dash.svg"

test "the smallest puzzle is just as it's recorded, byte for byte" with scenarios {
  with_tool(() => {
    expect run_command("- -n 2", input: dash) == CommandResult {
      stdout: dash_puzzle,
      stderr: "scramble: neighbors B1 and A1 are side by side on the tile sheet\n",
    }
  })
}

test "each failure has a message and an exit code, and changes no file" with scenarios {
  with_tool(() => {
    expect run_command("- -o old.svg", input: "<svg>\n<path d='M1'/></svg>")
      == refusal(1, "line 2: <path>: expected a number")
    expect run_command("- -o old.svg", input: "<svg/>") == refusal(1, "the drawing has no lines")
    expect run_command("lost.svg -o old.svg") == refusal(2, "\"lost.svg\": no such file or folder")
    expect run_command("kite.svg -o ./kite.svg")
      == refusal(2, "--out is the drawing itself, so choose another name")
    expect run_command("kite.svg -o lost/puzzle.svg").exit_code == 3
    expect read_file("old.svg") == "old" and read_file("kite.svg") == kite
  })
}

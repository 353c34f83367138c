// Tests that saving never harms the drawing, and leaves each file whole or as it was.
import sim
import server/scenarios {
  CommandResult, check_all_or_nothing, read_file, read_file_bytes, run_command, write_file,
}
import ../main { with_tool }
import ./samples { kite }

test "--out goes by a file's contents, and not by its name or size" with scenarios {
  with_tool(() => {
    write_file("twin.svg", kite)
    expect run_command(each("kite.svg", "-") + " -o twin.svg", input: kite).exit_code == 2
    expect read_file("twin.svg") == kite

    write_file("other.svg", kite.replace("9", "8"))
    expect run_command("kite.svg -o other.svg").exit_code == 0
    expect read_file("other.svg") == run_command("kite.svg").stdout
  })
}

test "a drawing that's edited during the run isn't overwritten" with scenarios {
  with_tool(() => {
    edited = kite.replace("9", "8")
    option = each("-o", "--answer")
    operation = each(1..=20)
    (result, edit_made) = sim.pause_at_file_operation(
      operation,
      1m,
      () => run_command("kite.svg -n 2 {option} ./kite.svg"),
      _ => write_file("kite.svg", edited),
    )

    if operation == 20 { expect edit_made is none }  // So no operation was left out.
    expect result.exit_code == 2
    expect read_file("kite.svg") == if edit_made is none { kite } else { edited[..] }
  })
}

test "a drawing that isn't UTF-8 is safe too" with scenarios {
  with_tool(() => {
    latin: List<u8> = concat(["<!-- caf", [0xe9], " -->", kite])
    write_file("latin.svg", latin)
    expect run_command("latin.svg").stdout == run_command("kite.svg").stdout
    expect run_command("latin.svg -o latin.svg").exit_code == 2
    expect read_file_bytes("latin.svg") == latin
  })
}

test "whatever fails, a new output is missing or whole" with scenarios {
  with_tool(() => check_all_or_nothing("kite.svg -n 3 -o new.svg"))
}

test "whatever fails, the output is the old file or the whole puzzle" with scenarios {
  with_tool(() => check_all_or_nothing("kite.svg -n 3 -o old.svg"))
}

// Runs a command on the kite that has to fail after its warnings, and change no file.
fn expect_nothing_written(options: Str, exit_code: Int, message: Str) {
  warnings = run_command("kite.svg").stderr
  expect run_command(options, input: kite)
    == CommandResult { exit_code, stderr: "{warnings}scramble: {message}\n" }
  expect read_file("kite.svg") == kite and read_file("old.svg") == "old"
  expect read_file("new.svg") is none
}

test "if the answer's folder is missing, the puzzle isn't written either" with scenarios {
  with_tool(
    () => expect_nothing_written(
      "kite.svg {each("", "-o old.svg", "-o new.svg")} --answer lost/a.svg",
      3,
      "the answer wasn't written: \"lost/a.svg\": no such file or folder",
    )
  )
}

test "if the puzzle can't be written, the old answer stays" with scenarios {
  (out, reason) =
    each(("lost/p.svg", "no such file or folder"), ("old.svg/p.svg", "it isn't a folder"))

  with_tool(
    () => expect_nothing_written(
      "kite.svg -o {out} --answer {each("old.svg", "new.svg")}",
      3,
      "the puzzle wasn't written: \"{out}\": {reason}",
    )
  )
}

test "with --answer, neither file may be the drawing" with scenarios {
  with_tool(() => {
    (input, other) = (each("kite.svg", "-"), each("old.svg", "new.svg"))
    (options, culprit) = each(
      ("--answer ./kite.svg", "--answer"),
      ("--answer ./kite.svg -o {other}", "--answer"),
      ("--answer {other} -o ./kite.svg", "--out"),
    )

    message = "{culprit} is the drawing itself, so choose another name"
    expect_nothing_written("{input} {options}", 2, message)
  })
}

test "the puzzle and the answer can't share a file, even a new one" with scenarios {
  name = each("old.svg", "new.svg")
  with_tool(
    () => expect_nothing_written(
      "kite.svg -o {name} --answer {each("", "./")}{name}",
      2,
      "--out and --answer are the same file, so choose another name",
    )
  )
}

test "two files that only hold the same bytes are both replaced" with scenarios {
  with_tool(() => {
    write_file("twin.svg", "old")
    expect run_command("kite.svg -o old.svg --answer twin.svg").exit_code == 0
    expect read_file("old.svg") == run_command("kite.svg -p tiles -p grid").stdout
    expect read_file("twin.svg") == run_command("kite.svg -p answer").stdout
  })
}

test "whatever fails, each file is as it was or whole, and a new answer has its puzzle"
    with scenarios {
  with_tool(() => {
    handout = run_command("kite.svg -n 3 -p tiles -p grid").stdout
    answer = run_command("kite.svg -n 3 -p answer").stdout
    (out, answer_file) = each(("old.svg", "new.svg"), ("new.svg", "old.svg"))
    (old_puzzle, old_answer) = (read_file(out), read_file(answer_file))

    result = simulate(() => run_command("kite.svg -n 3 -o {out} --answer {answer_file}"))
    saved = (read_file(out), read_file(answer_file))
    if saved != (some(handout), some(answer)) {
      expect result.exit_code != 0
      expect saved.0 == old_puzzle or saved.0 == handout
      expect saved.1 == old_answer
    }

    expect read_file("kite.svg") == kite
  })
}

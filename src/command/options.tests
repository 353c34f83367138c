// Tests the options that shape the puzzle and choose its pages.
import server/scenarios { read_file, run_command }
import ../main { with_tool }
import ../printer
import ../pupil
import ./samples { dash, kite, owl, refusal, wedge }

test "the options choose the grid and the paper" with scenarios {
  with_tool(() => {
    // This is as wide as it's tall, so it fills the grid wherever it's placed.
    svg = run_command("- --squares 2 --paper letter", input: "<svg><circle r='5'/></svg>").stdout
    expect pupil.look_at(svg, "grid").frames.size == 4
    expect svg.contains("width='215.9mm' height='838.2mm'")
    expect run_command("kite.svg --squares 1").exit_code == 2
    expect run_command("kite.svg --squares 27").exit_code == 2
  })
}

test "the defaults are those in the README" with scenarios {
  with_tool(() => {
    spelled_out = "-n 6 --turn 0 -p tiles -p grid -p answer --paper a4 --seed 1"
    expect run_command("kite.svg") == run_command("kite.svg {spelled_out}")
  })
}

test "the seed changes the shuffle, and not the picture" with scenarios {
  with_tool(() => {
    (first, second) = (run_command("kite.svg").stdout, run_command("kite.svg --seed 2").stdout)
    expect first != second and pupil.is_same_picture(pupil.solve(first), pupil.solve(second))
  })
}

test "--turn turns and marks some tiles, and explains the marks" with scenarios {
  with_tool(() => {
    (plain, turned) = (run_command("kite.svg").stdout, run_command("kite.svg --turn 50").stdout)
    sheet = pupil.look_at(turned, "tiles")
    expect sheet.arrowheads.size == sheet.frames.size.ceil_div(2) and turned.contains("arrowhead")
    expect pupil.look_at(plain, "tiles").arrowheads.is_empty() and not plain.contains("arrowhead")
    expect pupil.is_same_picture(pupil.solve(turned), pupil.solve(plain))
    expect run_command("kite.svg --turn 101").exit_code == 2
  })
}

test "--page makes a handout with no answer in it" with scenarios {
  with_tool(() => {
    whole = run_command("kite.svg --turn 50").stdout
    handout = run_command("kite.svg --turn 50 --page tiles --page grid").stdout
    expect pupil.solve(handout) == pupil.solve(whole)
    expect not handout.contains("answer") and handout.contains("height='594mm'")

    answer = run_command("kite.svg --page answer").stdout
    expect pupil.look_at(answer, "answer").ink.size == pupil.solve(whole).size
    expect pupil.look_at(answer, "tiles").frames.is_empty()
  })
}

test "--size says what it takes, and that's what is printed" with scenarios {
  (input, options, tile_sheets, across, down, whole) = each(
    (wedge[..], "-n 3 --size 40", 1, 1, 1, "120 by 80"),
    (wedge[..], "-n 3 --size 83", 5, 2, 1, "249 by 166"),
    (wedge[..], "-n 9 --size 34 --paper letter", 2, 2, 2, "306 by 272"),
    (dash[..], "-n 20 --size 30", 1, 4, 1, "600 by 30"),
    (dash[..], "-n 21 --size 30", 2, 5, 1, "630 by 30"),
    (dash[..], "-n 20 --size 100", 20, 20, 1, "2000 by 100"),
    (owl, "-n 10 --size 30", 3, 2, 2, "270 by 300"),
  )

  with_tool(() => {
    result = run_command("- {options}", input: input)
    expect result.exit_code == 0
    expect result.stderr.lines().last()
      == "scramble: tile sheets: {tile_sheets}, "
        + "grid sheets: {across * down} ({across} across, {down} down), whole grid: {whole} mm"
    expect printer.print(result.stdout).flat_map(pupil.pages_on).join(" ")
      == "tiles ".repeat(tile_sheets) + "grid ".repeat(across * down) + "answer"
  })
}

test "the line about --size comes after the warnings, whichever pages are made" with scenarios {
  with_tool(() => {
    options = each("", "-p tiles", "-p answer -o p.svg", "-p grid -p grid")
    expect run_command("- -n 2 --size 10 {options}", input: dash).stderr
      == "scramble: neighbors B1 and A1 are side by side on the tile sheet\n"
        + "scramble: tile sheets: 1, grid sheets: 1 (1 across, 1 down), whole grid: 20 by 10 mm\n"
  })
}

test "--size is a whole number from 10 to 100" with scenarios {
  with_tool(() => {
    expect run_command("kite.svg --size {each(-30, 0, 9, 101)}")
      == refusal(2, "--size must be 10 to 100 (see --help)")
    expect run_command("kite.svg --size 12.5")
      == refusal(2, "--size has to be an integer (see --help)")
  })
}

test "with --size, a file may have 60 sheets, counting repeats" with scenarios {
  with_tool(() => {
    sixty = "- -n 20 --size 100 -p tiles -p grid -p grid"
    expect printer.print(run_command(sixty, input: dash).stdout).size == 60
    expect run_command("{sixty} -p answer {each("", "-o old.svg", "-o new.svg")}", input: dash)
      == refusal(
        2,
        "that takes 61 sheets, and 60 is the most, so try a smaller --size or fewer pages",
      )
    expect read_file("old.svg") == "old" and read_file("new.svg") is none
  })
}

test "only the chosen pages count toward 60 sheets, and warnings precede the refusal"
    with scenarios {
  with_tool(() => {
    masked = kite.replace("<polygon", "<polygon mask='url(#a)'")
    refused = run_command("- -n 26 --size 100", input: masked)
    expect refused.exit_code == 2
    expect refused.stderr.starts_with(
      "scramble: mask is ignored, so check the answer page\nscramble: that takes "
    )

    answer = run_command("- -n 26 --size 100 -p answer", input: masked)
    expect answer.exit_code == 0 and answer.stdout == run_command("kite.svg -n 26 -p answer").stdout
  })
}

test "without --size, a file may have more sheets" with scenarios {
  with_tool(() => {
    expect printer.print(run_command("kite.svg" + " -p grid".repeat(61)).stdout).size == 61
  })
}

// Tests what --answer puts in each of the two files.
import server/scenarios { CommandResult, read_file, run_command }
import ../artist { Sketch }
import ../fitting { GridSize }
import ../layout { Paper, SquareSize }
import ../main { with_tool }
import ../pages { Page }
import ../printer
import ../pupil
import ../turning { Percent }
import ./samples { dash, owl, refusal, wedge }

// Returns the run with --answer, which saves the answer in key.svg.
fn expect_same_as_two_runs(input: Str, settings: Str, named: [Page]) -> CommandResult {
  asked = named.map(page => "-p {page.name}").join(" ")
  spelled_out = if named.is_empty() { "-p tiles -p grid" } else { asked[..] }
  handout = run_command("- {settings} {spelled_out}", input: input)
  answer = run_command("- {settings} -p answer", input: input)

  result = run_command("- {settings} {asked} --answer key.svg", input: input)
  expect result == handout
  expect read_file("key.svg") == if result.exit_code == 0 { some(answer.stdout) } else { none }
  result
}

test "--answer makes what two runs with --page do, and says each thing once" with scenarios {
  (input, settings, named): (Str, Str, List<Page>) = each(
    (wedge[..], "-n 3", []),
    (wedge[..], "-n 2", [:grid]),
    (wedge[..], "-n 3 -t 50 --seed 7 --paper letter --size 40", [:grid, :tiles]),
    (dash[..], "-n 2 --size 10", [:tiles, :grid, :tiles]),
    (owl, "-n 3 -t 50", []),
    ("<svg><circle r='5' mask='url(#a)'/></svg>", "", []),
  )

  with_tool(() => {
    expect expect_same_as_two_runs(input, settings, named).exit_code == 0
  })
}

test "--answer matches two runs with --page, for any drawing and settings" (
  sketch: Sketch,
  squares: GridSize,
  size: SquareSize?,
  turn: Percent,
  paper: Paper,
  seed: Int,
  named: List<Page>,
) with scenarios {
  sized = size.map(mm => "--size {mm}") else ""
  settings = "-n {squares} {sized} -t {turn} --paper {paper.name} --seed={seed}"
  with_tool(() => {
    _ = expect_same_as_two_runs(artist.svg(sketch), settings, named.filter(page => page != :answer))
  })
}

test "--answer replaces an old answer with the picture that the handout rebuilds" with scenarios {
  with_tool(() => {
    expect run_command("- -n 3 -o p.svg --answer old.svg", input: wedge).exit_code == 0
    handout = read_file("p.svg") else panic("the handout")
    answer = read_file("old.svg") else panic("the answer")
    expect printer.print(handout).flat_map(pupil.pages_on).join(" ") == "tiles grid"
    expect printer.print(answer).flat_map(pupil.pages_on).join(" ") == "answer"
    expect pupil.is_same_picture(pupil.look_at(answer, "answer").ink, pupil.solve(handout))
  })
}

test "--answer with --page answer is a wrong option, whatever the drawing" with scenarios {
  with_tool(() => {
    options = each("-n 3 -p tiles -p answer", "-p answer -o old.svg")
    expect run_command("{each("-", "lost.svg")} {options} --answer a.svg", input: wedge)
      == refusal(2, "--answer saves the answer by itself, so leave out --page answer")
    expect read_file("old.svg") == "old" and read_file("a.svg") is none
  })
}

test "--answer refuses -, as --out does" with scenarios {
  with_tool(() => {
    refused = run_command("kite.svg --out -")
    expect refused.exit_code == 2
    expect run_command("kite.svg --answer -")
      == CommandResult { ..refused, stderr: refused.stderr.replace("--out", "--answer") }
  })
}

test "the answer's file doesn't count toward the 60 sheets" with scenarios {
  with_tool(() => {
    sixty = "- -n 17 --size 60 --answer a.svg"
    too_many = run_command("{sixty} -p tiles -p grid -p tiles", input: wedge)
    expect too_many.exit_code == 2 and too_many.stdout == "" and read_file("a.svg") is none
    expect too_many.stderr.contains("that takes 75 sheets, and 60 is the most")

    saved = run_command("{sixty} -o p.svg", input: wedge)
    expect saved.exit_code == 0 and saved.stdout == ""
    expect saved.stderr.lines().last()
      == "scramble: tile sheets: 15, grid sheets: 45 (9 across, 5 down), whole grid: 1020 by 900 mm"
    expect read_file("a.svg") == run_command("- -n 17 -p answer", input: wedge).stdout
  })
}

// Tests that a pupil can solve what the command prints, and that the teacher hears of its flaws.
import server/scenarios { run_command }
import ../artist { Figure, Oval, Part, Sketch }
import ../fitting { GridSize }
import ../main { with_tool }
import ../pupil
import ../teacher
import ../turning { Percent }
import ./samples { kite, owl }

fn expect_pupil_rebuilds(sketch: Sketch, options: Str) {
  result = run_command("- {options}", input: artist.svg(sketch))
  expect result.exit_code == 0

  answer = pupil.look_at(result.stdout, "answer").ink
  expect pupil.is_same_picture(answer, pupil.laid_over(artist.picture(sketch), answer))
  expect pupil.is_same_picture(answer, pupil.solve(result.stdout))
}

test "a pupil rebuilds arcs and curves, however they're transformed" (
  sketch: Sketch,
  squares: GridSize,
  turn: Percent,
) with scenarios {
  with_tool(() => expect_pupil_rebuilds(sketch, "--squares {squares} --turn {turn}"))
}

test "a pupil rebuilds every kind of figure, under every kind of transform" with scenarios {
  oval = Oval { center: (1, 2), radii: (7, 3), tilt: 1 }
  figure = each(
    Figure.circle((2, 1), 4),
    :ellipse((2, 1), (5, 2)),
    :rounded_box((-3, 1), (4, 1), (2, 3)),
    :triangle([(1, 1), (6, 2), (-2, 5)]),
    :arc(oval, 1, 4),
    :arc(oval, 1, -4),
    :arc(oval, 2, 9),
    :arc(oval, 2, -9),
    :quadratics([(0, 0), (2, 6), (4, 1), (9, 3)]),
    :cubics([(1, 0), (9, 6), (-4, 6), (4, 1), (9, -5), (8, 3)]),
  )

  sketch: Sketch = [
    Part {
      figure,
      own: [:skew_x(3), :rotate(2, (1, 4))],
      of_group: [:translate((5, -2)), :scale(3, 5, true)],
    },
    Part { figure, own: [:matrix((3, 1), (-2, 5), (-6, 4))], of_group: [:skew_y(-2)] },
  ]

  with_tool(() => expect_pupil_rebuilds(sketch, "--turn 50"))
}

test "a pupil rebuilds a narrow ellipse, beside a curve that doubles back" with scenarios {
  sketch: Sketch = [
    Part { figure: :quadratics([(-4, 0), (-4, 0), (-7, 0), (-4, 0)]) },
    Part { figure: :ellipse((0, 0), (2, 6)) },
  ]

  with_tool(() => expect_pupil_rebuilds(sketch, "--squares 13"))
}

test "neither the file's name nor its title reaches the puzzle" with scenarios {
  with_tool(() => {
    titled = kite.replace("<svg>", "<svg id='kite'><title>kite</title>")
    expect run_command("-", input: titled).stdout == run_command("kite.svg").stdout
    expect not run_command("kite.svg").stdout.contains("kite")
  })
}

test "neighbors that can't be kept apart are reported" with scenarios {
  with_tool(() => {
    result = run_command("- -n 2", input: "<svg stroke='black'><line x2='9'/></svg>")
    expect result.exit_code == 0

    // They're named in the sheet's order, and the default seed puts B1 first.
    expect result.stderr == "scramble: neighbors B1 and A1 are side by side on the tile sheet\n"
  })
}

test "trouble that no grid position avoids is reported" with scenarios {
  with_tool(() => {
    // Every grid line cuts a scrap from one of these staggered dashes.
    dashes = List.filled_by(19, i => "M{i * 5} {i % 3}h11").join(" ")
    expect run_command("- -n 2", input: "<svg stroke='black'><path d='{dashes}'/></svg>").stderr
      .starts_with("scramble: the best grid position still leaves tiny fragments in ")

    hatching = List.filled_by(21, i => "M0 {i}h20").join(" ")
    expect run_command("- -n 2", input: "<svg stroke='black'><path d='{hatching}'/></svg>").stderr
      .starts_with("scramble: the best grid position still overloads A1")
  })
}

test "the warnings on standard error are those of the sheet that's printed" with scenarios {
  with_tool(() => {
    result = run_command("- -n 3 --turn 50", input: owl)
    warnings = result.stderr.lines().map(line => "{line.trim_prefix("scramble: ")}")
    expect warnings.size == 3
    teacher.expect_warnings_match(result.stdout, warnings)
  })
}

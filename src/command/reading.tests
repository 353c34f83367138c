// Tests which of a drawing's lines the command puts in the puzzle, and what it says of the rest.
import server/scenarios { CommandResult, run_command }
import ../main { with_tool }
import ../pupil
import ../svg/fixtures {
  all_warning, covered_warning, guess_warning, partly_off_warning, sheets_warning,
  unpainted_warning, white_line_warning, white_shape_warning, wholly_off_warning,
}
import ./samples { kite, owl, refusal }

// Runs the command on the owl, with more marks after its own or before them, or with more
// attributes on its <svg>.
fn owl_with(on_top: Str = "", beneath: Str = "", root: Str = "") -> CommandResult {
  (start_tag, some(rest)) = owl.cut('>') else panic("the owl's first tag")
  run_command("-", input: "{start_tag} {root}>{beneath}{rest.replace("</svg>", "{on_top}</svg>")}")
}

fn answer_for(body: [Str]) -> CommandResult {
  run_command("- -n 3 -p answer", input: "<svg viewBox='0 0 100 100'>{body.join("\n")}</svg>")
}

fn stroked(shapes: Str) -> Text { "<g fill='none' stroke='black'>{shapes}</g>" }

const triangle = "<path d='M10 20L90 35L45 90Z'/>"

fn with_warning(warning: Str, plain: CommandResult) -> CommandResult {
  CommandResult { ..plain, stderr: "scramble: {warning}\n{plain.stderr}" }
}

test "a layer that a style sheet hides stays out of the puzzle" with scenarios {
  with_tool(() => {
    hidden = each("<path d='M0 0 200 240'/>", "<image href='photo.png'/>")
    expect owl_with("<style>.st0\{display:none}</style><g class='st0'>{hidden}</g>") == owl_with()
  })
}

test "a background that a style sheet paints white isn't framed" with scenarios {
  with_tool(() => {
    expect answer_for([
      `<defs><style type="text/css"><![CDATA[ /* layers */ .st0{display:none;}`,
      `.st1{fill:#FFFFFF;} .st2,.st3{fill:none;stroke:#000000;} ]]></style></defs>`,
      "<rect class='st1' width='100' height='100'/>",
      "<g class='st0'><image href='photo.png'/><path class='st3' d='M0 0L100 100'/></g>",
      "<path class='st2' d='M10 20L90 35L45 90Z'/>",
    ]) == answer_for([stroked(triangle)])
  })
}

test "the strongest rule decides which lines are in the puzzle" with scenarios {
  with_tool(() => {
    expect answer_for([
      "<path id='body' class='off' d='M10 20L90 35L45 90Z'/>",
      "<path class='on off' d='M0 0L100 90'/>",
      "<path class='off' stroke='black' d='M0 100L95 5'/>",
      "<path class='off' style='stroke:black' d='M35 40L60 45'/>",
      "<path class='gone' style='stroke:black' d='M5 95L98 80'/>",
      "<path stroke='none' d='M45 55L48 70'/>",
      `<style>#body{stroke:black} .on{stroke:black} .off{stroke:none}`,
      `.gone{stroke:none !important} path{fill:none;stroke:black}</style>`,
    ]) == answer_for([stroked("{triangle}<path d='M35 40L60 45 M45 55L48 70'/>")])
  })
}

test "simple rules still apply beside those that are ignored" with scenarios {
  with_tool(() => {
    expect answer_for([
      `<style>@media print { .a{display:none} } g > .a{stroke:black} .b{display:none}</style>`,
      "<g fill='none'><path class='a' d='M10 20L90 35L45 90Z'/>",
      "<path class='b' stroke='black' d='M0 0L100 100'/></g>",
    ]) == with_warning(sheets_warning, answer_for([stroked(triangle)]))
  })
}

test "a scrap beside the page leaves the puzzle as it was" with scenarios {
  with_tool(() => {
    expect owl_with("<path d='M900 100l10 10'/>") == with_warning(wholly_off_warning, owl_with())
  })
}

test "a subpath off the page, a ring around it or a line past its corner is left out"
    with scenarios {
  with_tool(() => {
    expect answer_for([
      stroked("<path d='M10 20L90 35L45 90Z M900 10l10 10'/>"),
      stroked("<circle cx='50' cy='50' r='200'/><path d='M-40 20L20 -40'/>"),
    ]) == with_warning(wholly_off_warning, answer_for([stroked(triangle)]))
  })
}

test "a line that only cuts the page's corner is kept whole" with scenarios {
  with_tool(() => {
    shapes = stroked("{triangle}<path d='M-10 14L390 -386'/>")
    with_no_page = run_command("- -n 3 -p answer", input: "<svg>{shapes}</svg>")
    expect answer_for([shapes]) == with_warning(partly_off_warning, with_no_page)
  })
}

test "a stray click leaves the puzzle as it was" with scenarios {
  with_tool(() => {
    expect owl_with("<path d='m10 10 0 0'/>") == with_warning(unpainted_warning, owl_with())
  })
}

test "flattened shapes and unstroked lines are left out, but a round dot is drawn" with scenarios {
  with_tool(() => {
    dot = "<g stroke-linecap='round'><path d='M40 42h0'/></g>"
    plain = answer_for([stroked(triangle + dot)])
    expect plain != answer_for([stroked(triangle)])
    expect answer_for([
      stroked("{triangle}<path d='m5 5 0 0'/><circle transform='scale(0)' r='5'/>"),
      stroked("<circle transform='scale(1 0)' cx='50' r='5'/>{dot}"),
      "<line x1='0' y1='100' x2='100' y2='60'/><path d='M0 97H50H100'/>",
    ]) == with_warning(unpainted_warning, plain)
  })
}

test "a drawing with only unpainted marks has no lines" with scenarios {
  with_tool(() => {
    expect answer_for(["<line x1='10' y1='10' x2='90' y2='60'/>"])
      == with_warning(unpainted_warning, refusal(1, "the drawing has no lines"))
  })
}

test "a beak under a white circle is kept, with a warning" with scenarios {
  with_tool(() => {
    circle = "circle cx='100' cy='99' r='16'"
    expect owl_with("<{circle} fill='white'/>")
      == with_warning(covered_warning, owl_with("<{circle}/>"))
  })
}

test "a line that only passes under a shape is kept, with a warning" with scenarios {
  with_tool(() => {
    box = "rect x='40' y='15' width='20' height='25'"
    expect answer_for([stroked("{triangle}<{box} fill='white'/>")])
      == with_warning(covered_warning, answer_for([stroked("{triangle}<{box}/>")]))
  })
}

test "a white sheet of 100% over the drawing changes nothing but the warnings" with scenarios {
  with_tool(() => {
    plain = answer_for([stroked(triangle)])
    expect answer_for([stroked(triangle), "<rect width='100%' height='100%' fill='white'/>"])
      == with_warning(covered_warning, with_warning(white_shape_warning, plain))
  })
}

test "a background that light-dark() makes white isn't framed" with scenarios {
  with_tool(() => {
    paper = "style='fill:light-dark(#ffffff,#121212);stroke:none'"
    expect owl_with(beneath: "<rect width='200' height='240' {paper}/>") == owl_with()
  })
}

test "a negative opacity hides a shape, and a display that isn't valid shows none" with scenarios {
  with_tool(() => {
    expect answer_for([
      `<style>.h{display:none}</style><rect width="100" height="100"`,
      "style='fill:light-dark(rgb(255, 255, 255), var(--dark, #121212))'/>",
      stroked("{triangle}<circle cx='10' cy='85' r='6' class='h' style='display:bogus'/>"),
      stroked("<circle cx='85' cy='85' r='6' style='display:none;display:visible'/>"),
      stroked("<circle cx='85' cy='10' r='6' opacity='-1'/>"),
      stroked("<circle cx='50' cy='10' r='6' stroke-opacity='-0.5'/>"),
      "<path d='M35 40L60 45' class='h'",
      "style='display:inline-block;stroke:light-dark(black,white)'/>",
    ]) == answer_for([stroked("{triangle}<path d='M35 40L60 45'/>")])
  })
}

test "a background that var() paints is framed, with a warning" with scenarios {
  with_tool(() => {
    rules = `<style>svg{--paper:white} rect{fill:var(--paper);stroke:none}</style>`
    frame = "<rect width='100' height='100'/>"
    expect answer_for([rules, frame, stroked(triangle)])
      == with_warning(guess_warning, answer_for([frame, stroked(triangle)]))
  })
}

test "a circle that may be unseen is drawn, with a warning" with scenarios {
  with_tool(() => {
    (doubt, warning) = each(
      ("stroke='url(#gone)'", guess_warning),
      ("style='--show:none;display:var(--show)'", guess_warning),
      ("style='all:unset'", all_warning),
    )

    circle = "circle cx='20' cy='20' r='9'"
    expect owl_with("<{circle} {doubt}/>") == with_warning(warning, owl_with("<{circle}/>"))
  })
}

test "a hidden circle that `all` would show stays out, with a warning" with scenarios {
  with_tool(() => {
    circle = "<circle cx='10' cy='85' r='6' display='none' style='ALL:unset'/>"
    expect answer_for([stroked(triangle + circle)])
      == with_warning(all_warning, answer_for([stroked(triangle)]))
  })
}

const moon = "<circle cx='25' cy='25' r='15' fill='white' stroke='none'/>"

test "a moon on a navy page is left out, with a warning" with scenarios {
  with_tool(() => {
    expect owl_with(beneath: moon, root: "style='background:navy'")
      == with_warning(white_shape_warning, owl_with())
  })
}

test "a moon on a sky that reaches past every edge is left out, with a warning" with scenarios {
  with_tool(() => {
    sky = "<rect x='-5' y='-5' width='110' height='110' fill='navy'/>"
    plain = answer_for([stroked(triangle)])
    expect answer_for([sky, moon, stroked(triangle)])
      == with_warning(wholly_off_warning, with_warning(white_shape_warning, plain))
  })
}

test "a white line with the default fill is drawn in black, with a warning" with scenarios {
  with_tool(() => {
    line = "line x1='10' y1='8' x2='90' y2='12'"
    black = answer_for([stroked(triangle), "<{line} stroke='black'/>"])
    expect answer_for([stroked(triangle), "<{line} stroke='white'/>"])
      == with_warning(white_line_warning, black)
  })
}

test "a CSS transform moves a line just as it does in a browser" with scenarios {
  with_tool(() => {
    expect answer_for([
      `<style>.t{transform:rotate(30deg)}</style>`,
      stroked("{triangle}<path d='M5 70L25 85' style='transform:translate(60px,0)'/>"),
      stroked("<path d='M50 15L72 12' class='t' style='transform:rotate(10)'/>"),
      stroked("<path d='M70 6L88 12' transform='scale(0.5)' style='transform:translateY(0.5in)'/>"),
    ])
      == answer_for([
        stroked(
          "{triangle}<path d='M65 70L85 85'/><path d='M50 15L72 12' transform='rotate(30)'/>"
        ),
        stroked("<path d='M70 54L88 60'/>"),
      ])
  })
}

test "a CSS transform with no unit moves nothing" with scenarios {
  with_tool(() => {
    line = "path d='M5 5L20 15' transform='translate(0 60)'"
    expect owl_with("<{line} style='transform:translate(50,0)'/>") == owl_with("<{line}/>")
  })
}

test "a CSS transform that can't be followed is refused by name" with scenarios {
  with_tool(() => {
    expect answer_for([triangle, "<path d='M5 70L25 85' style='transform:translate(50%,0)'/>"])
      == refusal(
        1,
        "line 2: <path>: a transform in CSS has to be 2D, with lengths in px, pt, pc, mm, cm or in, "
          + "and angles in deg, grad, rad or turn",
      )
  })
}

test "a photo, text or copy that visibility hides leaves the puzzle as it was" with scenarios {
  with_tool(() => {
    expect answer_for([
      "<defs><circle id='c' cx='10' cy='85' r='6'/></defs>",
      "<image href='photo.jpg' width='100' height='100' visibility='hidden'/>",
      "<g style='visibility:hidden'><text x='9' y='19'>A <tspan>kite</tspan></text>",
      "<use href='#c'/></g>",
      stroked(triangle),
    ]) == answer_for([stroked(triangle)])
  })
}

test "hidden text or a hidden copy that may show again is refused at its own line" with scenarios {
  (name, hidden, shown) = each(
    ("text", "<text visibility='hidden'>A", "<tspan visibility='visible'>kite</tspan></text>"),
    (
      "use",
      "<use href='#c' visibility='hidden'/>",
      "<defs><circle id='c' r='6' style='visibility:Visible'/></defs>",
    ),
  )

  message = "line 2: <{name}>: it isn't made of lines and arcs. Convert it to a path, or remove it"
  with_tool(() => {
    expect answer_for([stroked(triangle), hidden, shown]) == refusal(1, message)
  })
}

test "a filled shape keeps its last side, even if its path isn't closed" with scenarios {
  with_tool(() => {
    result = run_command("-", input: "<svg><path d='M0 3 3 0 6 3 3 9'/></svg>")
    expect pupil.is_same_picture(
      pupil.solve(result.stdout),
      pupil.solve(run_command("kite.svg").stdout),
    )
  })
}

test "a drawing that's pasted on top of itself makes the same puzzle" with scenarios {
  with_tool(() => {
    shapes = owl.cut('>').1?.cut_text("</svg>").0 else panic("the owl's shapes")
    doubled = run_command("-", input: owl.replace("</svg>", "{shapes}</svg>"))
    single = run_command("-", input: owl)
    expect doubled.stderr == single.stderr
    expect doubled == single
  })
}

test "the teacher is told of all that the reader ignored, whatever is made" with scenarios {
  with_tool(() => {
    styled = kite.replace("<polygon", "<style media='print'/><polygon clip-path='url(#a)'")
    result = run_command(each("-", "- -o puzzle.svg", "- --page grid"), input: styled)
    expect result.exit_code == 0
    expect result.stderr
      == "scramble: style sheets are ignored, so check the answer page\n"
        + "scramble: clip-path is ignored, so check the answer page\n"
        + run_command("kite.svg").stderr
  })
}

test "each property that's ignored has a warning" with scenarios {
  with_tool(() => {
    name = each(
      "clip-path",
      "mask",
      "marker",
      "marker-start",
      "marker-mid",
      "marker-end",
      "stroke-dasharray",
      "transform-origin",
      "transform-box",
      "translate",
      "rotate",
      "scale",
    )
    result = run_command("- -n 2", input: kite.replace("<svg>", "<svg style='{name}: 1'>"))
    expect result.stderr.starts_with("scramble: {name} is ignored, so check the answer page\n")
  })
}

import tasks
import ../fitting
import ./fixtures {
  all_warning, covered_warning, drawing_of, guess_warning, partly_off_warning, starts,
  unpainted_warning, white_line_warning, wholly_off_warning,
}

fn complaint(text: Str) -> Text {
  _ = read(text) catch e { return "{e.line}: {e.message}" }
  "accepted"
}

const from_an_editor = """
  <?xml version="1.0" encoding="UTF-8"?>
  <!DOCTYPE svg PUBLIC "-//W3C//DTD SVG 1.1//EN" "svg11.dtd">
  <!-- <line x2="9"/> -->
  <svg xmlns="http://www.w3.org/2000/svg" width="210mm" viewBox="0 0 20 20">
    <title>Fish &amp; chips</title>
    <sodipodi:namedview id="base"><inkscape:grid/></sodipodi:namedview>
    <defs><linearGradient id="a"></linearGradient><circle id="b" r="1"/></defs>
    <rect width="100%" height="100%" fill="#FFF"/>
    <g transform="rotate(10) translate(1,2)" style="fill:none; stroke:#000">
      <path d="m1 1h4v2a2 1 30 1 0-4 0q1 1 2 0t1 1c1 1 2 1 3 0s1 1 2 0z"/>
      <rect x="1" width="8" height="4" rx="1"></rect>
      <ellipse cx="3" rx="2" ry="1"/><polygon points="0,0 1,5 3,3"/>
    </g>
  </svg>
  """

test "a file from an editor gives just its visible shapes" {
  drawing = read(from_an_editor)
  expect drawing.outlines.size == 4 and drawing.warnings.is_empty()
}

test "only a group's children are drawn" {
  expect starts("<circle r='1'><circle r='9'/></circle><a><circle r='2'/></a>") == "1,0 2,0"
}

test "one shape's warnings come in a fixed order" {
  style = "all: unset; r: 5px; opacity: var(--a); mask: url(#a); stroke: white; fill: white"
  shapes = "<path d='M2 2h1' stroke='red'/><path d='M0 0H20V5H0z M90 0z' style='{style}'/>"
  expect drawing_of(shapes, "viewBox='0 0 9 9'").warnings == [
    all_warning,
    "mask is ignored, so check the answer page",
    guess_warning,
    white_line_warning,
    "r in a style is ignored, so check the answer page",
    partly_off_warning,
    wholly_off_warning,
    unpainted_warning,
    covered_warning,
  ]
}

test "a mistake is named, with its line" {
  expect complaint(each("", "a cat", "<html></html>")) == "1: this isn't an SVG file"
  expect complaint("<svg>\n<g>\n<line/>") == "3: the file ends before <g> is closed"
  expect complaint("<svg>\n<g></svg>") == "2: </svg> doesn't close the last tag that was opened"
  expect complaint("<svg>\n\n<path d='M1'/></svg>") == "3: <path>: expected a number"
  expect complaint("<svg>\n<text>Cat</text></svg>")
    == "2: <text>: it isn't made of lines and arcs. Convert it to a path, or remove it"
}

test "nothing that a viewer would show is dropped in silence" {
  name = each("text", "flowRoot", "image", "use", "svg", "switch", "foreignObject")
  expect complaint("<svg><line/><{name}/></svg>")
    .starts_with("1: <{name.lower_ascii()}>: it isn't made of lines and arcs")
}

test "a file that's cut short is never taken for a whole drawing" {
  expect read(from_an_editor[..each(0..from_an_editor.size)]) fails ReadError { .. }
}

test "a second drawing in the file isn't dropped in silence" {
  expect complaint("<svg><line/></svg>\n<svg><line/></svg>")
    == "2: there's more after the drawing's end"
}

test "markup in a comment changes nothing, wherever it is" {
  quoted = each(
    "<style/>",
    "<svg:style/>",
    "<?xml-stylesheet href='a.css'?>",
    "<!ENTITY a 'b'>",
    "<!ATTLIST line>",
    "<pattern/>",
    "<text/>",
    "</svg><svg>",
  )

  var lines = from_an_editor.lines().map(line => "{line}")
  lines.insert(each(1..=lines.size), "<!-- {quoted} -->")
  expect read(lines.join("\n")) == read(from_an_editor)
}

test "a shape is drawn or the file is refused, wherever the shape is put" {
  var lines = from_an_editor.lines().map(line => "{line}")
  lines.insert(each(0..=lines.size), "<circle r='1' cx='5' cy='5' stroke='red'/>")
  drawing = read(lines.join("\n")) catch _ { return }
  expect drawing.outlines.size == read(from_an_editor).outlines.size + 1
}

test "a damaged file never causes a panic or a hang" (position: u16, new_byte: u8) {
  var damaged = copy from_an_editor.bytes
  damaged[Int(position) % damaged.size] = new_byte
  _ = tasks.isolated(limits: tasks.Limits { cpu: :total(5s), memory: 1 << 28 }, () => {
    fitting.fit(read(damaged.utf8_lossy()).outlines, 6).size catch _ { 0 }
  })
}

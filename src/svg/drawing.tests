import tasks
import ../fitting
import ./fixtures {
  all_warning, covered_warning, drawing_of, guess_warning, partly_off_warning, unpainted_warning,
  white_line_warning, wholly_off_warning,
}

// Lists where each outline starts.
fn starts(body: Str) -> Text {
  points = read("<svg>{body}</svg>").outlines.map(outline => outline[0].point_at(0.0))
  points.map(point => "{point.x},{point.y}").join(" ")
}

fn complaint(text: Str) -> Text {
  _ = read(text) catch e { return "{e.line}: {e.message}" }
  "accepted"
}

const from_an_editor = """
  <?xml version="1.0" encoding="UTF-8"?>
  <!DOCTYPE svg PUBLIC "-//W3C//DTD SVG 1.1//EN" "svg11.dtd">
  <!-- <line x2="9"/> -->
  <svg xmlns="http://www.w3.org/2000/svg" width="210mm" viewBox="0 0 20 20">
    <title>Fish &amp; chips</title>
    <sodipodi:namedview id="base"><inkscape:grid/></sodipodi:namedview>
    <defs><linearGradient id="a"></linearGradient><circle id="b" r="1"/></defs>
    <rect width="100%" height="100%" fill="#FFF"/>
    <g transform="rotate(10) translate(1,2)" style="fill:none; stroke:#000">
      <path d="m1 1h4v2a2 1 30 1 0-4 0q1 1 2 0t1 1c1 1 2 1 3 0s1 1 2 0z"/>
      <rect x="1" width="8" height="4" rx="1"></rect>
      <ellipse cx="3" rx="2" ry="1"/><polygon points="0,0 1,5 3,3"/>
    </g>
  </svg>
  """

test "a file from an editor gives just its visible shapes" {
  drawing = read(from_an_editor)
  expect drawing.outlines.size == 4 and drawing.warnings.is_empty()
}

test "a group's transform reaches its own children, and no further" {
  expect starts(
    "<g transform='translate(10)'><circle transform='scale(2)' r='1'/></g><circle r='1'/>"
  ) == "12,0 1,0"
}

test "what a viewer wouldn't show is left out" {
  expect starts("<g display='none'><circle r='9' display='inline'/><text>a</text></g>") == ""
  expect starts("<g style='opacity: 0'><circle r='9'/></g>") == ""
  expect starts("<g visibility='hidden'><circle r='9'/><circle r='1' visibility='visible'/></g>")
    == "1,0"
  expect starts("<g fill='none'><circle r='9'/><circle r='1' stroke='white'/></g>") == "1,0"
  expect starts("<circle r='9' fill='none' stroke='red' style='stroke:none'/>") == ""
}

test "paint that's wholly transparent isn't ink" {
  expect starts("<g fill-opacity='0'><circle r='9'/><circle r='1' fill-opacity='.5'/></g>") == "1,0"
  expect starts("<g fill='none' stroke-opacity='0'><circle r='9' stroke='red'/></g>") == ""
}

test "a stroke that doesn't show adds no line, however that's spelled" {
  hidden = each(
    "stroke='transparent'",
    "stroke='rgba(0, 0, 0, 0)'",
    "stroke='#f000'",
    "stroke='None'",
    "stroke-width='0'",
    "stroke-width='0.0px'",
    "opacity='0%'",
    "stroke-opacity='0%'",
    "style='DISPLAY: None'",
    "visibility='collapse'",
  )

  expect starts(
    "<g fill='none' stroke='red'><line x2='9' {hidden}/><g {hidden}><line x2='9'/></g></g>"
  ) == ""
}

test "a fill that's white or clear adds no line, however that's spelled" {
  fill = each("White", "#ffffffff", "rgb(100%, 100%, 100%)", "rgb(255 255 255)", "rgba(9,9,9,0)")
  expect starts("<circle r='9' fill='{fill}'/>") == ""
}

test "a stroke that shows is never lost, however that's spelled" {
  shown = each(
    "stroke='currentColor'",
    "stroke='url(#a)'",
    "stroke='windowText'",
    "stroke='var(--pen)'",
    "stroke='#000 icc-color(a, 0)'",
    "stroke='rgba(0, 0, 0, 0.1)'",
    "style='STROKE: red'",
    "style='/* a; b: c */ stroke: red /* d */'",
    "stroke='red' stroke-width='0.01px'",
    "stroke='red' visibility='Visible'",
    "stroke='red' visibility='unset'",
    "stroke='red' visibility='initial'",
    "stroke='red' visibility=''",
  )

  expect starts("<line x2='9' fill='none' {shown}/>") == "0,0"
  expect starts("<g stroke-width='0'><line x2='9' fill='none' stroke='red' stroke-width='1'/></g>")
    == "0,0"
}

test "a background isn't framed for having a stroke that isn't a paint" {
  expect starts("<rect width='9' height='9' fill='#fff' stroke='{each("null", "unset", "")}'/>")
    == ""
}

test "an important stroke isn't lost to a later one" {
  expect starts("<line x2='9' style='fill: none; stroke: red !important; stroke: none'/>") == "0,0"
}

test "currentColor is the color that's inherited" {
  expect starts(
    "<g color='white' fill='currentColor'><circle r='9'/><circle r='1' color='red'/></g>"
  ) == "1,0"
}

// Each property decides whether a shape shows, given the rest of these attributes.
table Switch     | property: Str    | on: Str   | off: Str | rest: Str {
  stroke         | "stroke"         | "red"     | "none"   | "fill='none'"
  fill           | "fill"           | "red"     | "white"  | ""
  color          | "color"          | "red"     | "white"  | "fill='currentColor'"
  stroke_width   | "stroke-width"   | "2px"     | "0"      | "fill='none' stroke='red'"
  stroke_opacity | "stroke-opacity" | ".5"      | "0"      | "fill='none' stroke='red'"
  fill_opacity   | "fill-opacity"   | "50%"     | "0"      | ""
  visibility     | "visibility"     | "visible" | "hidden" | ""
  opacity        | "opacity"        | "1"       | "0"      | ""
  display        | "display"        | "block"   | "none"   | ""
}

type Value = on | off | inherit | unset | empty | nonsense
type Declarations = List<(Value, Bool)> where it.size <= 3

fn Value.spelled(self, switch: Switch) -> Str {
  match self {
    :on => switch.on
    :off => switch.off
    :inherit | :unset => @name
    :empty => ""
    :nonsense => "null"
  }
}

test "the last valid value wins, unless an earlier one is more important" (
  is_parent_on: Bool,
  attribute: Value,
  declarations: Declarations,
) {
  var winner = Value.inherit, is_winner_important = false
  for (value, is_important) in [(attribute, false)] + declarations {
    if value is :empty | :nonsense or (is_winner_important and not is_important) { continue }
    winner = value
    is_winner_important = is_important
  }

  switch = each(Switch.all)
  style = declarations.map(((value, is_important)) => {
    "{switch.property}: {value.spelled(switch)}{if is_important { " ! Important" } else { "" }}"
  })

  parent = "{switch.rest} {switch.property}='{if is_parent_on { switch.on } else { switch.off }}'"
  circle =
    "<circle r='9' {switch.property}='{attribute.spelled(switch)}' style='{style.join(";")}'/>"
  can_overrule_parent = switch is not :opacity | :display
  shows = (winner is :on and can_overrule_parent) or (winner is not :off and is_parent_on)
  expect drawing_of("<g {parent}>{circle}</g>").outlines.size == if shows { 1 } else { 0 }
}

type Sketchy = List<(u8, u8)> where 2 <= it.size <= 4
type Command = line | arc | curve | move | close

fn is_bent(outline: Outline) -> Bool {
  start = outline[0].point_at(0.0)
  offsets = outline.flat_map(curve => [0.5, 1.0].map(t => curve.point_at(t) - start))
  offsets.any(a => offsets.any(b => a.cross(b) > 1e-6))
}

test "a fill is outlined all the way around, and a stroke just where it goes" (
  points: Sketchy,
  commands: [Command; 4],
) {
  var path = "M5 5", list = ""
  for i, (x, y) in points {
    list.add("{x},{y} ")
    path.add(match commands[i] {
      :line => "L{x} {y}"
      :arc => "A9 7 0 0 1 {x} {y}"
      :curve => "Q1 9 {x} {y}"
      :move => "M{x} {y}"
      :close => "Z"
    })
  }

  shape = each("path d='{path}'", "polyline points='{list}'") + " stroke-linecap='round'"
  stroked = drawing_of("<{shape} fill='none' stroke='red'/>").outlines
  expect drawing_of("<{shape} fill='blue' stroke='red'/>").outlines == stroked

  filled = drawing_of("<{shape} fill='blue'/>").outlines
  bent = stroked.filter(outline => is_bent(outline))
  expect filled.size == bent.size
  for i, outline in filled {
    expect outline[outline.size - 1].point_at(1.0) == outline[0].point_at(0.0)
    expect outline[..bent[i].size] == bent[i] and outline.size <= bent[i].size + 1
  }
}

test "only a group's children are drawn" {
  expect starts("<circle r='1'><circle r='9'/></circle><a><circle r='2'/></a>") == "1,0 2,0"
}

test "one shape's warnings come in a fixed order" {
  style = "all: unset; r: 5px; opacity: var(--a); mask: url(#a); stroke: white; fill: white"
  shapes = "<path d='M2 2h1' stroke='red'/><path d='M0 0H20V5H0z M90 0z' style='{style}'/>"
  expect drawing_of(shapes, "viewBox='0 0 9 9'").warnings == [
    all_warning,
    "mask is ignored, so check the answer page",
    guess_warning,
    white_line_warning,
    "r in a style is ignored, so check the answer page",
    partly_off_warning,
    wholly_off_warning,
    unpainted_warning,
    covered_warning,
  ]
}

test "a mistake is named, with its line" {
  expect complaint(each("", "a cat", "<html></html>")) == "1: this isn't an SVG file"
  expect complaint("<svg>\n<g>\n<line/>") == "3: the file ends before <g> is closed"
  expect complaint("<svg>\n<g></svg>") == "2: </svg> doesn't close the last tag that was opened"
  expect complaint("<svg>\n\n<path d='M1'/></svg>") == "3: <path>: expected a number"
  expect complaint("<svg>\n<text>Cat</text></svg>")
    == "2: <text>: it isn't made of lines and arcs. Convert it to a path, or remove it"
}

test "nothing that a viewer would show is dropped in silence" {
  name = each("text", "flowRoot", "image", "use", "svg", "switch", "foreignObject")
  expect complaint("<svg><line/><{name}/></svg>")
    .starts_with("1: <{name.lower_ascii()}>: it isn't made of lines and arcs")
}

test "a file that's cut short is never taken for a whole drawing" {
  expect read(from_an_editor[..each(0..from_an_editor.size)]) fails ReadError { .. }
}

test "a second drawing in the file isn't dropped in silence" {
  expect complaint("<svg><line/></svg>\n<svg><line/></svg>")
    == "2: there's more after the drawing's end"
}

test "markup in a comment changes nothing, wherever it is" {
  quoted = each(
    "<style/>",
    "<svg:style/>",
    "<?xml-stylesheet href='a.css'?>",
    "<!ENTITY a 'b'>",
    "<!ATTLIST line>",
    "<pattern/>",
    "<text/>",
    "</svg><svg>",
  )

  var lines = from_an_editor.lines().map(line => "{line}")
  lines.insert(each(1..=lines.size), "<!-- {quoted} -->")
  expect read(lines.join("\n")) == read(from_an_editor)
}

test "a shape is drawn or the file is refused, wherever the shape is put" {
  var lines = from_an_editor.lines().map(line => "{line}")
  lines.insert(each(0..=lines.size), "<circle r='1' cx='5' cy='5' stroke='red'/>")
  drawing = read(lines.join("\n")) catch _ { return }
  expect drawing.outlines.size == read(from_an_editor).outlines.size + 1
}

test "a damaged file never causes a panic or a hang" (position: u16, new_byte: u8) {
  var damaged = copy from_an_editor.bytes
  damaged[Int(position) % damaged.size] = new_byte
  _ = tasks.isolated(limits: tasks.Limits { cpu: :total(5s), memory: 1 << 28 }, () => {
    fitting.fit(read(damaged.utf8_lossy()).outlines, 6).size catch _ { 0 }
  })
}

import ./drawing { Drawing }
import ./fixtures { all_warning, drawing_of, guess_warning, sheets_warning }

test "a dashed line is drawn solid, with a warning" {
  found = drawing.read("<svg><line x2='9' stroke='red' stroke-dasharray='2 1'/></svg>")
  expect found.outlines.size == 1
  expect found.warnings == ["stroke-dasharray is ignored, so check the answer page"]
}

test "what's ignored is warned of, once" {
  found = drawing.read("""
    <svg fill='none'><style>svg > .a \{ stroke: red }</style>
    <line x2='9' class='a' clip-path='url(#b)'/><line x2='9' clip-path='url(#b)' mask='none'/></svg>
    """)
  expect found.outlines.size == 2
  expect found.warnings == [sheets_warning, "clip-path is ignored, so check the answer page"]
}

test "no line is lost or moved without a warning" {
  (text, warning) = each(
    ("<!DOCTYPE svg [<!ENTITY a '<line/>'>]><svg>&a;</svg>", "XML entities are"),
    ("<svg xmlns:s='http://www.w3.org/2000/svg'><s:line/></svg>", "whatever has the prefix s: is"),
    ("<svg preserveAspectRatio='none'><circle r='9'/></svg>", "preserveAspectRatio is"),
  )

  expect drawing.read(text).warnings == ["{warning} ignored, so check the answer page"]
}

test "hatching, and whatever else a viewer adds, moves or hides, is warned of" {
  expect drawing_of(
    "<pattern id='a'><circle r='9'/></pattern><circle r='1' fill='url(#a)'/>"
  ).warnings == ["<pattern> is ignored, so check the answer page", guess_warning]

  (text, warning) = each(
    (
      "<svg><circle r='9' display='none'><set attributeName='display' to='block'/></circle></svg>",
      "<set> is",
    ),
    ("<svg><circle r='9' filter='url(#a)'/></svg>", "filter is"),
    ("<svg><circle style='r: 5px'/></svg>", "r in a style is"),
    ("<svg><circle r='9' systemLanguage='fr'/></svg>", "systemLanguage is"),
    ("<svg preserveAspectRatio=' none meet'><circle r='9'/></svg>", "preserveAspectRatio is"),
    (
      "<!DOCTYPE svg [<!ATTLIST circle cx CDATA '9'>]><svg><circle r='9'/></svg>",
      "XML defaults are",
    ),
  )

  expect drawing.read(text).warnings == ["{warning} ignored, so check the answer page"]
}

// These three lists are the whole of SVG 2's index of elements, apart from the filter primitives.
const drawn_elements = "a circle ellipse g line path polygon polyline rect"

// These show nothing, or only by way of a property or a <use>, which has its own warning or
// refusal.
const inert_elements = """
  clipPath defs desc filter linearGradient marker mask metadata mpath radialGradient stop style
  symbol textPath title tspan view
  """

const other_elements = """
  animate animateMotion animateTransform discard foreignObject image pattern script set svg
  switch text use
  """

fn is_passed_in_silence(body: Str) -> Bool {
  drawing_of(body).warnings.is_empty() catch _ { false }
}

test "every element of SVG is drawn, refused or warned of, unless it shows nothing" {
  for name in drawn_elements.words().list() + inert_elements.words().list() {
    expect is_passed_in_silence("<{name} x2='9' stroke='red'></{name}>")
  }

  for name in other_elements.words() { expect not is_passed_in_silence("<{name}></{name}>") }
}

test "each of SVG's geometry properties is warned of in a shape's style, and nowhere else" {
  name = each("cx", "cy", "r", "rx", "ry", "x", "y", "width", "height", "d")
  expect not is_passed_in_silence("<rect style='{name}: 1px'/>")
  expect drawing.read(
    "<svg style='{name}: 1px'><line x2='9' stroke='red' {name}='1'/></svg>"
  ).warnings.is_empty()
}

test "the prefix svg: and a drawing that keeps its shape need no warning" {
  found = drawing.read("""
    <svg xmlns:svg='http://www.w3.org/2000/svg' preserveAspectRatio='xMidYMid'><svg:circle r='9'/></svg>
    """)
  expect found.outlines.size == 1 and found.warnings.is_empty()
}

test "`all` in a style is warned of wherever it could change what shows" {
  value = each("unset", "initial", "revert !important")
  element = "<{each("g", "circle r='9'")} {each("", "display='none'", "opacity='0'")} style='ALL: {value}'/>"
  expect drawing_of(element + element).warnings == [all_warning]
  expect drawing_of("<g display='none'>{element}</g><defs>{element}</defs>") == Drawing {}
}

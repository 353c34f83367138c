import ./drawing { Drawing }
import ./fixtures { drawing_of, sheets_warning }

type Outcome = drawn(Drawing) | refused(Text)

fn outcome_of(body: Str) -> Outcome {
  Outcome.drawn(drawing_of(body) catch e { return :refused(e.message) })
}

table Property | key: Str           | value: Str {
  hidden       | "display"          | "none"
  invisible    | "visibility"       | "hidden"
  visible      | "visibility"       | "visible"
  transparent  | "opacity"          | "0"
  white        | "fill"             | "#fff"
  hollow       | "fill"             | "none"
  current      | "fill"             | "currentColor"
  pale         | "color"            | "white"
  stroked      | "stroke"           | "rgb(0, 0, 0)"
  thin         | "stroke-width"     | "0"
  dashed       | "stroke-dasharray" | "1 2"
  clipped      | "clip-path"        | "url(#a)"
  moved        | "transform"        | "matrix(1, 0, 0, 1, 1, 2)"
}

type Properties = List<Property> where it.size <= 3

test "simple rules give the lines, warnings and refusals that attributes do" (
  properties: [Properties; 4],
) {
  prefix = each("", ".a-", "#the-")
  var css = "", selected = List<Text>(), attributed = List<Text>()
  for i, name in ["g", "circle", "ellipse", "a"] {
    values = Map.of(properties[i], property => ("{property.key}", "{property.value}"))
    css.add("{prefix}{name}, .unused \{{values.map((key, value) => "{key}: {value}").join(";")}}")
    selected.push("{name} class='other a-{name}' id='the-{name}'")
    attributed.push("{name} {values.map((key, value) => "{key}='{value}'").join(" ")}")
  }

  radius = each("9", "9%")
  bodies = [selected, attributed].map(tags => {
    "<{tags[0]}><{tags[1]} r='5'/><{tags[3]}><{tags[2]} rx='{radius}' ry='2'/></a></g>"
  })

  expect outcome_of("<style>{css}</style>{bodies[0]}") == outcome_of(bodies[1])
}

test "a sheet is applied wherever it stands, and however it's wrapped" {
  css = each(
    `.a{display:none}`,
    `<![CDATA[ /* a > b, it's } */ .a { DISPLAY : none ; } ]]>`,
    `<![CDATA[ <!-- .a{display:none} --> ]]>`,
    `&#46;a{dis<![CDATA[play]]>:none} <!-- .a{display:inline} -->`,
    `.b{font-family:"}"} .a{display:none;font-family:";display:inline"}`,
    `/* by <a href="b">me</a> */ .a{display:none}`,
    `.a{display:none`,
  )

  name = each("style", "svg:style")
  sheet = "<{name}>{css}</{name}>"
  circle = "<circle class='a' r='1'/>"
  text = each(
    "<svg>{sheet}{circle}</svg>",
    "<svg>{circle}<g display='none'><defs>{sheet}</defs></g></svg>",
    "<svg:svg>{sheet}{circle}</svg:svg>",
  )

  expect drawing.read(text) == Drawing {}
}

test "a rule reaches only the elements that it names" {
  selector = each(".A", ".ab", "#a", ".b", "#B", "a", ".circle", "CIRCLE", ".é")
  circle = "<circle class='a' id='b' r='1'/>"
  expect drawing_of("<style>{selector} \{display: none}</style>{circle}") == drawing_of(circle)
}

test "what would be refused can be hidden by its name" {
  name = each("text", "flowRoot", "image", "use", "switch", "foreignObject")
  expect drawing_of("<style>{name} \{display: none}</style><{name}/>") == Drawing {}
}

test "a size in a rule is warned of, as one in a style is" {
  expect drawing_of("<style>circle \{r: 5px}</style><circle r='1'/>")
    == drawing_of("<circle r='1' style='r: 5px'/>")
}

test "an empty sheet gets no warning, and strokes nothing" {
  sheet = each("<style/>", "<style> /* @import */ </style>", "<style>.a \{};</style>")
  expect drawing_of("{sheet}<circle r='1' fill='none'/>") == Drawing {}
}

fn expect_ignored(sheets: Str) {
  found = drawing_of("{sheets}<g><circle class='a' r='1' fill='none'/><image class='b'/></g>")
  expect found.outlines.size == 1 and found.warnings == [sheets_warning]
}

test "a rule that isn't simple is ignored with a warning, and shapes are taken to be stroked" {
  other = each(
    `*{display:none}`,
    `g .a{display:none}`,
    `g>.a{display:none}`,
    `circle.a{display:none}`,
    `.a.a{display:none}`,
    `.a:hover{display:none}`,
    `[class="a,{"]{display:none}`,
    `.a, g .c{display:none}`,
    `.a, .1{display:none}`,
    `.a, #-1{display:none}`,
    `.a,{display:none}`,
    `.a{&amp;:hover{color:red;display:none;}}`,
    `@import url(a;b.css);`,
    `@font-face{font-family:a}`,
    `@media print{.c{fill:red} .a{display:none}}`,
  )

  expect_ignored("<style>{other} .b \{display: none}</style>")
}

test "a sheet that's linked, is for some media, or isn't CSS is ignored with a warning" {
  other = each(
    `<style media="all">.a{display:none}</style>`,
    `<style type="text/less">.a{display:none}</style>`,
    `<link xmlns="http://www.w3.org/1999/xhtml" rel="stylesheet" href="a.css"/>`,
    `<html:link rel="stylesheet" href="a.css"/>`,
  )

  expect_ignored("{other}<style>.b \{display: none}</style>")
}

// Chromium shows the circle under each of these.
test "no odd sheet loses a line in silence" {
  sheets = each(
    `<style>.a{opacity:0px}</style>`,
    `<style>.a{fill-opacity:0.}</style>`,
    `<style>.a{fill:none;stroke:red;stroke-width:0x}</style>`,
    `<style title="first"/><style title="alternative">.a{display:none}</style>`,
    `<style>.a{fill:none;str\6f ke:red}</style>`,
    `<style>.a{fill:none;stroke:r\65 d}</style>`,
    `<style>.a{fill:none;all:initial}</style>`,
    `<style>.a{fill:none} .b{background:url(a/*b)} .a{stroke:red}</style>`,
    `<style>.a{fill:none}</style><h:style>.a{stroke:red}</h:style>`,
  )

  found =
    drawing_of("<g xmlns:h='http://www.w3.org/1999/xhtml'>{sheets}<circle class='a' r='1'/></g>")
  expect found.outlines.size == 1
}

test "`all` or an escape in a rule gets the warning, even with no colon" {
  expect_ignored("<style>.a \{{each("ALL", `a\b`)}} .b \{display: none}</style>")
}

test "a title or a harmless escape gets no warning" {
  sheet = `<style title="a">.a{fill:none;font-family:\5fae;content:"\22";cursor:url(a\ b)}</style>`
  expect drawing_of("{sheet}{sheet}<circle class='a' r='1'/>") == Drawing {}
}

test "a style sheet in another file could stroke a shape too" {
  found =
    drawing.read("<?xml-stylesheet href='a.css'?><svg fill='none'><line x2='9' class='a'/></svg>")
  expect found.outlines.size == 1
  expect found.warnings == [sheets_warning]
}

test "a style sheet that's commented out strokes nothing" {
  expect drawing.read("<svg><!-- <style></style> --><rect width='9' height='9' fill='none'/></svg>")
    == Drawing {}
}

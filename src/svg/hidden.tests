// Tests that what isn't made of lines is refused just when it could show.
import ./drawing

const circle = "<circle r='9'/>"

// Returns "" if the file gives just what the circle does by itself.
fn complaint(body: Str) -> Text {
  found = drawing.read("<svg>{body}{circle}</svg>") catch e { return "{e.line}: {e.message}" }
  if found == drawing.read("<svg>{circle}</svg>") { "" } else { "changed: {found.warnings}" }
}

fn refusal_if(is_refused: Bool, name: Str) -> Text {
  if not is_refused { return "" }
  "1: <{name.lower_ascii()}>: it isn't made of lines and arcs. Convert it to a path, or remove it"
}

table Hiding    | attributes: Str {
  plain         | ""
  hidden        | "visibility='hidden'"
  collapsed     | "style='visibility: Collapse'"
  by_rule       | "class='hidden' visibility='visible'"
  visible       | "visibility='visible'"
  inherited     | "visibility='hidden' style='visibility: inherit'"
  not_displayed | "display='none'"
  clear         | "opacity='0'"
}

const rule = `<style>.hidden{visibility:hidden}</style>`

fn would_shape_show(outer: Hiding, middle: Hiding, inner: Hiding) -> Bool {
  groups = "<g {outer.attributes}><g {middle.attributes}>"
  complaint("{rule}{groups}<circle r='1' {inner.attributes}/></g></g>") != ""
}

test "a photo or text is refused just where a shape would show" {
  (name, group, own) = (each("image", "text", "flowRoot"), each(Hiding.all), each(Hiding.all))
  expect complaint("{rule}<g {group.attributes}><{name} {own.attributes}/></g>")
    == refusal_if(would_shape_show(group, own, :plain), name)
}

test "text is refused if any part of it would show" {
  (name, part) =
    each(("text", "tspan"), ("text", "textPath"), ("text", "a"), ("flowRoot", "flowPara"))
  (middle, inner) = (each(Hiding.all), each(Hiding.all))
  parts = "<desc><b/></desc>\n<{part} {middle.attributes}>A <tspan {inner.attributes}>kite</tspan></{part}>"
  shows = would_shape_show(:hidden, middle, :plain) or would_shape_show(:hidden, middle, inner)
  expect complaint("{rule}<{name} visibility='hidden'>{parts}</{name}>") == refusal_if(shows, name)
}

test "nothing else about a hidden photo, text or copy is drawn, warned of or refused" {
  name = each("image", "text", "use")
  other = each("clip-path='url(#a)'", "style='transform: translate(50%)'", "opacity='var(--a)'")
  expect complaint("<{name} visibility='hidden' {other}><tspan {other}/></{name}>") == ""

  inside = "<{each("title", "circle r='1'")} visibility='visible'/>"
  expect complaint("<g visibility='hidden'><text>{inside}</text><image>{inside}</image></g>") == ""
}

test "a hidden copy is refused just if anything in the file could make a part of it visible" {
  (value, is_visible) = each(
    ("Visible", true),
    ("initial", true),
    ("var(--a)", true),
    ("hidden", false),
    ("inherit", false),
  )

  setter = each(
    "<defs><g visibility=' {value} '/></defs>",
    "<g display='none' style='fill: red; VISIBILITY /* a */ : {value} !important'/>",
    "<style>.unused \{ visibility: {value} }</style>",
    "<style><![CDATA[ @media print \{ g > a:hover \{ fill: red; visibility: {value} } } ]]></style>",
    "<set attributeName='visibility' to='{value}'/>",
    "<animate attributeName='visibility' values='hidden; {value}'/>",
  )

  hidden_copy = "<use href='#a' visibility='hidden'/>"
  expect complaint(each(setter + hidden_copy, hidden_copy + setter))
    == if is_visible { refusal_if(true, "use") } else { complaint(setter) }
}

test "a hidden copy is refused even for a declaration whose mark isn't valid" {
  expect complaint("<g style='visibility: visible !a'/><use visibility='hidden'/>")
    == refusal_if(true, "use")
}

test "a hidden copy isn't refused for words that only look as if they set visibility" {
  words = each(
    "<!-- <g visibility='visible'/> -->",
    "<desc>visibility: visible</desc>",
    "<g overflow='visible' style='backface-visibility: visible'/>",
    `<style>/* g{visibility:visible} */ g{content:";visibility:visible;"}</style>`,
  )

  expect complaint("{words}<use visibility='hidden'/>") == ""
}

test "what may show in spite of its hidden group is refused" {
  (name, own) = each(
    ("svg", ""),
    ("switch", ""),
    ("foreignObject", ""),
    ("image", "style='visibility: var(--a)'"),
    ("use", "style='all: initial'"),
  )

  expect complaint("<g visibility='hidden'><{name} {own}/></g>") == refusal_if(true, name)
}

// Finds what a viewer obeys and this program doesn't, so that the teacher can be warned of it.
import html { Tag }
import ./sheet { Sheet }
import ./style { Style }
import ./warnings { Warning }

// Returns the file's tags and declarations as they're written, without its comments and text.
fn markup_in(text: Str) -> Text {
  var markup = "", tokens = html.tokenizer(text), start = tokens.position
  while tokens.next() is some(token) {
    source = text[start..tokens.position]
    if token is not :text(_) and not source.starts_with("<!--") { markup.add(source) }
    start = tokens.position
  }

  markup
}

pub fn in_file(text: Str, rules: Sheet) -> List<Warning> {
  var found = List<Warning>()
  markup = markup_in(text)
  if rules.has_ignored_rules { found.push(:style_sheets) }
  if markup.contains("<!ENTITY") { found.push(:xml_entities) }
  if markup.contains("<!ATTLIST") { found.push(:xml_defaults) }
  found
}

// These can add, move or hide lines, wherever in the file they are.
const ignored_elements: List<Text> = [
  "pattern", "script", "set", "animate", "animatemotion", "animatetransform", "discard",
]

pub fn by_name(element: Str) -> List<Warning> {
  if ignored_elements.has(element) { [:ignored_element(element)] } else { [] }
}

// `all` can undo whatever hides the element itself.
pub fn even_if_hidden(style: Style) -> List<Warning> {
  if style.declares_inline("all") { [:ignored_property("all")] } else { [] }
}

// These change how a shape looks, but it can still be drawn without them.
const ignored_properties: List<Text> = [
  "clip-path", "mask", "marker", "marker-start", "marker-mid", "marker-end", "transform-origin",
  "stroke-dasharray", "transform-box", "translate", "rotate", "scale", "filter",
]

pub fn in_group_or_shape(tag: Tag, style: Style) -> List<Warning> {
  var found = List<Warning>()
  for name in ignored_properties {
    if style.strongest(name, value => value != "none") == true {
      found.push(:ignored_property(name))
    }
  }

  // That lets a viewer stretch the drawing to fit its page.
  if tag.get("preserveaspectratio")?.contains("none") == true {
    found.push(:ignored_property("preserveAspectRatio"))
  }

  // Whether the shape shows then depends on the viewer.
  for name in ["systemLanguage", "requiredExtensions"] {
    if tag.get(name.lower_ascii()) is not none { found.push(:ignored_property(name)) }
  }

  for (name, value) in tag.attributes {
    prefix = name.strip_prefix("xmlns:") else continue
    if prefix != "svg" and value == "http://www.w3.org/2000/svg" {
      found.push(:ignored_prefix(prefix))
    }
  }

  found
}

// A viewer also takes these from a shape's `style`, but only its attributes are read.
const geometry_properties: List<Text> = [
  "cx", "cy", "r", "rx", "ry", "x", "y", "width", "height", "d",
]

pub fn in_geometry(style: Style) -> List<Warning> {
  geometry_properties
    .filter(name => style.declares(name))
    .map(name => Warning.geometry_in_style(name))
}

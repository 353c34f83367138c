// Finds the lines in an SVG file. An element that would show in a viewer and can't be read is
// refused, so that the puzzle doesn't silently lack a part of the drawing.
import colors
import html { Tag }
import scan
import ../curves { Outline }
import ./shapes { Shape }
import ./transforms { Transform }

pub data Drawing { outlines: List<Outline> = [], warnings: List<Text> = [] }
pub data ReadError { line: Int, message: Text }

type Role = group | shape(Shape) | unsupported | not_drawn

fn role_of(name: Str) -> Role {
  if Shape.from_name(name) is some(shape) { return :shape(shape) }
  match name {
    "g" | "a" => :group
    "text" | "flowroot" | "image" | "use" | "svg" | "switch" | "foreignobject" => :unsupported
    else => :not_drawn  // This covers <defs>, <title>, and what editors add for their own use.
  }
}

// These change how a shape looks, but it can still be drawn without them.
const ignored_properties: List<Text> = [
  "clip-path", "mask", "marker", "marker-start", "marker-mid", "marker-end", "transform-origin",
  "stroke-dasharray", "transform-box", "translate", "rotate", "scale",
]

// An element that hasn't been closed yet, with what its children inherit.
data Element {
  name: Text = "",
  transform: Transform = Transform {},
  is_drawn: Bool = true,
  is_shape: Bool = false,  // a viewer draws nothing that's inside one
  is_visible: Bool = true,
  has_stroke: Bool = false,
  has_fill: Bool = true,
  is_stroke_clear: Bool = false,
  is_width_zero: Bool = false,
  is_fill_clear: Bool = false,
}

fn Element.shows_stroke(self) -> Bool {
  @has_stroke and not @is_stroke_clear and not @is_width_zero
}

fn Element.shows_ink(self) -> Bool {
  @is_visible and (@shows_stroke() or (@has_fill and not @is_fill_clear))
}

fn without_comments(style: Str) -> Text {
  var kept = "", rest = style
  while rest.cut_text("/*") is (before, some(comment)) {
    kept.add(before)
    rest = comment.cut_text("*/").1 else ""
  }

  kept + rest
}

// The `style` attribute wins over a property's own attribute.
fn property(tag: Tag, name: Str) -> Text? {
  var value = tag.get(name)
  style = without_comments(tag.get("style") else "")
  for declaration in style.split(';') {
    if declaration.cut(':') is (key, some(given)) and key.trim().equals_no_case_ascii(name) {
      value = given
    }
  }

  trimmed = (try value).trim().trim_suffix("!important").trim()
  if trimmed == "inherit" { none } else { trimmed }
}

fn keyword(tag: Tag, name: Str) -> Text? { property(tag, name).map(value => value.lower_ascii()) }

const unit_letters = ascii_set_where(c => c is 'a'..='z' | '%')

// Returns none if the property isn't set. Zero is the same in any unit.
fn is_zero(tag: Tag, name: Str) -> Bool? {
  keyword(tag, name).map(value => value.trim_chars(unit_letters).to_float() == 0.0)
}

// A paint that isn't a plain color, such as a gradient, is taken to show.
fn is_paint(paint: Str) -> Bool { paint != "none" and colors.parse(paint)?.alpha() != 0 }

// A white fill with no stroke is a background or an eraser, and has no outline to see.
fn is_ink(fill: Str) -> Bool {
  is_paint(fill) and colors.parse(fill)?.with_alpha(255) != colors.rgb(255, 255, 255)
}

// Returns none if the parent decides.
table is_shown(visibility: Str) -> Bool? {
  "visible" or "initial" => true
  "hidden" or "collapse" => false
  else                   => none
}

fn Element.child(self, name: Str, role: Role, tag: Tag) -> Element {
  is_drawn = @is_drawn
    and not @is_shape
    and role is not :not_drawn
    and keyword(tag, "display") != "none"
    and is_zero(tag, "opacity") != true
  if not is_drawn { return Element { name, is_drawn } }

  Element {
    name,
    transform: @transform.after(transforms.read(property(tag, "transform") else "")),
    is_shape: role is :shape(_),
    is_visible: is_shown(keyword(tag, "visibility") else "") else @is_visible,
    has_stroke: keyword(tag, "stroke").map(paint => is_paint(paint)) else @has_stroke,
    has_fill: keyword(tag, "fill").map(paint => is_ink(paint)) else @has_fill,
    is_stroke_clear: is_zero(tag, "stroke-opacity") else @is_stroke_clear,
    is_width_zero: is_zero(tag, "stroke-width") else @is_width_zero,
    is_fill_clear: is_zero(tag, "fill-opacity") else @is_fill_clear,
  }
}

fn Drawing.warn(edit self, what_is: Str) {
  @warnings.push_unique("{what_is} ignored, so check the answer page")
}

fn Drawing.warn_of_ignored(edit self, tag: Tag) {
  for name in ignored_properties {
    if keyword(tag, name) is some(value) and value != "none" { @warn("{name} is") }
  }

  // That lets a viewer stretch the drawing to fit its page.
  if tag.get("preserveaspectratio") == "none" { @warn("preserveAspectRatio is") }

  for (name, value) in tag.attributes {
    prefix = name.strip_prefix("xmlns:") else continue
    if prefix != "svg" and value == "http://www.w3.org/2000/svg" {
      @warn("whatever has the prefix {prefix}: is")
    }
  }
}

// Adds what the element itself draws.
fn Drawing.add(edit self, element: Element, role: Role, tag: Tag) {
  if not element.is_drawn { return }
  @warn_of_ignored(tag)

  if role is :unsupported {
    fail scan.new("").error("it isn't made of lines and arcs. Convert it to a path, or remove it")
  }

  if role is :shape(shape) and element.shows_ink() {
    for outline in shapes.outlines(shape, tag) {
      // With no stroke, what shows is the edge of the fill, which goes all the way around.
      shown = if element.shows_stroke() { outline } else { curves.closed(outline) }
      @outlines.push(shown.map(curve => element.transform.apply(curve)))
    }
  }
}

fn error_at(text: Str, offset: Size, message: Str) -> ReadError {
  ReadError { line: scan.position(text, offset).line, message }
}

pub fn read(text: Str) -> Drawing {
  var drawing = Drawing {}, open = List<Element>(), tokens = html.tokenizer(text)

  // A style sheet could give any shape a stroke, so none is dropped for seeming to lack one.
  has_style_sheet = ["<style", "<svg:style", "<?xml-stylesheet"].any(start => text.contains(start))
  if has_style_sheet { drawing.warn("style sheets are") }
  if text.contains("<!ENTITY") { drawing.warn("XML entities are") }

  document = Element { has_stroke: has_style_sheet }

  loop {
    offset = tokens.position
    token = tokens.next() else {
      last = open.last() else fail error_at(text, 0, "this isn't an SVG file")
      fail error_at(text, text.size, "the file ends before <{last.name}> is closed")
    }

    match token {
      :start(tag) => {
        name = tag.name.trim_prefix("svg:")
        if open.is_empty() and name != "svg" {
          fail error_at(text, offset, "this isn't an SVG file")
        }

        role = if open.is_empty() { Role.group } else { role_of(name) }
        {
          element = (open.last() else document).child(name, role, tag)
          drawing.add(element, role, tag)
          if not tag.is_self_closing { open.push(element) }
        } catch e {
          fail error_at(text, offset, "<{name}>: {e.message}")
        }
      }
      :end(name) => if open.pop()?.name != name.trim_prefix("svg:") {
        fail error_at(text, offset, "</{name}> doesn't close the last tag that was opened")
      }
      :text(_) | :comment(_) => continue
    }

    if open.is_empty() { return drawing }
  }
}

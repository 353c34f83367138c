// Finds the lines in an SVG file. An element that would show in a viewer and can't be read is
// refused, so that the puzzle doesn't silently lack a part of the drawing.
import html { Tag }
import scan
import ../covering { Fill, FillRule }
import ../curves { Form, Outline }
import ./errors { refusal }
import ./page { Overlap, Page }
import ./shapes { Shape }
import ./sheet
import ./style { Paint, Reading, Style, known, may_unhide }
import ./transforms { Transform }
import ./warnings { Warning }

pub data Drawing { outlines: List<Outline> = [], warnings: List<Text> = [] }

// The drawing as far as it has been read.
type Draft {
  outlines: List<Outline> = [],
  fills: List<Fill> = [],      // those that could cover some of the outlines
  is_page_dark: Bool = false,  // a white shape could show on it, even before the first outline
  warnings: List<Warning> = [],
}

pub data ReadError { line: Int, message: Text }

type Role = group | shape(Shape) | text | text_part | embedded | unsupported | not_drawn

const text_parts = "tspan textpath a tref altglyph flowdiv flowpara flowspan flowline"

fn role_of(name: Str, parent: Role) -> Role {
  if parent is :text | :text_part {
    return if text_parts.words().has(name) { :text_part } else { :not_drawn }
  }

  // A viewer draws nothing that's inside a shape, a photo or a copy.
  if parent is not :group { return :not_drawn }

  if Shape.from_name(name) is some(shape) { return :shape(shape) }
  match name {
    "g" | "a" => :group
    "text" | "flowroot" => :text
    "image" | "use" => :embedded
    "svg" | "switch" | "foreignobject" => :unsupported
    else => :not_drawn  // This covers <defs>, <title>, and what editors add for their own use.
  }
}

// These change how a shape looks, but it can still be drawn without them.
const ignored_properties: List<Text> = [
  "clip-path", "mask", "marker", "marker-start", "marker-mid", "marker-end", "transform-origin",
  "stroke-dasharray", "transform-box", "translate", "rotate", "scale", "filter",
]

// A viewer also takes these from a shape's `style`, but only its attributes are read.
const geometry_properties: List<Text> = [
  "cx", "cy", "r", "rx", "ry", "x", "y", "width", "height", "d",
]

// These can add, move or hide lines, wherever in the file they are.
const ignored_elements: List<Text> = [
  "pattern", "script", "set", "animate", "animatemotion", "animatetransform", "discard",
]

// An element that hasn't been closed yet, with what its children inherit.
data Element {
  name: Text = "",
  page: Page? = none,
  transform: Transform = Transform {},
  role: Role = :group,          // not_drawn if its display or opacity hides it
  may_be_hidden: Bool = false,  // its display or opacity is a guess, or an ancestor's is
  is_visible: Reading<Bool> = known(true),
  stroke: Reading<Paint> = known(:clear),
  is_stroke_assumed: Bool = false,  // only an ignored rule could give it one
  fill: Reading<Paint> = known(:ink),
  fill_rule: FillRule = :nonzero,
  color: Reading<Paint> = known(:ink),
  is_stroke_clear: Reading<Bool> = known(false),
  is_width_zero: Reading<Bool> = known(false),
  is_fill_clear: Reading<Bool> = known(false),
  has_cap: Reading<Bool> = known(false),  // the stroke goes on past a line's ends
}

fn Element.resolve(self, paint: Reading<Paint>) -> Reading<Paint> {
  if paint.value is :current { @color } else { paint }
}

fn Element.shown_stroke(self) -> Paint {
  is_unseen = not @is_visible.value or @is_stroke_clear.value or @is_width_zero.value
  if is_unseen { :clear } else { @resolve(@stroke).value }
}

fn Element.shown_fill(self) -> Paint {
  if not @is_visible.value or @is_fill_clear.value { :clear } else { @resolve(@fill).value }
}

fn Element.shows_stroke(self) -> Bool { @shown_stroke() is not :clear }

// A white fill with no stroke is usually a background, which has no outline to see.
fn Element.shows_ink(self) -> Bool { @shows_stroke() or @shown_fill() is :ink }

// Returns whether an element that shows ink leaves any on a subpath of this form.
fn Element.paints(self, form: Form) -> Bool {
  if @transform.flattens() { return false }
  match form {
    :dot => @shows_stroke() and @has_cap.value
    :straight => @shows_stroke()
    :bent => true
  }
}

// Returns whether it's a photo, text or a copy that's left out for being hidden.
fn is_passed_over(role: Role, is_visible: Reading<Bool>) -> Bool {
  role is :text | :text_part | :embedded and is_visible == known(false)
}

fn Element.child(self, name: Str, role: Role, tag: Tag, style: Style) -> Element {
  is_displayed = style.is_displayed() else known(true)
  is_clear = style.is_zero("opacity") else known(false)
  is_drawn = role is not :not_drawn and is_displayed.value and not is_clear.value
  if not is_drawn { return Element { name, role: :not_drawn } }

  // Nothing else about these matters, so none is refused for its transform.
  is_visible = style.is_visible(@is_visible)
  if role is :text_part or is_passed_over(role, is_visible) {
    return Element { name, role, is_visible }
  }

  transform = @transform.after(style.transform())
  Element {
    name,
    page: if name == "svg" { page.of(tag, transform) } else { @page },
    transform,
    role,
    may_be_hidden: @may_be_hidden or is_displayed.is_guess or is_clear.is_guess,
    is_visible,
    stroke: style.paint("stroke") else @stroke,
    is_stroke_assumed: @is_stroke_assumed and style.paint("stroke") is none,
    fill: style.paint("fill") else @fill,
    fill_rule: style.fill_rule() else @fill_rule,
    color: style.paint("color") else @color,
    is_stroke_clear: style.is_zero("stroke-opacity") else @is_stroke_clear,
    is_width_zero: style.is_zero("stroke-width") else @is_width_zero,
    is_fill_clear: style.is_zero("fill-opacity") else @is_fill_clear,
    has_cap: style.has_cap(@has_cap),
  }
}

// A shape, or one subpath of it, where it lies in the drawing.
data Mark { outline: Outline, form: Form, overlap: Overlap, is_painted: Bool }

fn Mark.is_seen(self) -> Bool { @is_painted and @overlap is not :wholly_off }

fn Element.place(self, outline: Outline) -> Outline {
  outline.map(curve => @transform.apply(curve))
}

fn Element.mark(self, outline: Outline) -> Mark {
  // With no stroke, what shows is the edge of the fill, which goes all the way around.
  shown = if @shows_stroke() { outline } else { curves.closed(outline) }
  placed = @place(shown)
  form = curves.form_of(outline)
  Mark {
    outline: placed,
    form,
    overlap: @page?.overlap(placed) else :on_page,
    is_painted: @paints(form),
  }
}

// Returns whether a guess decides if some line of the shape belongs in the puzzle.
fn Element.rests_on_guess(self, shape: Shape, tag: Tag) -> Bool {
  // Every other guess is already that the ink shows.
  at_most = Element {
    ..self,
    is_visible: known(@is_visible != known(false)),
    has_cap: known(@has_cap != known(false)),
  }

  doubts_all = @may_be_hidden or @is_visible.is_guess
  doubts_stroke = at_most.shows_stroke()
    and (@resolve(@stroke).is_guess or @is_stroke_clear.is_guess or @is_width_zero.is_guess)
  has_dark_fill = at_most.shown_fill() is :ink
  doubts_fill = has_dark_fill and (@resolve(@fill).is_guess or @is_fill_clear.is_guess)
  has_doubt = doubts_all or doubts_stroke or doubts_fill or @has_cap.is_guess
  if not has_doubt or not at_most.shows_ink() { return false }

  outlines = shapes.outlines(shape, tag) catch _ { return true }
  outlines.any(outline => {
    doubts_paint = match curves.form_of(outline) {
      :dot => doubts_stroke or @has_cap.is_guess
      :straight => doubts_stroke
      :bent if doubts_fill =>
        doubts_stroke or @is_stroke_assumed or at_most.shown_stroke() is not :ink
      // A dark fill shows anyway, but the stroke decides whether an open path gets its last side.
      :bent => doubts_stroke and not (has_dark_fill and curves.closed(outline) == outline)
    }

    (doubts_all or doubts_paint) and at_most.mark(outline).is_seen()
  })
}

fn Draft.warn(edit self, take warning: Warning) {
  claim @warnings.has(warning)
  claim every earlier in old @warnings { @warnings.has(earlier) }

  @warnings.push_unique(warning)
}

// White may be a detail on a dark shape or an eraser, and only the teacher can tell which.
fn Draft.warn_of_white(edit self, element: Element, marks: [Mark]) {
  has_bare_line = marks.any(mark => mark.is_seen() and mark.form is :dot | :straight)
  match (element.shown_stroke(), element.shown_fill()) {
    (:white, fill) if fill is not :ink or has_bare_line => @warn(:white_lines)
    (:clear, :white) if @is_page_dark or not @outlines.is_empty() => @warn(:white_shapes)
    else => {}
  }
}

fn Draft.warn_of_ignored(edit self, tag: Tag, style: Style) {
  for name in ignored_properties {
    if style.keyword(name) is some(value) and value != "none" { @warn(:ignored_property(name)) }
  }

  // That lets a viewer stretch the drawing to fit its page.
  if tag.get("preserveaspectratio")?.contains("none") == true {
    @warn(:ignored_property("preserveAspectRatio"))
  }

  // Whether the shape shows then depends on the viewer.
  for name in ["systemLanguage", "requiredExtensions"] {
    if tag.get(name.lower_ascii()) is not none { @warn(:ignored_property(name)) }
  }

  for (name, value) in tag.attributes {
    prefix = name.strip_prefix("xmlns:") else continue
    if prefix != "svg" and value == "http://www.w3.org/2000/svg" { @warn(:ignored_prefix(prefix)) }
  }
}

fn not_made_of_lines() -> scan.ParseError {
  refusal("it isn't made of lines and arcs. Convert it to a path, or remove it")
}

// Adds what the element itself draws.
fn Draft.add(edit self, element: Element, tag: Tag, style: Style) {
  if ignored_elements.has(element.name) { @warn(:ignored_element(element.name)) }
  if element.role is :not_drawn or is_passed_over(element.role, element.is_visible) { return }
  @warn_of_ignored(tag, style)
  if element.name == "svg" {
    @is_page_dark = style.has_dark_background(element.color.value)
  }

  match element.role {
    :shape(shape) => @add_shape(element, shape, tag, style)
    :text | :text_part | :embedded | :unsupported => fail not_made_of_lines()
    :group | :not_drawn => {}
  }
}

// Returns the subpaths that a fill shows in, where they lie in the drawing.
fn Element.areas(self, outlines: [Outline]) -> List<Outline> {
  if @transform.flattens() { return [] }
  outlines.filter(outline => curves.form_of(outline) is :bent).map(outline => @place(outline))
}

fn Element.darkens_page(self, outlines: [Outline]) -> Bool {
  @shown_fill() is :ink and @page?.is_under(@areas(outlines), @fill_rule) == true
}

// A fill can cover ink even if its own outline is left out.
fn Draft.add_fill(edit self, element: Element, shape: Shape, tag: Tag) {
  if @outlines.is_empty() or element.shown_fill() is :clear { return }

  // A white shape isn't refused for a size such as 100%, so it may lie anywhere.
  outlines = shapes.outlines(shape, tag) catch _ { return @warn(:covered_lines) }
  areas = element.areas(outlines)
  if areas.is_empty() { return }

  @fills.push(Fill { outlines: areas, rule: element.fill_rule, ink_before: @outlines.size })
}

fn Draft.add_shape(edit self, element: Element, shape: Shape, tag: Tag, style: Style) {
  if element.rests_on_guess(shape, tag) { @warn(:guessed_values) }

  @add_fill(element, shape, tag)
  if not element.shows_ink() {
    @warn_of_white(element, [])
    return
  }

  outlines = shapes.outlines(shape, tag)
  if @outlines.is_empty() and element.darkens_page(outlines) { @is_page_dark = true }

  marks = outlines.map(outline => element.mark(outline))
  if marks.is_empty() or marks.any(mark => mark.is_seen()) { @warn_of_white(element, marks) }

  for name in geometry_properties {
    if style.declares(name) { @warn(:geometry_in_style(name)) }
  }

  for mark in take marks { @add_mark(mark) }
}

fn Draft.add_mark(edit self, take mark: Mark) {
  // A mark is kept whole if it's painted and touches the page. Any other leaves the ink as it was.
  claim if mark.is_painted and mark.overlap is :on_page | :partly_off {
    identical(@outlines, old @outlines + [mark.outline])
  } else {
    identical(@outlines, old @outlines)
  }

  // No mark is lost in silence.
  claim @outlines.size > old @outlines.size
    or @warnings.has(:wholly_off_page)
    or @warnings.has(:unpainted_marks)

  match mark.overlap {
    :on_page => {}
    :partly_off => if mark.is_painted { @warn(:partly_off_page) }
    :wholly_off => @warn(:wholly_off_page)
  }

  if not mark.is_painted { @warn(:unpainted_marks) }
  if mark.is_seen() { @outlines.push(mark.outline) }
}

fn Draft.finish(take self) -> Drawing {
  // The drawing has all the ink that was kept, and every warning.
  claim identical(result.outlines, old @outlines)
  claim every warning in old @warnings { result.warnings.has(warning.message()) }

  if covering.is_any_covered(@outlines, @fills) { @warn(:covered_lines) }
  Drawing { outlines: @outlines, warnings: @warnings.map(warning => warning.message()) }
}

fn error_at(text: Str, offset: Size, message: Str) -> ReadError {
  ReadError { line: scan.position(text, offset).line, message }
}

// Returns the file's tags and declarations as they're written, without its comments and text.
fn markup_in(text: Str) -> Text {
  var markup = "", tokens = html.tokenizer(text), start = tokens.position
  while tokens.next() is some(token) {
    source = text[start..tokens.position]
    if token is not :text(_) and not source.starts_with("<!--") { markup.add(source) }
    start = tokens.position
  }

  markup
}

// A viewer rejects such a file, and what follows the end may well be part of the picture.
fn refuse_more_tags(text: Str, edit tokens: html.Tokenizer) {
  loop {
    offset = tokens.position
    token = tokens.next() else return
    if token is :start(_) {
      fail error_at(text, offset, "there's more after the drawing's end")
    }
  }
}

pub fn read(text: Str) -> Drawing {
  var draft = Draft {}, open = List<Element>(), tokens = html.tokenizer(text)
  markup = markup_in(text)
  rules = sheet.read(text)
  if rules.has_ignored_rules { draft.warn(:style_sheets) }
  if markup.contains("<!ENTITY") { draft.warn(:xml_entities) }
  if markup.contains("<!ATTLIST") { draft.warn(:xml_defaults) }

  // An ignored rule could give any shape a stroke, so none is dropped for seeming to lack one.
  is_stroke_assumed = rules.has_ignored_rules
  document = Element {
    stroke: known(if is_stroke_assumed { :ink } else { :clear }),
    is_stroke_assumed,
  }

  // This is the element that a refusal names, which for a part of a text is the whole text.
  var blamed: (Size, Text) = (0, "")
  var do_copies_stay_hidden = false

  loop {
    offset = tokens.position
    token = tokens.next() else {
      last = open.last() else fail error_at(text, 0, "this isn't an SVG file")
      fail error_at(text, text.size, "the file ends before <{last.name}> is closed")
    }

    match token {
      :start(tag) => {
        name = tag.name.trim_prefix("svg:")
        if open.is_empty() and name != "svg" {
          fail error_at(text, offset, "this isn't an SVG file")
        }

        parent = open.last() else document
        role = if open.is_empty() { Role.group } else { role_of(name, parent.role) }
        style = Style(name, tag, rules)
        if role is not :text_part | :not_drawn { blamed = (offset, name) }

        // `all` can undo whatever hides the element itself.
        if role is not :not_drawn and style.declares_inline("all") {
          draft.warn(:ignored_property("all"))
        }

        {
          element = parent.child(name, role, tag, style)
          draft.add(element, tag, style)

          // A copy that's got this far is hidden, but what it copies could make itself visible.
          if name == "use" and element.role is :embedded and not do_copies_stay_hidden {
            if may_unhide(text) { fail not_made_of_lines() }
            do_copies_stay_hidden = true
          }

          if not tag.is_self_closing { open.push(element) }
        } catch e {
          fail error_at(text, blamed.0, "<{blamed.1}>: {e.message}")
        }
      }
      :end(name) => if open.pop()?.name != name.trim_prefix("svg:") {
        fail error_at(text, offset, "</{name}> doesn't close the last tag that was opened")
      }
      :text(_) | :comment(_) => continue
    }

    if open.is_empty() { break }
  }

  refuse_more_tags(text, edit tokens)
  draft.finish()
}

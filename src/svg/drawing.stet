// Finds the lines in an SVG file, by walking its tags. An element that would show in a viewer and
// can't be read is refused, so that the puzzle doesn't silently lack a part of the drawing.
import html { Tag }
import scan
import ../curves { Outline }
import ./draft { Draft }
import ./hidden { HiddenCheck, Undrawable }
import ./ignored
import ./looks { Look, is_rendered }
import ./page
import ./paints
import ./shapes { Shape }
import ./sheet { Sheet }
import ./style { Style, known }

pub data Drawing { outlines: List<Outline> = [], warnings: List<Text> = [] }

pub data ReadError { line: Int, message: Text }

type Role = group | shape(Shape) | undrawable(Undrawable) | not_shown

fn role_of(name: Str, parent: Role) -> Role {
  match parent {
    :group if name is "g" | "a" => :group
    :group if Shape.from_name(name) is some(shape) => :shape(shape)
    :group if hidden.kind_of(name) is some(kind) => :undrawable(kind)
    :undrawable(outer) if outer.kind_of_child(name) is some(kind) => :undrawable(kind)
    // This covers <defs>, <title>, what editors add for their own use, and what's inside a shape.
    else => :not_shown
  }
}

const not_svg = "this isn't an SVG file"

fn error_at(text: Str, offset: Size, message: Str) -> ReadError {
  ReadError { line: scan.position(text, offset).line, message }
}

// A viewer rejects such a file, and what follows the end may well be part of the picture.
fn refuse_more_tags(text: Str, edit tokens: html.Tokenizer) {
  loop {
    offset = tokens.position
    token = tokens.next() else return
    if token is :start(_) {
      fail error_at(text, offset, "there's more after the drawing's end")
    }
  }
}

// An element that hasn't been closed yet. `offset` is where it starts in the file.
data Element { name: Text, offset: Size, role: Role = :not_shown, look: Look = Look {} }

type Reader {
  text: Str,
  rules: Sheet,
  hidden_check: HiddenCheck,
  draft: Draft = Draft(),
  open: List<Element> = [],
}

// Adds to the draft what the element itself draws, and settles what its children inherit.
fn Reader.read_element(edit self, edit element: Element, tag: Tag) {
  (role, inherited) = match @open.last() {
    some(parent) => (role_of(element.name, parent.role), parent.look)
    none => (Role.group, Look.of_document(@rules.has_ignored_rules))
  }

  @draft.warn_all(ignored.by_name(element.name))
  if role is :not_shown { return }

  style = Style(element.name, tag, @rules)
  @draft.warn_all(ignored.even_if_hidden(style))

  rendered = is_rendered(style)
  if not rendered.value { return }

  element.role = role
  if role is :undrawable(kind) {
    @hidden_check.refuse_unless_hidden(kind, style, inherited.is_visible)
    element.look.is_visible = known(false)
    return
  }

  element.look = inherited.child(style, may_be_hidden: rendered.is_guess)
  if @open.is_empty() {
    element.look.page = page.of(tag, element.look.transform)
    if paints.has_dark_background(style, element.look.color.value) { @draft.darken_page() }
  }

  @draft.warn_all(ignored.in_group_or_shape(tag, style))
  if role is :shape(shape) { @draft.add_shape(element.look, shape, tag, style) }
}

fn Reader.open_element(edit self, tag: Tag, offset: Size) {
  var element = Element { name: tag.name.trim_prefix("svg:"), offset }
  if @open.is_empty() and element.name != "svg" { fail error_at(@text, offset, not_svg) }

  @read_element(edit element, tag) catch e {
    // A part of a text is refused as the whole text.
    refused = @open.last_where(outer => outer.role is :undrawable(:text)) else element
    fail error_at(@text, refused.offset, "<{refused.name}>: {e.message}")
  }

  if not tag.is_self_closing { @open.push(element) }
}

fn Reader.close_element(edit self, name: Str, offset: Size) {
  if @open.pop()?.name != name.trim_prefix("svg:") {
    fail error_at(@text, offset, "</{name}> doesn't close the last tag that was opened")
  }
}

// Reads up to the end of the <svg>.
fn Reader.read_root(edit self, edit tokens: html.Tokenizer) {
  loop {
    offset = tokens.position
    token = tokens.next() else {
      last = @open.last() else fail error_at(@text, 0, not_svg)
      fail error_at(@text, @text.size, "the file ends before <{last.name}> is closed")
    }

    match token {
      :start(tag) => @open_element(tag, offset)
      :end(name) => @close_element(name, offset)
      :text(_) | :comment(_) => continue
    }

    if @open.is_empty() { return }
  }
}

pub fn read(text: Str) -> Drawing {
  var reader = Reader { text, rules: sheet.read(text), hidden_check: HiddenCheck(text) }
  reader.draft.warn_all(ignored.in_file(text, reader.rules))

  var tokens = html.tokenizer(text)
  reader.read_root(edit tokens)
  refuse_more_tags(text, edit tokens)
  reader.draft.finish()
}

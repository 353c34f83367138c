// Photos, text and copies can't be drawn. Each is refused unless it's hidden, so that the puzzle
// doesn't silently lack a part of the drawing.
import ./errors { refusal }
import ./properties { parse_visibility }
import ./sheet
import ./style { Reading, Style, has_variable, known }

// An element that isn't made of lines and arcs.
pub type Undrawable = photo | text | text_part | use_copy | container

pub table kind_of(name: Str) -> Undrawable? {
  "image"                              => :photo
  "text" or "flowroot"                 => :text
  "use"                                => :use_copy
  "svg" or "switch" or "foreignobject" => :container
  else                                 => none
}

const text_parts = "tspan textpath a tref altglyph flowdiv flowpara flowspan flowline"

// Only the parts of a text can show. A viewer draws nothing that's inside a photo or a copy.
pub fn Undrawable.kind_of_child(self, name: Str) -> Undrawable? {
  if self is :text | :text_part and text_parts.words().has(name) { :text_part } else { none }
}

// Checks the undrawable elements of one SVG file.
pub type HiddenCheck { file: Str, sets_visible: Bool? = none }

pub fn HiddenCheck.new(file: Str) -> HiddenCheck { HiddenCheck { file } }

// Returns whether anything in the file may set `visibility` to visible. The file is searched once,
// however many copies it has.
fn HiddenCheck.may_unhide(edit self) -> Bool {
  if @sets_visible is some(found) { return found }

  given = sheet.values_anywhere(@file, "visibility")
  found = given.any(value => has_variable(value) or parse_visibility(value) == true)
  @sets_visible = found
  found
}

const not_made_of_lines = "it isn't made of lines and arcs. Convert it to a path, or remove it"

// The element is one that its `display` and `opacity` don't hide, so it's up to its `visibility`.
pub fn HiddenCheck.refuse_unless_hidden(
  edit self,
  kind: Undrawable,
  style: Style,
  is_parent_visible: Reading<Bool>,
) {
  // A container's children aren't read, and any of them could make itself visible.
  if kind is :container or properties.is_visible(style, is_parent_visible) != known(false) {
    // A mistake in the transform is named first. A part of a text can't have a transform.
    if kind is not :text_part { _ = properties.transform(style) }
    fail refusal(not_made_of_lines)
  }

  // What a copy stands for isn't looked up, and that could make itself visible too.
  if kind is :use_copy and @may_unhide() { fail refusal(not_made_of_lines) }
}

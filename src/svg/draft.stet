// Decides what each shape adds to the drawing, and what the teacher is warned of for it.
import html { Tag }
import ../covering { Fill }
import ../curves { Outline }
import ./drawing { Drawing }
import ./ignored
import ./looks { Look, Mark }
import ./shapes { Shape }
import ./style { Style }
import ./warnings { Warning }

// The drawing as far as it has been read.
pub type Draft {
  outlines: List<Outline> = [],
  fills: List<Fill> = [],      // those that could cover some of the outlines
  is_page_dark: Bool = false,  // a white shape could show on it, even before the first outline
  warnings: List<Warning> = [],
}

pub fn Draft.new() -> Draft { Draft {} }

pub fn Draft.darken_page(edit self) { @is_page_dark = true }

pub fn Draft.warn(edit self, take warning: Warning) {
  claim @warnings.has(warning)
  claim every earlier in old @warnings { @warnings.has(earlier) }

  @warnings.push_unique(warning)
}

pub fn Draft.warn_all(edit self, found: [Warning]) {
  for warning in found { @warn(warning) }
}

// White may be a detail on a dark shape or an eraser, and only the teacher can tell which.
fn Draft.warn_of_white(edit self, look: Look, marks: [Mark]) {
  has_bare_line = marks.any(mark => mark.is_seen() and mark.form is :dot | :straight)
  match (look.shown_stroke(), look.shown_fill()) {
    (:white, fill) if fill is not :ink or has_bare_line => @warn(:white_lines)
    (:clear, :white) if @is_page_dark or not @outlines.is_empty() => @warn(:white_shapes)
    else => {}
  }
}

// A fill can cover ink even if its own outline is left out.
fn Draft.add_fill(edit self, look: Look, shape: Shape, tag: Tag) {
  if @outlines.is_empty() or look.shown_fill() is :clear { return }

  // A white shape isn't refused for a size such as 100%, so it may lie anywhere.
  outlines = shapes.outlines(shape, tag) catch _ { return @warn(:covered_lines) }
  areas = look.areas(outlines)
  if areas.is_empty() { return }

  @fills.push(Fill { outlines: areas, rule: look.fill_rule, ink_before: @outlines.size })
}

pub fn Draft.add_shape(edit self, look: Look, shape: Shape, tag: Tag, style: Style) {
  if look.rests_on_guess(shape, tag) { @warn(:guessed_values) }

  @add_fill(look, shape, tag)
  if not look.shows_ink() {
    @warn_of_white(look, [])
    return
  }

  outlines = shapes.outlines(shape, tag)
  if @outlines.is_empty() and look.darkens_page(outlines) { @is_page_dark = true }

  marks = outlines.map(outline => look.mark(outline))
  if marks.is_empty() or marks.any(mark => mark.is_seen()) { @warn_of_white(look, marks) }

  @warn_all(ignored.in_geometry(style))
  for mark in take marks { @add_mark(mark) }
}

fn Draft.add_mark(edit self, take mark: Mark) {
  // A mark is kept whole if it's painted and touches the page. Any other leaves the ink as it was.
  claim if mark.is_painted and mark.overlap is :on_page | :partly_off {
    identical(@outlines, old @outlines + [mark.outline])
  } else {
    identical(@outlines, old @outlines)
  }

  // No mark is lost in silence.
  claim @outlines.size > old @outlines.size
    or @warnings.has(:wholly_off_page)
    or @warnings.has(:unpainted_marks)

  match mark.overlap {
    :on_page => {}
    :partly_off => if mark.is_painted { @warn(:partly_off_page) }
    :wholly_off => @warn(:wholly_off_page)
  }

  if not mark.is_painted { @warn(:unpainted_marks) }
  if mark.is_seen() { @outlines.push(mark.outline) }
}

pub fn Draft.finish(take self) -> Drawing {
  // The drawing has all the ink that was kept, and every warning.
  claim identical(result.outlines, old @outlines)
  claim every warning in old @warnings { result.warnings.has(warning.message()) }

  if covering.is_any_covered(@outlines, @fills) { @warn(:covered_lines) }
  Drawing { outlines: @outlines, warnings: @warnings.map(warning => warning.message()) }
}

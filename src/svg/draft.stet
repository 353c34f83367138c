// Decides what each shape adds to the drawing, and what the teacher is warned of for it.
import html { Tag }
import ../covering { Fill }
import ../curves { Outline }
import ./drawing { Drawing }
import ./guesses { Guesses }
import ./ignored
import ./looks { Look, Mark }
import ./shapes { Shape }
import ./style { Style }
import ./warnings { Warning }

// The drawing as far as it has been read.
pub type Draft {
  outlines: List<Outline> = [],
  fills: List<Fill> = [],      // those that could cover some of the outlines
  is_page_dark: Bool = false,  // a white shape could show on it, even before the first outline
  warnings: List<Warning> = [],
}

pub fn Draft.new() -> Draft { Draft {} }

pub fn Draft.darken_page(edit self) { @is_page_dark = true }

pub fn Draft.warn(edit self, take warning: Warning) {
  claim @warnings.has(warning)
  claim every earlier in old @warnings { @warnings.has(earlier) }

  @warnings.push_unique(warning)
}

pub fn Draft.warn_all(edit self, found: [Warning]) {
  for warning in found { @warn(warning) }
}

pub fn Draft.add_shape(edit self, look: Look, shape: Shape, tag: Tag, style: Style) {
  guesses = Guesses.about(look)

  // A fill can cover ink even if its own outline is left out.
  may_cover = look.shown_fill().value is not :clear and not @outlines.is_empty()

  // A long path is slow to read, so that's only done if something depends on it.
  var outlines = List<Outline>()
  if look.shows_ink() or guesses is not none or may_cover {
    outlines = shapes.outlines(shape, tag) catch e {
      if look.shows_ink() { fail e }

      // A shape with no ink isn't refused for a size such as 100%, so it may lie anywhere.
      if guesses is not none { @warn(:guessed_values) }
      if may_cover { @warn(:covered_lines) }
      []
    }
  }

  if guesses?.decide_any(outlines) == true { @warn(:guessed_values) }
  if may_cover { @add_fill(look, outlines) }
  if look.shows_ink() { @add_ink(look, outlines, style) }
  if @is_white_on_dark(look) { @warn(:white_shapes) }
}

// White may be a detail on a dark shape or an eraser, and only the teacher can tell which.
fn Draft.is_white_on_dark(self, look: Look) -> Bool {
  is_white_shape = look.shown_fill().value is :white and not look.shows_ink()
  is_white_shape and (@is_page_dark or not @outlines.is_empty())
}

fn Draft.add_fill(edit self, look: Look, outlines: [Outline]) {
  areas = look.areas(outlines)
  if areas.is_empty() { return }

  @fills.push(Fill { outlines: areas, rule: look.fill_rule, ink_before: @outlines.size })
}

// Returns whether a white stroke puts a black line where no dark fill has its edge.
fn has_white_line(look: Look, marks: [Mark]) -> Bool {
  if look.shown_stroke().value is not :white { return false }
  if look.shown_fill().value is :ink {
    return marks.any(mark => mark.is_seen() and mark.form is :dot | :straight)
  }

  // A shape with no size counts too.
  marks.is_empty() or marks.any(mark => mark.is_seen())
}

fn Draft.add_ink(edit self, look: Look, outlines: [Outline], style: Style) {
  if @outlines.is_empty() and look.darkens_page(outlines) { @darken_page() }

  marks = outlines.map(outline => look.mark(outline))
  if has_white_line(look, marks) { @warn(:white_lines) }
  @warn_all(ignored.in_geometry(style))
  for mark in take marks { @add_mark(mark) }
}

fn Draft.add_mark(edit self, take mark: Mark) {
  // A mark is kept whole if it's painted and touches the page. Any other leaves the ink as it was.
  claim if mark.is_painted and mark.overlap is :on_page | :partly_off {
    identical(@outlines, old @outlines + [mark.outline])
  } else {
    identical(@outlines, old @outlines)
  }

  // No mark is lost in silence.
  claim @outlines.size > old @outlines.size
    or @warnings.has(:wholly_off_page)
    or @warnings.has(:unpainted_marks)

  match mark.overlap {
    :on_page => {}
    :partly_off => if mark.is_painted { @warn(:partly_off_page) }
    :wholly_off => @warn(:wholly_off_page)
  }

  if not mark.is_painted { @warn(:unpainted_marks) }
  if mark.is_seen() { @outlines.push(mark.outline) }
}

pub fn Draft.finish(take self) -> Drawing {
  // The drawing has all the ink that was kept, and every warning.
  claim identical(result.outlines, old @outlines)
  claim every warning in old @warnings { result.warnings.has(warning.message()) }

  if covering.is_any_covered(@outlines, @fills) { @warn(:covered_lines) }
  Drawing { outlines: @outlines, warnings: @warnings.map(warning => warning.message()) }
}

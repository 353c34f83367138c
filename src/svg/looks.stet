// Works out what an element inherits, and so which parts of a shape a viewer paints.
import ../covering { FillRule }
import ../curves { Form, Outline }
import ./page { Overlap, Page }
import ./paints { Paint }
import ./properties
import ./style { Reading, Style, known }
import ./transforms { Transform }

// How an element is placed and painted, which is also what its children inherit.
pub data Look {
  page: Page? = none,
  transform: Transform = Transform {},
  may_be_hidden: Bool = false,  // its display or opacity is a guess, or an ancestor's is
  is_visible: Reading<Bool> = known(true),
  stroke: Reading<Paint> = known(:clear),
  is_stroke_assumed: Bool = false,  // only an ignored rule could give it one
  fill: Reading<Paint> = known(:ink),
  fill_rule: FillRule = :nonzero,
  color: Reading<Paint> = known(:ink),
  is_stroke_clear: Reading<Bool> = known(false),
  is_width_zero: Reading<Bool> = known(false),
  is_fill_clear: Reading<Bool> = known(false),
  has_cap: Reading<Bool> = known(false),  // the stroke goes on past a line's ends
}

// Returns what the <svg> inherits. An ignored rule could give any shape a stroke, so none is then
// dropped for seeming to lack one.
pub fn Look.of_document(has_ignored_rules: Bool) -> Look {
  if has_ignored_rules { Look { stroke: known(:ink), is_stroke_assumed: true } } else { Look {} }
}

// `display` and `opacity` hide all that's inside an element, whatever that says for itself.
pub fn is_rendered(style: Style) -> Reading<Bool> {
  is_displayed = properties.is_displayed(style) else known(true)
  is_clear = properties.is_zero(style, "opacity") else known(false)
  Reading {
    value: is_displayed.value and not is_clear.value,
    is_guess: is_displayed.is_guess or is_clear.is_guess,
  }
}

pub fn Look.child(self, style: Style, may_be_hidden: Bool) -> Look {
  own_stroke = paints.read(style, "stroke")
  Look {
    page: @page,
    transform: @transform.after(properties.transform(style)),
    may_be_hidden: @may_be_hidden or may_be_hidden,
    is_visible: properties.is_visible(style, @is_visible),
    stroke: own_stroke else @stroke,
    is_stroke_assumed: @is_stroke_assumed and own_stroke is none,
    fill: paints.read(style, "fill") else @fill,
    fill_rule: properties.fill_rule(style) else @fill_rule,
    color: paints.read(style, "color") else @color,
    is_stroke_clear: properties.is_zero(style, "stroke-opacity") else @is_stroke_clear,
    is_width_zero: properties.is_zero(style, "stroke-width") else @is_width_zero,
    is_fill_clear: properties.is_zero(style, "fill-opacity") else @is_fill_clear,
    has_cap: properties.has_cap(style, @has_cap),
  }
}

fn Look.resolve(self, paint: Reading<Paint>) -> Reading<Paint> {
  if paint.value is :current { @color } else { paint }
}

pub fn Look.shown_stroke(self) -> Reading<Paint> {
  paint = @resolve(@stroke)
  is_unseen = not @is_visible.value or @is_stroke_clear.value or @is_width_zero.value
  if is_unseen or paint.value is :clear { return known(:clear) }
  Reading {
    ..paint,
    is_guess: paint.is_guess or @is_stroke_clear.is_guess or @is_width_zero.is_guess,
  }
}

pub fn Look.shown_fill(self) -> Reading<Paint> {
  paint = @resolve(@fill)
  is_unseen = not @is_visible.value or @is_fill_clear.value
  if is_unseen or paint.value is :clear { return known(:clear) }
  Reading { ..paint, is_guess: paint.is_guess or @is_fill_clear.is_guess }
}

fn Look.shows_stroke(self) -> Bool { @shown_stroke().value is not :clear }

// A white fill with no stroke is usually a background, which has no outline to see.
pub fn Look.shows_ink(self) -> Bool { @shows_stroke() or @shown_fill().value is :ink }

// Returns whether an element that shows ink leaves any on a subpath of this form.
fn Look.paints(self, form: Form) -> Bool {
  if @transform.flattens() { return false }
  match form {
    :dot => @shows_stroke() and @has_cap.value
    :straight => @shows_stroke()
    :bent => true
  }
}

// A shape, or one subpath of it, where it lies in the drawing.
pub data Mark { outline: Outline, form: Form, overlap: Overlap, is_painted: Bool }

pub fn Mark.is_seen(self) -> Bool { @is_painted and @overlap is not :wholly_off }

fn Look.place(self, outline: Outline) -> Outline { outline.map(curve => @transform.apply(curve)) }

pub fn Look.mark(self, outline: Outline) -> Mark {
  // With no stroke, what shows is the edge of the fill, which goes all the way around.
  shown = if @shows_stroke() { outline } else { curves.closed(outline) }
  placed = @place(shown)
  form = curves.form_of(outline)
  Mark {
    outline: placed,
    form,
    overlap: @page?.overlap(placed) else :on_page,
    is_painted: @paints(form),
  }
}

// Returns the subpaths that a fill shows in, where they lie in the drawing.
pub fn Look.areas(self, outlines: [Outline]) -> List<Outline> {
  if @transform.flattens() { return [] }
  outlines.filter(outline => curves.form_of(outline) is :bent).map(outline => @place(outline))
}

pub fn Look.darkens_page(self, outlines: [Outline]) -> Bool {
  @shown_fill().value is :ink and @page?.is_under(@areas(outlines), @fill_rule) == true
}

// What the values of each property mean, apart from colors. A function of a Style returns none to
// leave the property to the element's parent, and a parser returns none if a value isn't valid.
import ../covering { FillRule }
import ./css_transforms { Outcome }
import ./errors { refusal }
import ./numbers { unit_letters }
import ./style { Reading, Style, guessed, has_variable, is_inherited, known }
import ./transforms { Transform }

// What a function such as url() or var() gives can't be known here, so it's taken to show.
pub fn is_function(value: Str) -> Bool { value.has('(') }

const lone_displays = """
  initial revert-layer contents inline-block inline-table inline-flex inline-grid table-row-group
  table-header-group table-footer-group table-row table-cell table-column-group table-column
  table-caption ruby-text -webkit-box -webkit-inline-box -webkit-flex -webkit-inline-flex
  """

// Apart from the lone ones, a display has at most one word of each kind (CSS Display 3, section 2).
fn parse_is_displayed(value: Str) -> Reading<Bool>? {
  if value == "none" { return known(false) }

  // Escapes aren't decoded, so a value that has one may well be valid.
  if has_variable(value) or value.has('\\') { return guessed(true) }
  if lone_displays.words().has(value) { return known(true) }

  words = value.words().list()
  has_outer = words.any(word => word is "block" | "inline")
  has_marker = words.has("list-item")
  has_inner = words.any(word => {
    word is "flow" | "flow-root"
      or (not has_marker and word is "table" | "flex" | "grid" | "ruby" | "math")
  })

  if words.size == [has_outer, has_marker, has_inner].count(has => has) {
    known(true)
  } else {
    none
  }
}

pub fn is_displayed(style: Style) -> Reading<Bool>? {
  style.strongest("display", parse_is_displayed)
}

const length_units = "px pt pc mm cm in q em ex ch rem vw vh vmin vmax"

// A zero hides ink, so it only counts if a viewer would take it as valid. A negative opacity counts
// as zero, but a negative width doesn't.
fn parse_is_zero(name: Str, value: Str) -> Reading<Bool>? {
  if value == "initial" { return known(false) }
  if is_function(value) { return guessed(false) }

  digits = value.trim_chars(unit_letters)
  number = try digits.to_float()
  is_width = name == "stroke-width"
  if number > 0.0 or (number < 0.0 and is_width) { return known(false) }

  unit = try value.strip_prefix(digits)
  is_allowed = unit is "" | "%" or (is_width and length_units.words().has(unit))
  if is_allowed and not digits.ends_with(".") { known(true) } else { none }
}

pub fn is_zero(style: Style, name: Str) -> Reading<Bool>? {
  style.strongest(name, value => parse_is_zero(name, value))
}

pub table parse_visibility(value: Str) -> Bool? {
  "visible" or "initial" => true
  "hidden" or "collapse" => false
  else                   => none
}

pub fn is_visible(style: Style, inherited: Reading<Bool>) -> Reading<Bool> {
  style.switch("visibility", inherited, parse_visibility)
}

table parse_has_cap(value: Str) -> Bool? {
  "round" or "square" => true
  "butt" or "initial" => false
  else                => none
}

pub fn has_cap(style: Style, inherited: Reading<Bool>) -> Reading<Bool> {
  style.switch("stroke-linecap", inherited, parse_has_cap)
}

fn parse_fill_rule(value: Str) -> FillRule? {
  if value == "initial" { :nonzero } else { FillRule.from_name(value) }
}

pub fn fill_rule(style: Style) -> FillRule? { style.strongest("fill-rule", parse_fill_rule) }

fn parse_transform(value: Str) -> Outcome<Transform>? {
  if has_variable(value) { return :unsupported }

  outcome = css_transforms.parse(value)
  if outcome is :slip { none } else { outcome }
}

// Returns the element's own transform, which CSS and the attribute each spell in their own way.
pub fn transform(style: Style) -> Transform {
  winner = style.winner_in_css("transform", parse_transform)
  if not winner.is_given() and style.tag.get("transform")?.trim() is some(attribute) {
    if not is_inherited(attribute.lower_ascii()) { return transforms.read(attribute) }
  }

  outcome = winner.value else return Transform {}
  if outcome is :followed(own) { return own }
  fail refusal(
    "a transform in CSS has to be 2D, with lengths in px, pt, pc, mm, cm or in, "
      + "and angles in deg, grad, rad or turn"
  )
}

// The properties that an element is given, by its attributes, its `style` and the style sheets.
// A method that returns none leaves the property to the element's parent.
import html { Tag }
import ../covering { FillRule }
import ./css_transforms { Outcome }
import ./errors { refusal }
import ./numbers { unit_letters }
import ./sheet { Block, Sheet, Strength, attribute_strength, inherited_strength }
import ./transforms { Transform }

pub type Style { tag: read Tag, blocks: List<Frozen<Block>> }

pub fn Style.new(name: Str, tag: Tag, rules: Sheet) -> Style {
  from tag

  Style { tag, blocks: rules.blocks_for(name, tag) }
}

// Returns whether CSS gives the property a value, as opposed to an attribute.
pub fn Style.declares(self, name: Str) -> Bool { @blocks.any(block => block.value.has(name)) }

pub fn Style.declares_inline(self, name: Str) -> Bool { @blocks.last()?.value.has(name) == true }

fn is_inherited(value: Str) -> Bool { value is "inherit" | "unset" | "revert" }

// A viewer takes such a value as valid for any property, since it's only filled in later.
pub fn has_variable(value: Str) -> Bool {
  ["var(", "env(", "attr(", "if("].any(function => value.contains(function))
}

// The strongest of the values that a property has been given.
pub data Winner<T: Owned> {
  value: T? = none,  // none leaves the property to the element's parent
  strength: Strength = inherited_strength,
  variable_strength: Strength = inherited_strength,  // of the strongest one that was passed over
}

// Returns whether the value is valid. As in a viewer, one that isn't is passed over.
fn Winner.offer(edit self, given: Str, strength: Strength, parse: fn(Str) -> T?) -> Bool {
  value = if given.is_empty() or is_inherited(given) { none } else { parse(given) }
  if value is none and not is_inherited(given) {
    if strength > @variable_strength and has_variable(given) { @variable_strength = strength }
    return false
  }

  if strength > @strength {
    @value = value
    @strength = strength
  }

  true
}

// Leaves out the attribute. Here and below, `parse` gets each value in lower case, and returns none
// if it isn't valid.
pub fn Style.winner_in_css<T: Owned>(self, name: Str, parse: fn(Str) -> T?) -> Winner<T> {
  var winner = Winner<T> {}
  for block in @blocks {
    rivals = block.value.get(name) else continue
    for rival in reverse rivals {
      if winner.offer(rival.value, rival.strength(), parse) { break }
    }
  }

  winner
}

fn Style.winner<T: Owned>(self, name: Str, parse: fn(Str) -> T?) -> Winner<T> {
  var winner = @winner_in_css(name, parse)
  if winner.strength < attribute_strength and @tag.get(name) is some(given) {
    _ = winner.offer(given.trim().lower_ascii(), attribute_strength, parse)
  }

  winner
}

// Returns none if the property is left to the element's parent.
pub fn Style.strongest<T: Owned>(self, name: Str, parse: fn(Str) -> T?) -> T? {
  @winner(name, parse).value
}

// What a property is taken to be. That's a guess if only a viewer could work out its value.
pub data Reading<T> { value: T, is_guess: Bool = false }

pub fn known<T>(take value: T) -> Reading<T> { Reading { value } }

pub fn guessed<T>(take value: T) -> Reading<T> { Reading { value, is_guess: true } }

// Reads a property that's on or off. The guess for a variable is that it changes nothing.
fn Style.switch(
  self,
  name: Str,
  inherited: Reading<Bool>,
  parse: fn(Str) -> Bool?,
) -> Reading<Bool> {
  winner = @winner(name, parse)
  reading = winner.value.map(value => known(value)) else inherited
  if winner.variable_strength > winner.strength { guessed(reading.value) } else { reading }
}

// What a function such as url() or var() gives can't be known here, so it's taken to show.
pub fn is_function(value: Str) -> Bool { value.has('(') }

const lone_displays = """
  initial revert-layer contents inline-block inline-table inline-flex inline-grid table-row-group
  table-header-group table-footer-group table-row table-cell table-column-group table-column
  table-caption ruby-text -webkit-box -webkit-inline-box -webkit-flex -webkit-inline-flex
  """

// Apart from the lone ones, a display has at most one word of each kind (CSS Display 3, section 2).
fn parse_is_displayed(value: Str) -> Reading<Bool>? {
  if value == "none" { return known(false) }

  // Escapes aren't decoded, so a value that has one may well be valid.
  if has_variable(value) or value.has('\\') { return guessed(true) }
  if lone_displays.words().has(value) { return known(true) }

  words = value.words().list()
  has_outer = words.any(word => word is "block" | "inline")
  has_marker = words.has("list-item")
  has_inner = words.any(word => {
    word is "flow" | "flow-root"
      or (not has_marker and word is "table" | "flex" | "grid" | "ruby" | "math")
  })

  if words.size == [has_outer, has_marker, has_inner].count(has => has) {
    known(true)
  } else {
    none
  }
}

pub fn Style.is_displayed(self) -> Reading<Bool>? { @strongest("display", parse_is_displayed) }

const length_units = "px pt pc mm cm in q em ex ch rem vw vh vmin vmax"

// A zero hides ink, so it only counts if a viewer would take it as valid. A negative opacity counts
// as zero, but a negative width doesn't.
fn parse_is_zero(name: Str, value: Str) -> Reading<Bool>? {
  if value == "initial" { return known(false) }
  if is_function(value) { return guessed(false) }

  digits = value.trim_chars(unit_letters)
  number = try digits.to_float()
  is_width = name == "stroke-width"
  if number > 0.0 or (number < 0.0 and is_width) { return known(false) }

  unit = try value.strip_prefix(digits)
  is_allowed = unit is "" | "%" or (is_width and length_units.words().has(unit))
  if is_allowed and not digits.ends_with(".") { known(true) } else { none }
}

pub fn Style.is_zero(self, name: Str) -> Reading<Bool>? {
  @strongest(name, value => parse_is_zero(name, value))
}

pub table parse_visibility(value: Str) -> Bool? {
  "visible" or "initial" => true
  "hidden" or "collapse" => false
  else                   => none
}

pub fn Style.is_visible(self, inherited: Reading<Bool>) -> Reading<Bool> {
  @switch("visibility", inherited, parse_visibility)
}

table parse_has_cap(value: Str) -> Bool? {
  "round" or "square" => true
  "butt" or "initial" => false
  else                => none
}

pub fn Style.has_cap(self, inherited: Reading<Bool>) -> Reading<Bool> {
  @switch("stroke-linecap", inherited, parse_has_cap)
}

fn parse_fill_rule(value: Str) -> FillRule? {
  if value == "initial" { :nonzero } else { FillRule.from_name(value) }
}

pub fn Style.fill_rule(self) -> FillRule? { @strongest("fill-rule", parse_fill_rule) }

fn parse_transform(value: Str) -> Outcome<Transform>? {
  if has_variable(value) { return :unsupported }

  outcome = css_transforms.parse(value)
  if outcome is :slip { none } else { outcome }
}

// Returns the element's own transform, which CSS and the attribute each spell in their own way.
pub fn Style.transform(self) -> Transform {
  winner = @winner_in_css("transform", parse_transform)
  if winner.strength < attribute_strength {
    attribute = (@tag.get("transform") else "").trim()
    return if is_inherited(attribute.lower_ascii()) {
      Transform {}
    } else {
      transforms.read(attribute)
    }
  }

  outcome = winner.value else return Transform {}
  if outcome is :followed(transform) { return transform }
  fail refusal(
    "a transform in CSS has to be 2D, with lengths in px, pt, pc, mm, cm or in, "
      + "and angles in deg, grad, rad or turn"
  )
}

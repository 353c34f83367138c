// The properties that an element is given, by its attributes, its `style` and the style sheets.
// Each method returns none if the property is left to the element's parent.
import colors
import html { Tag }
import ../covering { FillRule }
import ./sheet { Block, Sheet }

pub type Style { tag: read Tag, blocks: List<Frozen<Block>> }

pub fn Style.new(name: Str, tag: Tag, rules: Sheet) -> Style {
  from tag

  Style { tag, blocks: rules.blocks_for(name, tag) }
}

// Returns whether CSS gives the property a value, as opposed to an attribute.
pub fn Style.declares(self, name: Str) -> Bool { @blocks.any(block => block.value.has(name)) }

fn is_inherited(value: Str) -> Bool { value.lower_ascii() is "inherit" | "unset" | "revert" }

fn is_valid<T: Owned>(value: Str, parse: fn(Str) -> T?) -> Bool {
  is_inherited(value) or (not value.is_empty() and parse(value) is not none)
}

// As in a viewer, a value that isn't valid is passed over for the next strongest.
fn Style.strongest<T: Owned>(self, name: Str, parse: fn(Str) -> T?) -> T? {
  declared = @blocks.filter_map(block => {
    block.value.get(name)?.last_where(declaration => is_valid(declaration.value, parse))
  })

  winner = declared.max_by(declaration => declaration.strength())
  value: Str = winner?.value[..] else (try @tag.get(name)).trim()
  if value.is_empty() or is_inherited(value) { none } else { parse(value) }
}

pub fn Style.text(self, name: Str) -> Text? { @strongest<Text>(name, value => value) }

pub fn Style.keyword(self, name: Str) -> Text? { @text(name).map(value => value.lower_ascii()) }

// What a function such as url() or var() gives can't be known here, so it's taken to show.
fn is_function(value: Str) -> Bool { value.has('(') }

const unit_letters = ascii_set_where(c => c is 'a'..='z' | '%')
const length_units = "px pt pc mm cm in q em ex ch rem vw vh vmin vmax"

// A zero hides ink, so it only counts if a viewer would take it as valid.
fn parse_is_zero(name: Str, value: Str) -> Bool? {
  if value == "initial" or is_function(value) { return false }

  digits = value.trim_chars(unit_letters)
  if (try digits.to_float()) != 0.0 { return false }

  unit = try value.strip_prefix(digits)
  is_allowed = unit is "" | "%" or (name == "stroke-width" and length_units.words().has(unit))
  if is_allowed and not digits.ends_with(".") { true } else { none }
}

pub fn Style.is_zero(self, name: Str) -> Bool? {
  @strongest(name, value => parse_is_zero(name, value.lower_ascii()))
}

table parse_visibility(value: Str) -> Bool? {
  "visible" or "initial" => true
  "hidden" or "collapse" => false
  else                   => none
}

pub fn Style.is_visible(self) -> Bool? {
  @strongest("visibility", value => parse_visibility(value.lower_ascii()))
}

table parse_has_cap(value: Str) -> Bool? {
  "round" or "square" => true
  "butt" or "initial" => false
  else                => none
}

pub fn Style.has_cap(self) -> Bool? {
  @strongest("stroke-linecap", value => parse_has_cap(value.lower_ascii()))
}

fn parse_fill_rule(value: Str) -> FillRule? {
  if value == "initial" { :nonzero } else { FillRule.from_name(value) }
}

pub fn Style.fill_rule(self) -> FillRule? {
  @strongest("fill-rule", value => parse_fill_rule(value.lower_ascii()))
}

// `current` stands for the `color` property.
pub type Paint = clear | white | ink | current

// These are valid, though each viewer chooses how they look (CSS Color 4, section 6.2 and annex A).
const system_colors = """
  accentcolor accentcolortext activeborder activecaption activetext appworkspace background
  buttonborder buttonface buttonhighlight buttonshadow buttontext canvas canvastext captiontext
  field fieldtext graytext highlight highlighttext inactiveborder inactivecaption
  inactivecaptiontext infobackground infotext linktext mark marktext menu menutext scrollbar
  selecteditem selecteditemtext threeddarkshadow threedface threedhighlight threedlightshadow
  threedshadow visitedtext window windowframe windowtext
  """

fn parse_paint(name: Str, value: Str) -> Paint? {
  if colors.parse(value) is some(color) {
    if color.alpha() == 0 { return :clear }
    return if color.with_alpha(255) == colors.rgb(255, 255, 255) { :white } else { :ink }
  }

  match value {
    "none" if name != "color" => :clear
    "initial" => if name == "stroke" { :clear } else { :ink }
    "currentcolor" if name != "color" => :current
    else => if is_function(value) or system_colors.words().has(value) { :ink } else { none }
  }
}

pub fn Style.paint(self, name: Str) -> Paint? {
  @strongest(name, value => parse_paint(name, value.lower_ascii()))
}

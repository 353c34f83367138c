// The properties that an element sets, by their own attributes or in its `style`. Each function
// returns none if the element leaves the property to its parent.
import colors
import html { Tag }

fn without_comments(style: Str) -> Text {
  var kept = "", rest = style
  while rest.cut_text("/*") is (before, some(comment)) {
    kept.add(before)
    rest = comment.cut_text("*/").1 else ""
  }

  kept + rest
}

// Returns the values that the `style` attribute gives the property, with the strongest last.
pub fn declared(tag: Tag, name: Str) -> List<Text> {
  var plain = List<Text>(), important = List<Text>()
  style = without_comments(tag.get("style") else "")
  for declaration in style.split(';') {
    (key, some(given)) = declaration.cut(':') else continue
    if not key.trim().equals_no_case_ascii(name) { continue }

    if given.cut_last('!') is (value, some(mark))
        and mark.trim().equals_no_case_ascii("important") {
      important.push(value)
    } else {
      plain.push(given)
    }
  }

  plain + important
}

// As in a viewer, a value that isn't valid is passed over for the next strongest.
fn strongest<T: Owned>(tag: Tag, name: Str, parse: fn(Str) -> T?) -> T? {
  var values = declared(tag, name)
  if tag.get(name) is some(attribute) { values.insert(0, attribute) }

  for given in reverse values {
    value = given.trim()
    if value.lower_ascii() is "inherit" | "unset" | "revert" { return none }
    if not value.is_empty() and parse(value) is some(parsed) { return parsed }
  }

  none
}

pub fn text(tag: Tag, name: Str) -> Text? { strongest<Text>(tag, name, value => value) }

pub fn keyword(tag: Tag, name: Str) -> Text? { text(tag, name).map(value => value.lower_ascii()) }

// What a function such as url() or var() gives can't be known here, so it's taken to show.
fn is_function(value: Str) -> Bool { value.has('(') }

const unit_letters = ascii_set_where(c => c is 'a'..='z' | '%')

// Zero is the same in any unit.
fn parse_is_zero(value: Str) -> Bool? {
  if value == "initial" or is_function(value) { return false }
  value.trim_chars(unit_letters).to_float().map(number => number == 0.0)
}

pub fn is_zero(tag: Tag, name: Str) -> Bool? {
  strongest(tag, name, value => parse_is_zero(value.lower_ascii()))
}

table parse_visibility(value: Str) -> Bool? {
  "visible" or "initial" => true
  "hidden" or "collapse" => false
  else                   => none
}

pub fn is_visible(tag: Tag) -> Bool? {
  strongest(tag, "visibility", value => parse_visibility(value.lower_ascii()))
}

// `current` stands for the `color` property.
pub type Paint = clear | white | ink | current

// These are valid, though each viewer chooses how they look (CSS Color 4, section 6.2 and annex A).
const system_colors = """
  accentcolor accentcolortext activeborder activecaption activetext appworkspace background
  buttonborder buttonface buttonhighlight buttonshadow buttontext canvas canvastext captiontext
  field fieldtext graytext highlight highlighttext inactiveborder inactivecaption
  inactivecaptiontext infobackground infotext linktext mark marktext menu menutext scrollbar
  selecteditem selecteditemtext threeddarkshadow threedface threedhighlight threedlightshadow
  threedshadow visitedtext window windowframe windowtext
  """

fn parse_paint(name: Str, value: Str) -> Paint? {
  if colors.parse(value) is some(color) {
    if color.alpha() == 0 { return :clear }
    return if color.with_alpha(255) == colors.rgb(255, 255, 255) { :white } else { :ink }
  }

  match value {
    "none" if name != "color" => :clear
    "initial" => if name == "stroke" { :clear } else { :ink }
    "currentcolor" if name != "color" => :current
    else => if is_function(value) or system_colors.words().has(value) { :ink } else { none }
  }
}

pub fn paint(tag: Tag, name: Str) -> Paint? {
  strongest(tag, name, value => parse_paint(name, value.lower_ascii()))
}

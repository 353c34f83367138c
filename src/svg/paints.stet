// What the colors of a fill, a stroke and the page mean for a drawing in black on white.
import colors
import html/css_syntax { cut_outside, split_outside }
import ./numbers { starts_with_number }
import ./properties { is_function }
import ./style { Reading, Style, guessed, has_variable, known }

// `current` stands for the `color` property.
pub type Paint = clear | white | ink | current

// These are valid, though each viewer chooses how they look (CSS Color 4, section 6.2 and annex A).
const system_colors = """
  accentcolor accentcolortext activeborder activecaption activetext appworkspace background
  buttonborder buttonface buttonhighlight buttonshadow buttontext canvas canvastext captiontext
  field fieldtext graytext highlight highlighttext inactiveborder inactivecaption
  inactivecaptiontext infobackground infotext linktext mark marktext menu menutext scrollbar
  selecteditem selecteditemtext threeddarkshadow threedface threedhighlight threedlightshadow
  threedshadow visitedtext window windowframe windowtext
  """

// Of those, Chromium shows these as white.
const pale_system_colors = """
  accentcolortext activecaption appworkspace background canvas field highlighttext inactivecaption
  infobackground menu scrollbar selecteditemtext window
  """

fn may_be_color(value: Str) -> Bool {
  is_function(value)
    or colors.parse(value) is not none
    or value == "currentcolor"
    or system_colors.words().has(value)
}

// Returns none unless the value is a light-dark() with two colors. The first may be another, and
// however deep that goes, the text is read only once.
fn first_of_light_dark(value: Str) -> Str? {
  var rest = value, depth = 0
  while rest.trim().strip_prefix("light-dark(") is some(inside) {
    rest = inside
    depth += 1
  }

  light = cut_outside(rest, ",").0
  rest = rest[light.size..]
  for _ in 0..depth {
    (dark, after) = cut_outside(try rest.trim().strip_prefix(","), ")")
    if cut_outside(dark, ",").1 is not none or not may_be_color(dark.trim()) { return none }
    rest = try after
  }

  if depth > 0 and rest.is_empty() and may_be_color(light.trim()) { light.trim() } else { none }
}

fn parse_paint(name: Str, given: Str) -> Reading<Paint>? {
  value = first_of_light_dark(given) else given
  if colors.parse(value) is some(color) {
    if color.alpha() == 0 { return known(:clear) }
    return known(if color.with_alpha(255) == colors.rgb(255, 255, 255) { :white } else { :ink })
  }

  if is_function(value) { return guessed(:ink) }
  match value {
    "none" if name != "color" => known(:clear)
    "initial" => known(if name == "stroke" { :clear } else { :ink })
    "currentcolor" if name != "color" => known(:current)
    _ if pale_system_colors.words().has(value) => guessed(:ink)
    else => if system_colors.words().has(value) { known(:ink) } else { none }
  }
}

pub fn read(style: Style, name: Str) -> Reading<Paint>? {
  style.strongest(name, value => parse_paint(name, value))
}

const layer_separators = ascii_set(" \t\r\n,/")

const layout_words = """
  left center right top bottom auto cover contain repeat repeat-x repeat-y no-repeat space round
  scroll fixed local border-box padding-box content-box
  """

// What one word of a background gives. A variable may stand for a color or a picture.
type BackgroundWord = color(Paint) | picture | variable | no_picture | layout

fn parse_background_word(word: Str) -> BackgroundWord? {
  if word == "none" { return :no_picture }

  paint = parse_paint("background", word) else {
    return if starts_with_number(word) or layout_words.words().has(word) { :layout } else { none }
  }

  if word.starts_with("url(") or word.contains("gradient(") { return :picture }
  if paint.is_guess and has_variable(word) { :variable } else { :color(paint.value) }
}

fn parse_background(name: Str, value: Str) -> List<BackgroundWord>? {
  if value == "initial" { return [] }

  var words = List<BackgroundWord>()
  for word in split_outside(value, layer_separators) {
    if not word.is_empty() { words.push(try parse_background_word(word)) }
  }

  is_allowed = match name {
    "background-color" => words is [:color(_) | :variable]
    "background-image" => words.all(word => word is :picture | :variable | :no_picture)
    else => true
  }

  if is_allowed { words } else { none }
}

// `background` sets each of its parts, and no attribute sets any.
fn background(style: Style, part: Str) -> List<BackgroundWord> {
  whole = style.winner_in_css("background", value => parse_background("background", value))
  own = style.winner_in_css(part, value => parse_background(part, value))
  (if own.strength > whole.strength { own.value } else { whole.value }) else []
}

// A picture or a variable is taken to be dark. `color` is what `currentColor` stands for.
pub fn has_dark_background(style: Style, color: Paint) -> Bool {
  background(style, "background-image").any(word => word is :picture | :variable)
    or background(style, "background-color").any(word => {
      word is :color(:ink) | :variable or (word is :color(:current) and color is :ink)
    })
}

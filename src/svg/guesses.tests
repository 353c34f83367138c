import random
import ./drawing { Drawing }
import ./fixtures { covered_warning, drawing_of, guess_warning }

// These are all the properties that decide whether a shape shows.
table Property   | key: Str         | on: Str   | off: Str      | pale: Str {
  display        | "display"        | "inline"  | "none"        | "inline"
  opacity        | "opacity"        | "1"       | "0"           | "1"
  visibility     | "visibility"     | "visible" | "hidden"      | "visible"
  stroke         | "stroke"         | "red"     | "none"        | "white"
  stroke_opacity | "stroke-opacity" | "1"       | "0"           | "1"
  stroke_width   | "stroke-width"   | "1"       | "0"           | "1"
  cap            | "stroke-linecap" | "round"   | "butt"        | "round"
  fill           | "fill"           | "red"     | "none"        | "white"
  color          | "color"          | "red"     | "transparent" | "white"
  fill_opacity   | "fill-opacity"   | "1"       | "0"           | "1"
}

// `current` is currentColor for a fill, and on for any other property.
type Setting = on | off | pale | variable | current
type Settings = Map<Property, Setting>

table Figure | path: Str {
  dot        | "M1 1z"
  dash       | "M1 1h5"
  corner     | "M1 1h5v5"
  triangle   | "M1 1h5v5z"
  off_page   | "M99 1h5v5z"
}

// Returns how many of the figure's sides belong in the puzzle, and whether it shows on white.
fn sight(figure: Figure, settings: Settings) -> (Int, Bool) {
  off = Property.all.filter(property => settings.get(property) == :off)
  pale = Property.all.filter(property => settings.get(property) == :pale)
  if figure is :off_page or off.any(property => property is :display | :opacity | :visibility) {
    return (0, false)
  }

  is_stroked = not off.any(property => property is :stroke | :stroke_opacity | :stroke_width)
    and not (figure is :dot and off.has(:cap))
  has_dark_fill = figure is :corner | :triangle
    and not off.has(:fill_opacity)
    and not (off + pale).has(if settings.get(:fill) == :current { :color } else { :fill })
  if not is_stroked {
    return if has_dark_fill { (3, true) } else { (0, false) }
  }

  sides = if figure is :triangle { 3 } else if figure is :corner { 2 } else { 1 }
  (sides, has_dark_fill or not pale.has(:stroke))
}

// Returns every way to fill in the variables.
fn possibilities(settings: Settings) -> List<Settings> {
  open =
    Property.all.first_where(property => settings.get(property) == :variable) else return [settings]
  [Setting.on, :off, :pale].flat_map(setting => {
    var chosen = copy settings
    chosen[open] = setting
    possibilities(chosen)
  })
}

fn css(settings: Settings) -> Text {
  settings
    .map((property, setting) => {
      value = match setting {
        :current if property is :fill => "currentColor"
        :on | :current => property.on
        :off => property.off
        :pale => property.pale
        :variable => "var(--a)"
      }

      "{property.key}: {value};"
    })
    .join("")
}

test "there's a warning just when a variable could change what shows" (seed: Int) {
  // Most settings are on, or else hardly any figure would show.
  var rng = random.new(seed)
  settings: Settings = Map.of(Property.all, property => {
    choices = if property is :stroke | :fill { 5 } else { 12 }
    (property, Setting.all.get(rng.below(choices)) else :on)
  })

  figure = each(Figure.all)
  possible = possibilities(settings)
  is_in_doubt = possible.any(other => sight(figure, other) != sight(figure, possible[0]))

  // Every one of these loses to a later declaration.
  losers = css(Map.of(Property.all, property => (property, Setting.variable)))
  path = "path d='{figure.path}'"
  body = each(
    "<{path} style='CSS'/>",
    "<g style='CSS'><{path}/></g>",
    "<style>path\{CSS}</style><{path}/>",
  )
  page = "<svg viewBox='0 0 9 9'>{body}</svg>"
  found = drawing.read(page.replace("CSS", losers + css(settings)))
  expect found.warnings.has(guess_warning) == is_in_doubt

  // Each variable is taken to be on, apart from a cap's, which leaves the line without one.
  var taken = copy possible[0]
  if settings.get(:cap) == :variable { taken[:cap] = :off }
  expect found.outlines == drawing.read(page.replace("CSS", css(taken))).outlines
}

test "every kind of value that isn't worked out gets the var() warning, once" {
  doubt = each(
    "fill='url(#a) red'",
    "fill='color-mix(in srgb, white, white)'",
    "fill='light-dark(var(--a), red)'",
    "fill='light-dark(white)'",
    "fill='light-dark(white, null)'",
    "fill='Canvas'",
    "opacity='calc(1 - 1)'",
    "display='none' style='display: ENV(a)'",
    `display='none' style='display: bl\6f ck'`,
  )

  expect drawing_of("<circle r='9' {doubt}/>".repeat(2))
    == Drawing { ..drawing_of("<circle r='9'/>".repeat(2)), warnings: [guess_warning] }
  expect drawing_of("<circle r='1'/><circle r='9' {doubt}/>").warnings
    == [guess_warning, covered_warning]
}

test "a group's variable gets no warning if the shape has a value of its own" {
  property = each(Property.all)
  lines = "<path d='M1 1z M1 1h5v5' stroke='currentColor' style='{property.key}: {property.on}'/>"
  found = drawing_of("<g style='{property.key}: var(--a)'>{lines}</g>")
  expect found.warnings.has(guess_warning) == (property is :display | :opacity)
}

test "a variable that could bring back a mark that's left out is warned of" {
  found = drawing_of(
    each(
      "<g visibility='hidden'><circle r='9' style='visibility: var(--a)'/></g>",
      "<circle r='9%' visibility='hidden' style='visibility: var(--a)'/>",
      "<path d='M1 1z' stroke='red' style='stroke-linecap: var(--a)'/>",
    )
  )

  expect found.outlines.is_empty() and found.warnings.has(guess_warning)
}

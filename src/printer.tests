// A printer for the tests, which puts the finished SVG on sheets of paper as a browser would. It
// shares no code with the program. It panics at whatever it doesn't understand, so that nothing can
// move or hide a mark without the tests seeing it.
import colors
import html { Tag }
import vectors { Vec2, vec2 }

// In millimeters from a sheet's top left corner.
pub type Position = Vec2<F64>

pub data Segment { from: Position, to: Position }
pub data Frame { corner: Position, side: F64 }
pub data Words { text: Text, at: Position, height: F64, left: F64, right: F64 }

// All that's printed on one sheet.
pub data Sheet {
  size: Position,
  frames: List<Frame> = [],
  words: List<Words> = [],
  ink: List<Segment> = [],
  arrowheads: List<Segment> = [],  // from the middle of the base to the tip
}

// A printer can't reach this close to the paper's edge.
const unprintable = 6.0

table known_attributes(element: Str) -> Str? {
  "svg"              => "xmlns width height viewbox font-family fill stroke-linecap stroke-linejoin"
  "title" or "style" => ""
  "g"                => "class transform"
  "text"             => "x y font-size font-weight text-anchor"
  "rect"             => "x y width height fill stroke stroke-width"
  "path"             => "d fill stroke stroke-width"
  "polygon"          => "points fill"
  else               => none
}

fn check_is_understood(tag: Tag) {
  known = known_attributes(tag.name) else panic("an element that the printer knows")
  if not tag.attributes.all(((name, _)) => known.words().has(name)) {
    panic("attributes that the printer knows")
  }
}

fn number(text: Str?) -> F64 { text?.to_float() else panic("a number") }

fn positions(text: Str) -> List<Position> {
  text.words().map(word => vec2(number(word.cut(',').0), number(word.cut(',').1)))
}

pub fn segments(points: [Position]) -> List<Segment> {
  List.filled_by(points.size - 1, i => Segment { from: points[i], to: points[i + 1] })
}

fn millimeters(length: Str?) -> F64 {
  if length?.strip_suffix("in") is some(inches) { return 25.4 * number(inches) }
  number(length?.strip_suffix("mm"))
}

fn between(text: Str, start: Str, end: Str) -> List<Str> {
  inside = text.strip_prefix(start)?.strip_suffix(end) else panic("a form that the printer knows")
  inside.words().list()
}

fn translation(group: Tag) -> Position {
  transform = group.get("transform") else return vec2(0.0, 0.0)
  [x, y] = between(transform, "translate(", ")") else panic("two numbers")
  vec2(number(x), number(y))
}

// The picture is one long strip, which is cut wherever the style says that a sheet ends.
fn blank_sheets(root: Tag, style: Str) -> List<Sheet> {
  [across, down] = between(style, "@page \{ size:", "; margin: 0 }") else panic("a paper size")
  size = vec2(millimeters(across), millimeters(down))
  strip = vec2(millimeters(root.get("width")), millimeters(root.get("height")))
  if (root.get("viewbox") else "").words().map(word => number(word))
      != [0.0, 0.0, strip.x, strip.y] {
    panic("a picture that's drawn in millimeters")
  }

  if not strip.x.is_near(size.x, 0.001) { panic("a picture as wide as the paper") }
  count = ((strip.y - 0.001) / size.y).ceil().to_int() else panic("a number of sheets")
  List.filled(count, Sheet { size })
}

// Returns the sheet that these points of the strip fall on, and where they are on it.
fn land(sheets: [Sheet], origin: Position, points: [Position]) -> (Int, List<Position>) {
  size = sheets[0].size
  index = ((origin.y + points[0].y) / size.y).floor().to_int() else panic("a sheet's number")
  landed = points.map(point => origin + point - vec2(0.0, F64(index) * size.y))
  if not landed.all(
    at => [at.x, at.y, size.x - at.x, size.y - at.y].all(gap => gap >= unprintable)
  ) {
    panic("a mark that's wholly on one sheet")
  }

  (index, landed)
}

// Runs from 0 for black to 1 for white, or for no paint.
fn lightness(paint: Str?) -> F64 {
  if paint == "none" { return 1.0 }
  color = colors.parse(paint else "") else panic("a color")
  if color.alpha() != 255 { panic("an opaque color") }
  color.to_oklab().0
}

// Whether a pupil can see the mark, and it covers nothing else. Ink has to stand out from the
// frames, and a dot only shows if lines have round ends.
fn is_legible(tag: Tag, root: Tag) -> Bool {
  fill = tag.get("fill") else root.get("fill")
  match tag.name {
    "path" => fill == "none"
      and lightness(tag.get("stroke")) < 0.3
      and 0.3 <= number(tag.get("stroke-width")) <= 1.0
      and root.get("stroke-linecap") == "round"
    "rect" => fill == "none"
      and 0.6 < lightness(tag.get("stroke")) < 0.8
      and 0.1 <= number(tag.get("stroke-width")) < 0.3
    "polygon" => lightness(fill) < 0.7
    "text" => lightness(fill) < 0.5 and number(tag.get("font-size")) >= 1.0
    else => true
  }
}

// A background would hide whatever was drawn before it.
fn is_background(tag: Tag, sheets: [Sheet]) -> Bool {
  tag.get("width") == "100%"
    and lightness(tag.get("fill")) > 0.99
    and sheets.all(sheet => sheet == Sheet { size: sheet.size })
}

// As a share of the font's size. Over a word or a label, these are generous for Helvetica.
table width_of(letter: u8) -> F64 {
  'A'..='Z'                       => 0.95
  ' ' or ',' or '.' or 'i' or 'l' => 0.3
  'f' or 'r' or 't'               => 0.4
  else                            => 0.6
}

// The share of a text's width that's on the left of its position.
table share_before(anchor: Str) -> F64? {
  "start"  => 0.0
  "middle" => 0.5
  "end"    => 1.0
  else     => none
}

fn draw(edit sheets: [Sheet], origin: Position, tag: Tag, text: Str) {
  match tag.name {
    "path" => for run in (tag.get("d") else "").split('M') {
      if run.is_empty() { continue }
      (index, points) = land(sheets, origin, positions(run))
      sheets[index].ink.append(segments(points))
    }
    "polygon" => {
      (index, points) = land(sheets, origin, positions(tag.get("points") else ""))
      [left, tip, right] = points else panic("a triangle")
      base = left.mix(right, 0.5)
      if min((tip - base).length(), (right - left).length()) < 0.5 {
        panic("an arrowhead that shows")
      }

      sheets[index].arrowheads.push(Segment { from: base, to: tip })
    }
    "rect" => {
      if tag.get("width") != tag.get("height") { panic("a square") }
      (corner, side) = (vec2(number(tag.get("x")), number(tag.get("y"))), number(tag.get("width")))
      (index, points) = land(sheets, origin, [corner, corner + vec2(side, side)])
      sheets[index].frames.push(Frame { corner: points[0], side })
    }
    "text" => {
      at = vec2(number(tag.get("x")), number(tag.get("y")))
      height = number(tag.get("font-size"))
      var width = 0.0
      for letter in text.bytes { width += width_of(letter) * height }

      share = share_before(tag.get("text-anchor") else "start") else panic("an anchor")
      start = at - vec2(share * width, 0.0)
      (index, points) = land(sheets, origin, [at, start, start + vec2(width, -height)])
      if not text.is_empty() {
        sheets[index].words.push(Words {
          text,
          at: points[0],
          height,
          left: points[1].x,
          right: points[2].x,
        })
      }
    }
    else => {}
  }
}

pub fn print(svg: Str) -> List<Sheet> {
  tokens = html.tokens(svg)
  :start(root) = tokens[0] else panic("an SVG file")
  var sheets = List<Sheet>(), origins: List<Position> = [vec2(0.0, 0.0)]
  for i, token in tokens {
    if token is :end(name) and name == "g" { _ = origins.pop() }
    :start(tag) = token else continue
    check_is_understood(tag)

    origin = origins[origins.size - 1]
    text = if tokens[i + 1] is :text(content) { content[..] } else { "" }
    match tag.name {
      "style" => sheets = blank_sheets(root, text)
      "g" => origins.push(origin + translation(tag))
      "rect" if is_background(tag, sheets) => {}
      else => {
        if not is_legible(tag, root) { panic("a mark that's legible") }
        draw(edit sheets, origin, tag, text)
      }
    }
  }

  sheets
}

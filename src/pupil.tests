// A pupil for the tests, who sees only the finished SVG and does what its instructions say. It
// shares no code with the program.
import html
import vectors { Vec2, vec2 }

pub type Position = Vec2<F64>
pub data Segment { from: Position, to: Position }
pub data Frame { corner: Position, side: F64 }
data Words { text: Text, at: Position }

// All that's drawn on one page.
pub type Sheet {
  pub frames: List<Frame> = [],
  words: List<Words> = [],
  pub ink: List<Segment> = [],
  pub arrowheads: List<Segment> = [],  // from the middle of the base to the tip
}

pub data SeenTile { label: Text, frame: Frame, ink: List<Segment>, up: Position }

// Positions are written to 0.01 mm.
const rounding = 0.02

fn number(text: Str?) -> F64 { text?.to_float() else panic("a number") }

fn positions(text: Str) -> List<Position> {
  text.words().map(word => vec2(number(word.cut(',').0), number(word.cut(',').1)))
}

pub fn segments(points: [Position]) -> List<Segment> {
  List.filled_by(points.size - 1, i => Segment { from: points[i], to: points[i + 1] })
}

pub fn look_at(svg: Str, page: Str) -> Sheet {
  var sheet = Sheet {}, is_on_page = false
  tokens = html.tokens(svg)
  for i, token in tokens {
    :start(tag) = token else continue
    if tag.get("class") is some(name) { is_on_page = name == page }
    if not is_on_page { continue }

    if tag.name == "path" {
      for run in (tag.get("d") else "").split('M') {
        if not run.is_empty() { sheet.ink.append(segments(positions(run))) }
      }
    } else if tag.name == "polygon" {
      [left, tip, right] = positions(tag.get("points") else "") else panic("a triangle")
      sheet.arrowheads.push(Segment { from: left.mix(right, 0.5), to: tip })
    } else if tag.name == "rect" {
      corner = vec2(number(tag.get("x")), number(tag.get("y")))
      sheet.frames.push(Frame { corner, side: number(tag.get("width")) })
    } else if tag.name == "text" and tokens[i + 1] is :text(text) {
      sheet.words.push(Words { text, at: vec2(number(tag.get("x")), number(tag.get("y"))) })
    }
  }

  sheet
}

fn Frame.center(self) -> Position { @corner + vec2(@side, @side) / 2.0 }

fn Frame.holds(self, point: Position) -> Bool {
  (point - @center()).max_abs_component() <= @side / 2.0 + rounding
}

// A tile's label is the nearest writing to its top left corner.
pub fn Sheet.tiles(self) -> List<SeenTile> {
  @frames.map(frame => {
    label = @words.min_by(words => (words.at - frame.corner).length()) else panic("a label")
    ink = @ink.filter(segment => frame.holds(segment.from) and frame.holds(segment.to))
    arrowhead = @arrowheads.first_where(arrow => frame.holds(arrow.from))
    up = arrowhead.map(arrow => (arrow.to - arrow.from).normalize_or_zero().map(F64.round))
    SeenTile { label: label.text, frame, ink, up: up else vec2(0.0, -1.0) }
  })
}

// Finds the square that's below the label's letter, and level with its number.
pub fn Sheet.square(self, label: Str) -> Frame {
  letter = @words.first_where(words => words.text == label[..1]) else panic("a letter")
  digits = @words.first_where(words => words.text == label[1..]) else panic("a number")
  @frames.first_where(frame => frame.holds(vec2(letter.at.x, digits.at.y))) else panic("a square")
}

// Frames of the same size are adjacent if they're in line, and too close to fit a third between.
fn Frame.is_next_to(self, other: Frame) -> Bool {
  apart = (@corner - other.corner).abs()
  min(apart.x, apart.y) <= rounding and rounding < max(apart.x, apart.y) < 1.9 * @side
}

// Returns the labels of the tiles that are side by side both on their sheet and in the grid.
pub fn neighbors_side_by_side(svg: Str) -> List<(Text, Text)> {
  (seen, blank) = (look_at(svg, "tiles").tiles(), look_at(svg, "grid"))
  var pairs = List<(Text, Text)>()
  for i, second in seen {
    for first in seen[..i] {
      if first.frame.is_next_to(second.frame)
          and blank.square(first.label).is_next_to(blank.square(second.label)) {
        pairs.push((first.label, second.label))
      }
    }
  }

  pairs
}

// Returns where a point is from the tile's center, once the page is turned as the arrowhead says.
fn SeenTile.as_turned(self, point: Position) -> Position {
  angle = (-90.0).to_radians() - @up.y.atan2(@up.x)
  (point - @frame.center()).rotate(vec2(angle.cos(), angle.sin()))
}

// Copies each tile into the blank grid, at the same size.
pub fn solve(svg: Str) -> List<Segment> {
  blank = look_at(svg, "grid")
  var copied = List<Segment>()
  for tile in look_at(svg, "tiles").tiles() {
    square = blank.square(tile.label)
    for segment in tile.ink {
      copied.push(Segment {
        from: square.center() + tile.as_turned(segment.from),
        to: square.center() + tile.as_turned(segment.to),
      })
    }
  }

  copied
}

fn Segment.distance_to(self, point: Position) -> F64 {
  along = @to - @from
  t = if @from == @to { 0.0 } else { (point - @from).dot(along) / along.length_squared() }
  (@from + along * t.clamp(0.0, 1.0) - point).length()
}

fn covers(picture: [Segment], other: [Segment], tolerance: F64) -> Bool {
  other.all(segment => [0.0, 0.13, 0.29, 0.41, 0.5, 0.63, 0.77, 0.91, 1.0].all(t => {
    picture.any(mine => mine.distance_to(segment.from.mix(segment.to, t)) <= tolerance)
  }))
}

// Whether each picture's ink is within 0.05 mm of the other's.
pub fn is_same_picture(a: [Segment], b: [Segment]) -> Bool {
  covers(a, b, 0.05) and covers(b, a, 0.05)
}

// Returns the picture's top left corner and its longer side.
fn bounds(picture: [Segment]) -> (Position, F64) {
  var low = picture[0].from, high = low
  for segment in picture {
    low = low.min(segment.from).min(segment.to)
    high = high.max(segment.from).max(segment.to)
  }

  (low, (high - low).max_abs_component())
}

// Moves and enlarges the original to lie over the copy.
pub fn laid_over(original: [Segment], copied: [Segment]) -> List<Segment> {
  (from_corner, from_size) = bounds(original)
  (to_corner, to_size) = bounds(copied)
  original.map(segment => Segment {
    from: to_corner + (segment.from - from_corner) * (to_size / from_size),
    to: to_corner + (segment.to - from_corner) * (to_size / from_size),
  })
}

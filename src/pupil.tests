// A pupil for the tests, who sees only the printed sheets and does what their instructions say. It
// shares no code with the program.
import vectors { vec2 }
import ./printer { Frame, Position, Segment, Sheet, Words }

pub data SeenTile { label: Text, frame: Frame, ink: List<Segment>, up: Position }

// Positions are written to 0.01 mm.
const rounding = 0.02

table page_with(heading: Str) -> Str? {
  "Scrambled squares" => "tiles"
  "Your grid"         => "grid"
  "The answer"        => "answer"
  else                => none
}

// Names the pages whose headings are on the sheet.
pub fn pages_on(sheet: Sheet) -> List<Text> {
  sheet.words.filter_map(
    words => page_with(words.text.cut_text(", sheet ").0).map(page => "{page}")
  )
}

pub fn sheets_with(page: Str, sheets: [Sheet]) -> List<Sheet> {
  sheets.filter(sheet => pages_on(sheet).has(page))
}

// Finds the sheet that this one says joins it there, by the number in its heading.
fn Sheet.follower(self, direction: Str, sheets: [Sheet]) -> Int? {
  ending = " joins {direction}."
  note = try @words.first_where(words => words.text.contains(ending))
  number = note.text.cut_text(ending).0.words().last() else panic("a sheet's number")
  title = "Your grid, sheet {number} of {sheets.size}"
  sheets.find_where(sheet => sheet.words.any(words => words.text == title))
    else panic("the sheet that's named")
}

// Returns how far each grid sheet moves when they're taped together as they say.
pub fn tape(sheets: [Sheet]) -> List<Position> {
  var moves = Map.of_pairs([(0, vec2(0.0, 0.0))])
  for i, sheet in sheets {
    (first, last) = (sheet.frames[0], sheet.frames[sheet.frames.size - 1])
    for (direction, corner) in [
      ("on the right", vec2(last.corner.x + last.side, first.corner.y)),
      ("below", vec2(first.corner.x, last.corner.y + last.side)),
    ] {
      next = sheet.follower(direction, sheets) else continue
      move = moves[i] + corner - sheets[next].frames[0].corner
      if (moves.get_or_insert(next, move) - move).length() > rounding { panic("joins that agree") }
    }
  }

  List.filled_by(sheets.size, i => moves.get(i) else panic("a place for every sheet"))
}

// Returns all of a page's sheets as one, which is blank if there are none. The grid's are taped
// together, and the others are laid a meter apart.
pub fn look_at(svg: Str, page: Str) -> Sheet {
  printed = printer.print(svg)
  sheets = sheets_with(page, printed)
  moves = if page == "grid" {
    tape(sheets)
  } else {
    List.filled_by(sheets.size, i => vec2(1000.0 * F64(i), 0.0))
  }

  var desk = Sheet { size: printed[0].size }
  for i, sheet in sheets { desk.add(sheet, moves[i]) }
  desk
}

fn Segment.moved(self, move: Position) -> Segment { Segment { from: @from + move, to: @to + move } }

fn Sheet.add(edit self, other: Sheet, move: Position) {
  @frames.append(other.frames.map(frame => Frame { ..frame, corner: frame.corner + move }))
  @ink.append(other.ink.map(segment => segment.moved(move)))
  @arrowheads.append(other.arrowheads.map(arrow => arrow.moved(move)))
  @words.append(other.words.map(words => {
    Words { ..words, at: words.at + move, left: words.left + move.x, right: words.right + move.x }
  }))
}

fn Frame.center(self) -> Position { @corner + vec2(@side, @side) / 2.0 }

fn Frame.holds(self, point: Position) -> Bool {
  (point - @center()).max_abs_component() <= @side / 2.0 + rounding
}

// A tile's label is the nearest writing to its top left corner.
fn Frame.label_on(self, sheet: Sheet) -> Words {
  sheet.words.min_by(words => (words.at - @corner).length()) else panic("a label")
}

pub fn tiles_on(sheet: Sheet) -> List<SeenTile> {
  sheet.frames.map(frame => {
    label = frame.label_on(sheet)
    ink = sheet.ink.filter(segment => frame.holds(segment.from) and frame.holds(segment.to))
    arrowhead = sheet.arrowheads.first_where(arrow => frame.holds(arrow.from))
    up = arrowhead.map(arrow => (arrow.to - arrow.from).normalize_or_zero().map(F64.round))
    SeenTile { label: label.text, frame, ink, up: up else vec2(0.0, -1.0) }
  })
}

// Returns two opposite corners of the room that a tile takes, with its label and its arrowhead.
fn Frame.room_on(self, sheet: Sheet) -> (Position, Position) {
  label = @label_on(sheet)
  var low = @corner.min(label.at - vec2(0.0, label.height)), high = @corner + vec2(@side, @side)
  for arrow in sheet.arrowheads.filter(arrow => @holds(arrow.from)) {
    low = low.min(arrow.to)
    high = high.max(arrow.to)
  }

  (low, high)
}

fn boxes_meet(a: (Position, Position), b: (Position, Position)) -> Bool {
  overlap = a.1.min(b.1) - a.0.max(b.0)
  overlap.x >= 0.0 and overlap.y >= 0.0
}

// Whether no tile, label or arrowhead runs into another tile's.
pub fn are_tiles_apart(sheet: Sheet) -> Bool {
  rooms = sheet.frames.map(frame => frame.room_on(sheet))
  for i, room in rooms {
    if rooms[..i].any(other => boxes_meet(room, other)) { return false }
  }

  true
}

// Whether no writing, down to the tails of its letters, runs into a frame or other writing.
pub fn is_writing_clear(sheet: Sheet) -> Bool {
  var taken = sheet.frames.map(frame => (frame.corner, frame.corner + vec2(frame.side, frame.side)))
  for words in sheet.words {
    room = (
      vec2(words.left, words.at.y - words.height),
      vec2(words.right, words.at.y + 0.22 * words.height),
    )
    if taken.any(other => boxes_meet(room, other)) { return false }
    taken.push(room)
  }

  true
}

// Finds the square that's below the label's letter, and level with its number.
pub fn square_for(label: Str, sheet: Sheet) -> Frame {
  letter = sheet.words.first_where(words => words.text == label[..1]) else panic("a letter")
  digits = sheet.words.first_where(words => words.text == label[1..]) else panic("a number")
  sheet.frames.first_where(frame => frame.holds(vec2(letter.at.x, digits.at.y)))
    else panic("a square")
}

// Frames of the same size are adjacent if they're in line, and too close to fit a third between.
fn Frame.is_next_to(self, other: Frame) -> Bool {
  apart = (@corner - other.corner).abs()
  min(apart.x, apart.y) <= rounding and rounding < max(apart.x, apart.y) < 1.9 * @side
}

// Returns the labels of the tiles that are side by side both on their sheet and in the grid.
pub fn neighbors_side_by_side(svg: Str) -> List<(Text, Text)> {
  (seen, blank) = (tiles_on(look_at(svg, "tiles")), look_at(svg, "grid"))
  var pairs = List<(Text, Text)>()
  for i, second in seen {
    for first in seen[..i] {
      if first.frame.is_next_to(second.frame)
          and square_for(first.label, blank).is_next_to(square_for(second.label, blank)) {
        pairs.push((first.label, second.label))
      }
    }
  }

  pairs
}

// Returns where a point is from the tile's center, once the page is turned as the arrowhead says.
fn SeenTile.as_turned(self, point: Position) -> Position {
  angle = (-90.0).to_radians() - @up.y.atan2(@up.x)
  (point - @frame.center()).rotate(vec2(angle.cos(), angle.sin()))
}

// Copies each tile into the blank grid, at the same size.
pub fn solve(svg: Str) -> List<Segment> {
  blank = look_at(svg, "grid")
  var copied = List<Segment>()
  for tile in tiles_on(look_at(svg, "tiles")) {
    square = square_for(tile.label, blank)
    for segment in tile.ink {
      copied.push(Segment {
        from: square.center() + tile.as_turned(segment.from),
        to: square.center() + tile.as_turned(segment.to),
      })
    }
  }

  copied
}

fn Segment.distance_to(self, point: Position) -> F64 {
  along = @to - @from
  t = if @from == @to { 0.0 } else { (point - @from).dot(along) / along.length_squared() }
  (@from + along * t.clamp(0.0, 1.0) - point).length()
}

fn covers(picture: [Segment], other: [Segment], tolerance: F64) -> Bool {
  other.all(segment => [0.0, 0.13, 0.29, 0.41, 0.5, 0.63, 0.77, 0.91, 1.0].all(t => {
    picture.any(mine => mine.distance_to(segment.from.mix(segment.to, t)) <= tolerance)
  }))
}

// Whether each picture's ink is within 0.05 mm of the other's.
pub fn is_same_picture(a: [Segment], b: [Segment]) -> Bool {
  covers(a, b, 0.05) and covers(b, a, 0.05)
}

// Returns the picture's top left corner and its longer side.
fn bounds(picture: [Segment]) -> (Position, F64) {
  var low = picture[0].from, high = low
  for segment in picture {
    low = low.min(segment.from).min(segment.to)
    high = high.max(segment.from).max(segment.to)
  }

  (low, (high - low).max_abs_component())
}

// Moves and enlarges the original to lie over the copy.
pub fn laid_over(original: [Segment], copied: [Segment]) -> List<Segment> {
  (from_corner, from_size) = bounds(original)
  (to_corner, to_size) = bounds(copied)
  original.map(segment => Segment {
    from: to_corner + (segment.from - from_corner) * (to_size / from_size),
    to: to_corner + (segment.to - from_corner) * (to_size / from_size),
  })
}

// Clips a drawing into tiles, one for each square that has ink in it.
import ./grid { Piece, Point, Square, side }

// Points that are joined by straight lines. A dot is the same point twice.
pub type Stroke = List<Point> where it.size >= 2

// A position on a tile, from its top left corner.
pub data Spot { x: Inset, y: Inset }
pub type Inset = Int where 0 <= it <= side

pub data Line { from: Spot, to: Spot }
pub data Tile { square: Square, lines: List<Line> }

// Returns the piece as its square's tile shows it.
fn line_on_tile(piece: Piece) -> Line {
  (left, top) = (piece.square.column * side, piece.square.row * side)
  Line {
    from: Spot { x: piece.from.x - left, y: piece.from.y - top },
    to: Spot { x: piece.to.x - left, y: piece.to.y - top },
  }
}

// Putting a tile on its square puts each line back where it came from.
pub proof fn line_goes_back(piece: Piece) {
  spec line = line_on_tile(piece)
  spec left = piece.square.column * side
  spec top = piece.square.row * side
  claim left + line.from.x == piece.from.x and top + line.from.y == piece.from.y
  claim left + line.to.x == piece.to.x and top + line.to.y == piece.to.y
}

// All the ink of the strokes, once each of their lines is cut by the grid.
pub spec fn pieces_of(strokes: [Stroke]) -> [Piece] {
  strokes.flat_map(stroke => pieces_up_to(stroke, stroke.size))
}

spec fn pieces_up_to(stroke: Stroke, end: Int) -> [Piece] {
  range_list(1, min(end, stroke.size)).flat_map(i => grid.cut_line(stroke[i - 1], stroke[i]))
}

// Whether the tiles, in any order, show just these pieces.
pub spec fn are_tiles_of(inked: [Tile], pieces: [Piece]) -> Bool {
  // Every square with ink has a tile, no square has two, and no tile is empty.
  (every piece in pieces {
    any tile in inked { tile.square == piece.square }
  })
    and inked.all_distinct(tile => tile.square)
    and (every tile in inked { tile.lines.size > 0 })
    // A tile has all of its square's ink, and no other.
    and every tile in inked {
      tile.lines == pieces.filter(piece => piece.square == tile.square).map(line_on_tile)
    }
}

pub proof fn order_is_ignored(shuffled: [Tile], inked: [Tile], pieces: [Piece]) {
  require is_permutation(shuffled, inked), are_tiles_of(inked, pieces)

  claim are_tiles_of(shuffled, pieces)
}

fn sort_into_tiles(pieces: [Piece]) -> List<Tile> {
  // Every square with ink has a tile, no square has two, and no tile is empty.
  claim every piece in pieces {
    any tile in result { tile.square == piece.square }
  }

  claim result.all_distinct(tile => tile.square)
  claim every tile in result { tile.lines.size > 0 }

  // A tile has all of its square's ink, and no other.
  claim every tile in result {
    tile.lines == pieces.filter(piece => piece.square == tile.square).map(line_on_tile)
  }

  var lines_in = Map<Square, List<Line>>()
  for piece in pieces {
    lines_in.get_or_insert(piece.square, []).push(line_on_tile(piece))
  }

  lines_in.entry_list().map(entry => Tile { square: entry.key, lines: entry.value })
}

// Returns the tiles in the order in which the strokes first reach them.
pub fn clip(strokes: [Stroke]) -> List<Tile> {
  claim are_tiles_of(result, pieces_of(strokes))

  var pieces = List<Piece>()
  for at, stroke in strokes {
    invariant pieces == pieces_of(strokes[..at])

    for i in 1..stroke.size {
      invariant pieces == pieces_of(strokes[..at]) + pieces_up_to(stroke, i)

      pieces.append(grid.cut_line(stroke[i - 1], stroke[i]))
    }
  }

  sort_into_tiles(pieces)
}

// Returns the tile's lines as the paths that a pen would follow between lifts.
pub fn Tile.runs(self) -> List<List<Spot>> {
  var runs = List<List<Spot>>()
  for i, line in @lines {
    if i == 0 or @lines[i - 1].to != line.from { runs.push([line.from]) }
    runs[runs.size - 1].push(line.to)
  }

  runs
}

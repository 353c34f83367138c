// The grid of squares, and how it cuts a straight line. Positions are whole numbers, so that two
// squares agree exactly on where a line passes from one to the other. y grows downward.
part proofs/grid

// The length of a square's side, in the units of a Point.
pub const side = 100_000

// A column is named by one letter.
pub const max_squares = 26

pub type Index = Int where 0 <= it < max_squares
pub type Coordinate = Int where 0 <= it < max_squares * side

pub data Point { x: Coordinate, y: Coordinate }
pub data Square { column: Index, row: Index }

// The part of a straight line that lies in one square.
pub data Piece { square: Square, from: Point, to: Point }
  where square.holds(from) and square.holds(to)

pub fn column_name(column: Index) -> Text { "{Char(u8(Int('A') + column))}" }

pub fn row_name(row: Index) -> Text { "{row + 1}" }

pub fn Square.label(self) -> Text { column_name(@column) + row_name(@row) }

// Whether the point is inside the square or on its edge.
pub fn Square.holds(self, point: Point) -> Bool {
  @column * side <= point.x <= (@column + 1) * side and @row * side <= point.y <= (@row + 1) * side
}

// Returns the column or row that a line enters as it leaves `from`. A line that runs along a grid
// line belongs to the square on its right, or below it.
fn index_ahead(from: Coordinate, to: Coordinate) -> Index {
  if to < from { (from - 1) / side } else { from / side }
}

// Returns the value that is `part / whole` of the way from `from` to `to`, rounded toward `from`.
fn part_way(from: Coordinate, to: Coordinate, part: Coordinate, whole: Coordinate) -> Coordinate {
  require part < whole

  claim min(from, to) <= result <= max(from, to)
  claim ((result - from) * whole - (to - from) * part).abs() < whole

  from + (to - from) * part / whole
}

// Counts the grid lines that are strictly between two positions.
spec fn crossings(from: Coordinate, to: Coordinate) -> Int {
  if from == to { 0 } else { (max(from, to) - 1) / side - min(from, to) / side }
}

spec fn cuts_between(from: Point, to: Point) -> Int {
  crossings(from.x, to.x) + crossings(from.y, to.y)
}

// How far the point is to one side of the line from `start` to `to`, times that line's length.
spec fn sideways(point: Point, start: Point, to: Point) -> Int {
  (point.x - to.x) * (to.y - start.y) - (point.y - to.y) * (to.x - start.x)
}

// Returns the line from `from` to `to`, as far as it stays in the square where it starts.
fn first_piece(from: Point, to: Point) -> Piece {
  claim result.from == from

  // It makes headway, and never overshoots.
  claim if from != to { result.to != from }
  claim min(from.x, to.x) <= result.to.x <= max(from.x, to.x)
  claim min(from.y, to.y) <= result.to.y <= max(from.y, to.y)

  claim if result.to != to { cuts_between(result.to, to) < cuts_between(from, to) }

  // Rounding takes it at most a unit across and a unit down from any line that ends at `to`.
  claim every start: Point {
    sideways(result.to, start, to).abs()
      <= sideways(from, start, to).abs() + (to.x - start.x).abs() + (to.y - start.y).abs()
  }

  square = Square { column: index_ahead(from.x, to.x), row: index_ahead(from.y, to.y) }
  var end = to

  x = end.x.clamp(square.column * side, (square.column + 1) * side)
  if x != end.x {
    end = Point { x, y: part_way(from.y, end.y, (x - from.x).abs(), (end.x - from.x).abs()) }
    prove every start: Point {
      sideways(end, start, to).abs() <= sideways(from, start, to).abs() + (to.x - start.x).abs()
    } by {
      cut_stays_close(end, from, to, (x - from.x).abs(), (to.x - from.x).abs(), start, to)
    }
  }

  y = end.y.clamp(square.row * side, (square.row + 1) * side)
  if y != end.y {
    spec beyond = end
    end = Point { x: part_way(from.x, end.x, (y - from.y).abs(), (end.y - from.y).abs()), y }
    prove every start: Point {
      sideways(end, start, to).abs()
        <= max(sideways(from, start, to).abs(), sideways(beyond, start, to).abs())
          + (to.y - start.y).abs()
    } by {
      cut_stays_close(end, from, beyond, (y - from.y).abs(), (beyond.y - from.y).abs(), start, to)
    }
  }

  Piece { square, from, to: end }
}

// Cuts a straight line wherever it crosses the grid. A line of no length is a dot, and one piece.
pub fn cut_line(from: Point, to: Point) -> List<Piece> {
  claim terminates

  // So no piece is ever outside its square, which a Piece would otherwise test as it's made.
  claim never panics

  // The pieces run from one end of the line to the other, with no gap.
  claim result.size > 0 and result[0].from == from and result[result.size - 1].to == to
  claim every i in 1..result.size { result[i].from == result[i - 1].to }

  // No cut is more than a thousandth of a square from the line, which is at least `length` long.
  spec length = max((to.x - from.x).abs(), (to.y - from.y).abs())
  claim every piece in result { sideways(piece.to, from, to).abs() <= length * (side / 1000) }

  // The cuts move steadily toward the far end, so no piece doubles back or runs past it.
  claim every piece in result {
    min(piece.from.x, to.x) <= piece.to.x <= max(piece.from.x, to.x)
      and min(piece.from.y, to.y) <= piece.to.y <= max(piece.from.y, to.y)
  }

  // A square that the line only touches doesn't get a piece.
  claim if from != to {
    every piece in result { piece.from != piece.to }
  }

  var last = first_piece(from, to)
  var pieces: List<Piece> = [last]
  while last.to != to {
    decreases (to.x - last.to.x).abs() + (to.y - last.to.y).abs()
    invariant pieces.size > 0 and pieces[0].from == from and pieces[pieces.size - 1] == last
    invariant if last.to != to { pieces.size + cuts_between(last.to, to) <= 50 }
    invariant if last.to != to {
      sideways(last.to, from, to).abs() <= 2 * length * pieces.size
    }

    last = first_piece(last.to, to)
    pieces.push(last)
    proof if last.to != to { product_bound(pieces.size, 50, length) }
  }

  pieces
}

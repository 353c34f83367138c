// Finds out whether a fill covers any of the ink that was drawn before it. Both are plotted as
// pixels, so the work grows with the length of their lines, and not with the number of pairs.
import bitset { BitSet }
import vectors { vec2 }
import ./curves { Outline, Vector, Window }
import ./fitting { Bounds }

// Says which points are inside a fill, by how many times its edge winds around them.
pub type FillRule = nonzero | evenodd

pub fn FillRule.is_inside(self, turns: Int) -> Bool {
  if self is :evenodd { turns % 2 != 0 } else { turns != 0 }
}

pub data Fill {
  outlines: List<Outline>,
  rule: FillRule,
  ink_before: Size,  // how many of the drawing's outlines were drawn before it
}

// Ink is covered if its pixel and the eight around it are inside a fill, so a line that only meets
// the fill's edge isn't. The answer has to be right from a thousandth of the drawing inside that
// edge, which is three pixels. Those nine reach 2.13 from a point that was plotted, no ink is
// further than 0.5 from such a point, and straightening moves ink by 0.3 and an edge by 0.05.
const pixels_along = 3000
const edge_tolerance = 0.05

// A border of one pixel gives all the ink its eight neighbors.
const canvas_side = pixels_along + 3

// `ink` has the inked columns of each row.
type Canvas { bounds: Bounds, ink: List<BitSet> }

fn Canvas.to_pixels(self, point: Vector) -> Vector {
  (point - @bounds.corner) / @bounds.longer_side * F64(pixels_along) + vec2(1.0, 1.0)
}

fn nearest_pixel(position: F64) -> Size {
  position.round().to_int(1, canvas_side - 2) else panic("ink is within its bounds")
}

// Returns the first row or column at or past the position. A fill may reach far off the canvas.
fn first_pixel_from(position: F64) -> Size { position.ceil().to_int_clamped(0, canvas_side) }

fn Canvas.plot(edit self, path: [Vector]) {
  for i in 1..path.size {
    (from, to) = (@to_pixels(path[i - 1]), @to_pixels(path[i]))
    steps = ((to - from).length() + 1.0).to_int() else panic("ink is within its bounds")
    for step in 0..=steps {
      point = from.mix(to, F64(step) / F64(steps))
      @ink[nearest_pixel(point.y)].add(nearest_pixel(point.x))
    }
  }
}

// A straight part of a fill's edge, which crosses the rows from `first_row` up to `end_row`.
data Edge { top: Vector, slope: F64, first_row: Size, end_row: Size, winding: Int }

fn edge_between(from: Vector, to: Vector) -> Edge? {
  (top, bottom, winding) = if from.y < to.y { (from, to, 1) } else { (to, from, -1) }
  (first_row, end_row) = (first_pixel_from(top.y), first_pixel_from(bottom.y))
  if first_row >= end_row { return none }
  Edge { top, slope: (bottom.x - top.x) / (bottom.y - top.y), first_row, end_row, winding }
}

fn Edge.column_at(self, row: Size) -> Size {
  first_pixel_from(@top.x + (F64(row) - @top.y) * @slope)
}

fn Canvas.edges_of(self, outline: Outline) -> List<Edge> {
  size = @bounds.longer_side
  window = Window {
    center: @bounds.corner + vec2(size, size) / 2.0,
    half_side: size,
    tolerance: size / F64(pixels_along) * edge_tolerance,
  }

  points = window.trace(curves.closed(outline)).map(point => @to_pixels(point))
  var edges = List<Edge>()
  for i in 1..points.size {
    if edge_between(points[i - 1], points[i]) is some(edge) { edges.push(edge) }
  }

  edges
}

// The columns from `start` up to `end`.
data Span { start: Size, end: Size }

// Returns the parts of a row that are inside a fill, in order. Parts that touch are joined.
fn spans_inside(edges: [Edge], rule: FillRule, row: Size) -> List<Span> {
  var crossings = edges.map(edge => (edge.column_at(row), edge.winding))
  crossings.sort_by_int(crossing => crossing.0)

  var spans = List<Span>(), start: Size = 0, turns = 0
  for (end, winding) in crossings {
    is_inside = rule.is_inside(turns)
    if is_inside and spans.last()?.end == start {
      spans[spans.size - 1].end = end
    } else if is_inside {
      spans.push(Span { start, end })
    }

    start = end
    turns += winding
  }

  spans
}

// Returns whether the column and the one on each side of it are in a span.
fn surround(spans: [Span], column: Size) -> Bool {
  span = spans.get(spans.partition_point(other => other.end <= column + 1)) else return false
  span.start < column
}

// `spans` are those of the row above the ink's, its own and the one below.
fn is_any_surrounded(ink: BitSet, spans: [List<Span>; 3]) -> Bool {
  for span in spans[1] {
    var next = span.start
    while ink.first_from(next) is some(column) and column < span.end {
      if spans.all(row => surround(row, column)) { return true }
      next = column + 1
    }
  }

  false
}

// Goes down the rows, and keeps a list of the edges that cross each one.
fn Canvas.is_covered_by(self, fill: Fill) -> Bool {
  var waiting = fill.outlines.flat_map(outline => @edges_of(outline))
  waiting.sort_by_int(edge => -edge.first_row)

  var row = waiting.last()?.first_row else return false
  var crossing = List<Edge>(), spans: [List<Span>; 3] = [[], [], []]
  while not waiting.is_empty() or not crossing.is_empty() {
    while waiting.last()?.first_row == row and waiting.pop() is some(edge) { crossing.push(edge) }

    spans.swap(0, 1)
    spans.swap(1, 2)
    spans[2] = spans_inside(crossing, fill.rule, row)
    if row > 0 and is_any_surrounded(@ink[row - 1], spans) { return true }

    row += 1
    crossing.retain(edge => edge.end_row > row)
  }

  false
}

// The ink and the fills are each in the order that they were drawn.
pub fn is_any_covered(ink: [Outline], fills: [Fill]) -> Bool {
  if fills.is_empty() { return false }

  // Ink that can't be measured is refused when the puzzle is made.
  (paths, bounds) = fitting.straighten(ink) catch _ { return false }
  var canvas = Canvas { bounds, ink: List.filled(canvas_side, BitSet()) }, plotted: Size = 0
  for fill in fills {
    for path in paths[plotted..fill.ink_before] { canvas.plot(path) }
    plotted = fill.ink_before
    if canvas.is_covered_by(fill) { return true }
  }

  false
}

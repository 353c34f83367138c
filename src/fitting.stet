// Scales a drawing to the grid, and turns its curves into short straight lines.
import vectors { vec2 }
import ./curves { Curve, Outline, Vector }
import ./grid { Point, side }
import ./overlaps
import ./tiles { Stroke }

// How many squares there are along the grid's longer side.
pub type GridSize = Int where 2 <= it <= grid.max_squares

pub table FitError | message: Str {
  no_lines         | "the drawing has no lines"
  single_point     | "the drawing is a single point"
  out_of_range     | "the drawing's numbers are too large or too small to work with"
}

// How far the straight lines may stray from a curve, as a share of the drawing's size. That's about
// 0.02 mm on paper.
const tolerance = 1e-4

// A curve that fills the drawing takes a few hundred lines. It only takes more than this if
// overflow or rounding has spoiled its measurements.
const max_lines_in_curve = 10_000

pub data Bounds { corner: Vector, longer_side: F64 }

fn bounds_of(paths: [List<Vector>]) -> Bounds {
  var low = vec2(F64.infinity(), F64.infinity()), high = -low
  for path in paths {
    for point in path {
      if not point.is_finite() { fail FitError.out_of_range }
      low = low.min(point)
      high = high.max(point)
    }
  }

  if low == high { fail FitError.single_point }
  longer_side = (high - low).max_abs_component()
  if not longer_side.is_finite() { fail FitError.out_of_range }
  Bounds { corner: low, longer_side }
}

// `lines_in` says how many straight lines stand for a curve.
fn flatten<E>(outline: Outline, lines_in: fn(Curve) -> Int fails E) -> List<Vector> {
  var points: List<Vector> = [outline[0].point_at(0.0)]
  for curve in outline {
    count = lines_in(curve)
    for i in 1..=count { points.push(curve.point_at(F64(i) / F64(count))) }
  }

  points
}

fn lines_needed(curve: Curve, drawing_size: F64) -> Int {
  count = (curve.bend() / drawing_size / (8.0 * tolerance)).sqrt().ceil()
  max(count.to_int(0, max_lines_in_curve) else fail FitError.out_of_range, 1)
}

// Returns each outline as the points of its straight lines, and the bounds of them all.
pub fn straighten(outlines: [Outline]) -> (List<List<Vector>>, Bounds) {
  if outlines.is_empty() { fail FitError.no_lines }

  // How finely to follow a curve depends on the drawing's size, so that's first measured roughly.
  rough = bounds_of(outlines.map(outline => flatten(outline, curve => {
    if curve is :line(_, _) { 1 } else { 8 }
  })))

  paths = outlines.map(outline => flatten(outline, curve => lines_needed(curve, rough.longer_side)))

  bounds = bounds_of(paths)
  (paths, bounds)
}

// Returns the drawing pushed into the grid's top left corner. Its longer side is one square shorter
// than the grid's, which leaves room to slide it. Ink that's drawn twice is kept once.
pub fn fit(outlines: [Outline], squares: GridSize) -> List<Stroke> {
  (paths, bounds) = straighten(outlines)
  span = (squares - 1) * side
  overlaps.remove(paths.map(path => to_stroke(path, bounds, span)))
}

fn to_stroke(path: [Vector], bounds: Bounds, span: grid.Coordinate) -> Stroke {
  var points = path.map(point => {
    scaled = (point - bounds.corner) / bounds.longer_side * F64(span)
    Point {
      x: scaled.x.round().to_int(0, span) else panic("a point is within the bounds"),
      y: scaled.y.round().to_int(0, span) else panic("a point is within the bounds"),
    }
  })

  points.dedup()
  if points.size == 1 { points.push(points[0]) }
  points
}

// The part of a drawing that a viewer shows.
import html { Tag }
import scan
import vectors { vec2 }
import ../covering { FillRule }
import ../curves { Outline, Vector, Window, rounding }
import ./numbers { read_pair }
import ./shapes
import ./transforms { Transform }

// `to_page` undoes the root's own transform, since that moves the page along with the ink.
pub type Page { center: Vector, extent: Vector, to_page: Transform }

// How far ink may stray over the edge, as a share of the page, so that rounding doesn't count.
const leeway = 0.005

// Returns the page's corner and extent. A viewBox with no area gives no size.
fn read_box(root: Tag) -> (Vector, Vector)? {
  if root.get("viewbox") is some(view_box) {
    var scanner = scan.new(view_box)
    corner = read_pair(edit scanner)
    extent = read_pair(edit scanner)
    if has_area(extent) { return (corner, extent) }
  }

  extent = vec2(try shapes.size(root, "width"), try shapes.size(root, "height"))
  if has_area(extent) { (vec2(0.0, 0.0), extent) } else { none }
}

fn has_area(extent: Vector) -> Bool { extent.x > 0.0 and extent.y > 0.0 }

// Returns none if the page takes its size from the viewer's window.
pub fn of(root: Tag, transform: Transform) -> Page? {
  (corner, extent) = try (read_box(root) catch _ { none })
  Page { center: corner + extent / 2.0, extent, to_page: try transform.inverse() }
}

// A curve is tried at nine points, which can miss a slight bulge between them.
fn Page.holds(self, outline: Outline) -> Bool {
  for placed in outline {
    curve = @to_page.apply(placed)
    for i in 0..=8 {
      offset = (curve.point_at(F64(i) / 8.0) - @center).over(@extent)
      if offset.max_abs_component() > 0.5 + leeway { return false }
    }
  }

  true
}

const window = Window {
  center: vec2(0.0, 0.0),
  half_side: 0.5 + leeway + rounding,
  tolerance: 1e-6,
}

// Returns points along the outline, measured from the page's center, with its sides as 1.
fn Page.trace(self, outline: Outline) -> List<Vector> {
  to_unit_square = Transform {
    x_axis: vec2(1.0 / @extent.x, 0.0),
    y_axis: vec2(0.0, 1.0 / @extent.y),
    origin: -@center.over(@extent),
  }.after(@to_page)

  window.trace(outline.map(curve => to_unit_square.apply(curve)))
}

// This follows the whole line, since one that's left out mustn't cross even a corner.
fn Page.is_missed_by(self, outline: Outline) -> Bool {
  points = @trace(outline)
  every i in 1..points.size { window.is_missed_by(points[i - 1], points[i]) }
}

pub type Overlap = on_page | partly_off | wholly_off

pub fn Page.overlap(self, outline: Outline) -> Overlap {
  if @holds(outline) {
    :on_page
  } else if @is_missed_by(outline) {
    :wholly_off
  } else {
    :partly_off
  }
}

// Returns whether a fill with these outlines paints any of the page.
pub fn Page.is_under(self, outlines: [Outline], rule: FillRule) -> Bool {
  edges = outlines.map(outline => curves.closed(outline))
  if not edges.all(edge => @is_missed_by(edge)) { return true }

  // No edge crosses the page, so all of it is inside the fill if its center is.
  var turns = 0
  for edge in edges {
    points = @trace(edge)
    for i in 1..points.size {
      (from, to) = (points[i - 1], points[i])
      if from.y <= 0.0 < to.y and from.cross(to) > 0.0 { turns += 1 }
      if to.y <= 0.0 < from.y and from.cross(to) < 0.0 { turns -= 1 }
    }
  }

  rule.is_inside(turns)
}

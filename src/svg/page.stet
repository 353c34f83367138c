// The part of a drawing that a viewer shows.
import html { Tag }
import scan
import vectors { vec2 }
import ../curves { Outline, Vector }
import ./numbers { read_pair }
import ./shapes

pub type Page { corner: Vector, extent: Vector }

// How far ink may stray over the edge, as a share of the page, so that rounding doesn't count.
const leeway = 0.005

fn read(root: Tag) -> Page? {
  if root.get("viewbox") is some(view_box) {
    var scanner = scan.new(view_box)
    corner = read_pair(edit scanner)
    return Page { corner, extent: read_pair(edit scanner) }
  }

  extent = vec2(try shapes.size(root, "width"), try shapes.size(root, "height"))
  Page { corner: vec2(0.0, 0.0), extent }
}

// Returns none if the page takes its size from the viewer's window.
pub fn of(root: Tag) -> Page? {
  read(root) catch _ { none }
}

// A curve is tried at nine points, which can miss a slight bulge between them.
pub fn Page.holds(self, outline: Outline) -> Bool {
  center = @corner + @extent / 2.0
  for curve in outline {
    for i in 0..=8 {
      offset = (curve.point_at(F64(i) / 8.0) - center).over(@extent)
      if offset.max_abs_component() > 0.5 + leeway { return false }
    }
  }

  true
}

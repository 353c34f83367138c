// What the tests of reading a drawing share.
import ./drawing { Drawing }

// `root` has the attributes of the <svg>.
pub fn drawing_of(body: Str, root: Str = "") -> Drawing { drawing.read("<svg {root}>{body}</svg>") }

// Lists where each outline starts.
pub fn starts(body: Str) -> Text {
  points = drawing_of(body).outlines.map(outline => outline[0].point_at(0.0))
  points.map(point => "{point.x},{point.y}").join(" ")
}

// These are spelled out, and not taken from warnings.stet, so that a slip there fails a test.
pub const sheets_warning = "style sheets are ignored, so check the answer page"
pub const all_warning = "all is ignored, so check the answer page"

pub const guess_warning =
  "values such as var() and url() are taken to show ink, so check the answer page"

pub const white_line_warning = "white lines are drawn in black, so check the answer page"

pub const white_shape_warning =
  "white shapes on top of others are ignored, so check the answer page"

pub const covered_warning = "lines that a filled shape covers are kept, so check the answer page"
pub const partly_off_warning = "ink that lies off the page is kept, so check the answer page"

pub const wholly_off_warning =
  "ink that lies wholly off the page is left out, so check the answer page"

pub const unpainted_warning =
  "marks that a viewer doesn't paint are left out, so check the answer page"

// Where things go on a page, in millimeters from its top left corner.
import vectors { vec2 }
import ./curves { Vector }
import ./grid { Square }

pub table Paper | width: F64 | height: F64 {
  a4            | 210.0      | 297.0
  letter        | 215.9      | 279.4
}

pub const margin = 14.0

// The heading and the instructions take the page's top, down to here.
const content_top = 44.0

// The room on each side of the grid for its letters and numbers.
const grid_border = 8.0

// The room that a tile takes, as multiples of its side. The rest is for its label and turn mark.
const cell_width = 1.34
const cell_height = 1.44
const label_room = 0.28

// A tile and a square of the grid are the same size, so that pupils needn't scale as they copy.
pub data Layout {
  paper: Paper,
  columns: Count,  // of the grid
  rows: Count,
  tiles_per_sheet: Capacity,
  side: F64,
}

pub type Count = Int where it >= 1

// How many columns and rows one sheet has room for.
pub data Capacity { columns: Count, rows: Count }

pub fn Capacity.total(self) -> Count { @columns * @rows }

// Returns the layout with the largest squares.
pub fn plan(paper: Paper, columns: Count, rows: Count, tile_count: Count) -> Layout {
  width = paper.width - 2.0 * margin
  height = paper.height - margin - content_top

  var tiles_per_sheet = Capacity { columns: 1, rows: tile_count }, tile_side = 0.0
  for across in 1..=tile_count {
    down = tile_count.ceil_div(across)
    side = min(width / (F64(across) * cell_width), height / (F64(down) * cell_height))
    if side > tile_side {
      tiles_per_sheet = Capacity { columns: across, rows: down }
      tile_side = side
    }
  }

  grid_side =
    min((width - 2.0 * grid_border) / F64(columns), (height - 2.0 * grid_border) / F64(rows))
  Layout { paper, columns, rows, tiles_per_sheet, side: min(tile_side, grid_side) }
}

// Returns the top left corner of a tile. Places are counted from 0, in reading order.
pub fn Layout.tile_corner(self, place: Size) -> Vector {
  per_row = @tiles_per_sheet.columns
  row_width = F64(per_row - 1) * cell_width + 1.0
  across = F64(place % per_row) * cell_width - row_width / 2.0
  down = F64(place / per_row) * cell_height + label_room
  vec2(@paper.width / 2.0, content_top) + vec2(across, down) * @side
}

// Returns the top left corner of a square of the grid.
pub fn Layout.square_corner(self, square: Square) -> Vector {
  across = F64(square.column) - F64(@columns) / 2.0
  vec2(@paper.width / 2.0, content_top + grid_border) + vec2(across, F64(square.row)) * @side
}

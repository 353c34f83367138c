// Where things go on a page, in millimeters from its top left corner.
import vectors { vec2 }
import ./curves { Vector }
import ./grid { Square }

pub table Paper | width: F64 | height: F64 {
  a4            | 210.0      | 297.0
  letter        | 215.9      | 279.4
}

pub const margin = 14.0

// The heading and the instructions take the page's top, down to here.
const content_top = 44.0

// The room on each side of the grid for its letters and numbers.
const grid_border = 8.0

// The room that a tile takes, as multiples of its side. The rest is for its label and turn mark.
const cell_width = 1.34
const cell_height = 1.44
const label_room = 0.28

// A tile and a square of the grid are the same size, so that pupils needn't scale as they copy.
pub data Layout {
  paper: Paper,
  columns: Count,  // of the grid
  rows: Count,
  tiles_per_sheet: Capacity,
  squares_per_sheet: Capacity,
  side: F64,
}

// A side that the teacher may choose, in millimeters.
pub type SquareSize = Int where 10 <= it <= 100

pub type Count = Int where it >= 1

// How many columns and rows one sheet has room for.
pub data Capacity { columns: Count, rows: Count }

pub fn Capacity.total(self) -> Count { @columns * @rows }

fn room_for_tiles(paper: Paper) -> Vector {
  vec2(paper.width - 2.0 * margin, paper.height - margin - content_top)
}

fn room_for_grid(paper: Paper) -> Vector {
  room_for_tiles(paper) - vec2(grid_border, grid_border) * 2.0
}

// Returns the layout with the largest squares that needs just one sheet of each kind.
pub fn plan(paper: Paper, columns: Count, rows: Count, tile_count: Count) -> Layout {
  (tile_room, grid_room) = (room_for_tiles(paper), room_for_grid(paper))

  var tiles_per_sheet = Capacity { columns: 1, rows: tile_count }, tile_side = 0.0
  for across in 1..=tile_count {
    down = tile_count.ceil_div(across)
    side = min(tile_room.x / (F64(across) * cell_width), tile_room.y / (F64(down) * cell_height))
    if side > tile_side {
      tiles_per_sheet = Capacity { columns: across, rows: down }
      tile_side = side
    }
  }

  grid_side = min(grid_room.x / F64(columns), grid_room.y / F64(rows))
  squares_per_sheet = Capacity { columns, rows }
  Layout {
    paper,
    columns,
    rows,
    tiles_per_sheet,
    squares_per_sheet,
    side: min(tile_side, grid_side),
  }
}

fn capacity(room: Vector, cell: Vector) -> Capacity {
  Capacity {
    columns: (room.x / cell.x).to_int(low: 1) else panic("a sheet is wider than any square"),
    rows: (room.y / cell.y).to_int(low: 1) else panic("a sheet is taller than any square"),
  }
}

// Returns the same grid with squares of this size, on as many sheets as that takes.
pub fn Layout.resized(self, size: SquareSize) -> Layout {
  side = F64(size)
  Layout {
    ..self,
    tiles_per_sheet: capacity(room_for_tiles(@paper), vec2(cell_width, cell_height) * side),
    squares_per_sheet: capacity(room_for_grid(@paper), vec2(side, side)),
    side,
  }
}

// Returns the top left corner of a tile. A sheet's places are counted from 0, in reading order.
pub fn Layout.tile_corner(self, place: Size) -> Vector {
  per_row = @tiles_per_sheet.columns
  row_width = F64(per_row - 1) * cell_width + 1.0
  across = F64(place % per_row) * cell_width - row_width / 2.0
  down = F64(place / per_row) * cell_height + label_room
  vec2(@paper.width / 2.0, content_top) + vec2(across, down) * @side
}

// The grid's columns or rows from `start` up to `end`, which isn't one of them.
pub data Span { start: Int, end: Int }

// The part of the grid that's on one sheet, and the numbers of the sheets that follow it.
pub data GridSheet { columns: Span, rows: Span, on_right: Count?, below: Count? }

pub fn Layout.sheets_across(self) -> Count { @columns.ceil_div(@squares_per_sheet.columns) }

pub fn Layout.sheets_down(self) -> Count { @rows.ceil_div(@squares_per_sheet.rows) }

fn span(index: Size, per_sheet: Count, total: Count) -> Span {
  Span { start: index * per_sheet, end: min((index + 1) * per_sheet, total) }
}

spec fn GridSheet.has(self, column: Int, row: Int) -> Bool {
  @columns.start <= column < @columns.end and @rows.start <= row < @rows.end
}

spec fn Span.fits(self, per_sheet: Count, total: Count) -> Bool {
  0 <= @start < @end <= total and @end - @start <= per_sheet
}

spec fn Span.overlaps(self, other: Span) -> Bool { @start < other.end and other.start < @end }

// Splits the grid between whole squares. The sheets are in reading order, and numbered from 1.
pub fn Layout.grid_sheets(self) -> List<GridSheet> {
  // Each sheet has some of the grid, and no more than it has room for.
  claim every sheet in result {
    sheet.columns.fits(@squares_per_sheet.columns, @columns)
      and sheet.rows.fits(@squares_per_sheet.rows, @rows)
  }

  // Every square is on a sheet, and none is on two.
  claim every row in 0..@rows {
    every column in 0..@columns {
      any sheet in result { sheet.has(column, row) }
    }
  }

  claim every i, sheet in result {
    every j in 0..i {
      not (sheet.columns.overlaps(result[j].columns) and sheet.rows.overlaps(result[j].rows))
    }
  }

  // Wherever the grid goes on, the sheet that's named carries on from that very edge.
  claim every sheet in result {
    if sheet.on_right is some(number) {
      result[number - 1].rows == sheet.rows
        and result[number - 1].columns.start == sheet.columns.end
    } else {
      sheet.columns.end == @columns
    }
  }

  claim every sheet in result {
    if sheet.below is some(number) {
      result[number - 1].columns == sheet.columns
        and result[number - 1].rows.start == sheet.rows.end
    } else {
      sheet.rows.end == @rows
    }
  }

  (across, down) = (@sheets_across(), @sheets_down())
  sheets = List.filled_by(across * down, i => {
    (x, y, number) = (i % across, i / across, i + 1)
    GridSheet {
      columns: span(x, @squares_per_sheet.columns, @columns),
      rows: span(y, @squares_per_sheet.rows, @rows),
      on_right: if x + 1 < across { number + 1 } else { none },
      below: if y + 1 < down { number + across } else { none },
    }
  })

  // The sheet that comes a whole row later is directly below.
  prove every i in 0..sheets.size {
    (i + across) % across == i % across and (i + across) / across == i / across + 1
  }

  // Dividing a square's column and row by a sheet's capacity finds its sheet.
  spec room = @squares_per_sheet
  prove every row in 0..@rows {
    every column in 0..@columns {
      any sheet in sheets { sheet.has(column, row) }
    }
  } by {
    spec x = column / room.columns
    spec y = row / room.rows
    prove sheets[y * across + x].has(column, row)
  }

  sheets
}

// Returns the top left corner of a square of the grid, on the sheet that has it.
pub fn Layout.square_corner(self, sheet: GridSheet, square: Square) -> Vector {
  across = F64(square.column) - F64(sheet.columns.start + sheet.columns.end) / 2.0
  down = F64(square.row - sheet.rows.start)
  vec2(@paper.width / 2.0, content_top + grid_border) + vec2(across, down) * @side
}

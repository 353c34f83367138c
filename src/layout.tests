fn is_within_margins(layout: Layout, corner: Vector) -> Bool {
  corner.x >= margin
    and corner.x + layout.side <= layout.paper.width - margin
    and corner.y >= content_top
    and corner.y + layout.side <= layout.paper.height - margin
}

test "thirty tiles are laid out five to a row, each about an inch wide" {
  layout = plan(:a4, 6, 6, 30)
  expect layout.tiles_per_sheet.columns == 5 and layout.side.is_near(27.2, 0.1)
}

test "the tiles and the grid stay within the margins" (
  column: grid.Index,
  row: grid.Index,
  paper: Paper,
) {
  square_count = (column + 1) * (row + 1)
  tile_count = each(1, square_count.ceil_div(2), square_count)
  layout = plan(paper, column + 1, row + 1, tile_count)
  expect tile_count <= layout.tiles_per_sheet.total()
  [whole] = layout.grid_sheets() else panic("one grid sheet")
  for place in 0..tile_count { expect is_within_margins(layout, layout.tile_corner(place)) }
  expect is_within_margins(layout, layout.square_corner(whole, Square { column: 0, row: 0 }))
  expect is_within_margins(layout, layout.square_corner(whole, Square { column, row }))
}

// These are the figures in NOTES.md, in hundredths of a millimeter so that nothing is rounded.
test "at every size, a sheet has as many columns and rows as fit, within its margins" {
  (paper, tile_room, grid_room) =
    each((Paper.a4, (18200, 23900), (16600, 22300)), (Paper.letter, (18790, 22140), (17190, 20540)))

  for size in 10..=100 {
    layout = plan(paper, 26, 26, 676).resized(size)
    expect layout.side == F64(size)
    expect layout.tiles_per_sheet
      == Capacity { columns: tile_room.0 / (134 * size), rows: tile_room.1 / (144 * size) }
    expect layout.squares_per_sheet
      == Capacity { columns: grid_room.0 / (100 * size), rows: grid_room.1 / (100 * size) }

    for place in 0..layout.tiles_per_sheet.total() {
      expect is_within_margins(layout, layout.tile_corner(place))
    }

    for sheet in layout.grid_sheets() {
      first = Square { column: sheet.columns.start, row: sheet.rows.start }
      last = Square { column: sheet.columns.end - 1, row: sheet.rows.end - 1 }
      expect is_within_margins(layout, layout.square_corner(sheet, first))
      expect is_within_margins(layout, layout.square_corner(sheet, last))
    }
  }
}

test "nine by ten squares of 30 mm take four sheets, which are filled from A1" {
  (left, right) = (Span { start: 0, end: 5 }, Span { start: 5, end: 9 })
  (top, bottom) = (Span { start: 0, end: 7 }, Span { start: 7, end: 10 })
  expect plan(:a4, 9, 10, 50).resized(30).grid_sheets() == [
    GridSheet { columns: left, rows: top, on_right: 2, below: 3 },
    GridSheet { columns: right, rows: top, on_right: none, below: 4 },
    GridSheet { columns: left, rows: bottom, on_right: 4, below: none },
    GridSheet { columns: right, rows: bottom, on_right: none, below: none },
  ]
}

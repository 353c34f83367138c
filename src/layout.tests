fn is_within_margins(layout: Layout, corner: Vector) -> Bool {
  corner.x >= margin
    and corner.x + layout.side <= layout.paper.width - margin
    and corner.y >= content_top
    and corner.y + layout.side <= layout.paper.height - margin
}

test "thirty tiles are laid out five to a row, each about an inch wide" {
  layout = plan(:a4, 6, 6, 30)
  expect layout.tiles_per_sheet.columns == 5 and layout.side.is_near(27.2, 0.1)
}

test "the tiles and the grid stay within the margins" (
  column: grid.Index,
  row: grid.Index,
  paper: Paper,
) {
  square_count = (column + 1) * (row + 1)
  tile_count = each(1, square_count.ceil_div(2), square_count)
  layout = plan(paper, column + 1, row + 1, tile_count)
  for place in 0..tile_count { expect is_within_margins(layout, layout.tile_corner(place)) }
  expect is_within_margins(layout, layout.square_corner(Square { column: 0, row: 0 }))
  expect is_within_margins(layout, layout.square_corner(Square { column, row }))
}

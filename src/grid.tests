// Takes the ends of the line in tenths of a square.
fn labels_along(x1: Int, y1: Int, x2: Int, y2: Int) -> Text {
  tenth = side / 10
  pieces = cut_line(Point { x: x1 * tenth, y: y1 * tenth }, Point { x: x2 * tenth, y: y2 * tenth })
  pieces.map(piece => piece.square.label()).join(" ")
}

test "a line is cut at each grid line, in either direction" {
  expect labels_along(5, 2, 25, 14) == "A1 B1 B2 C2"
  expect labels_along(25, 14, 5, 2) == "C2 B2 B1 A1"
}

test "a line through a corner puts no ink in the squares that it only touches" {
  expect labels_along(5, 5, 25, 25) == "A1 B2 C3"
  expect labels_along(25, 5, 5, 25) == "C1 B2 A3"
}

test "a line that starts or ends on a grid line stays on its own side" {
  expect labels_along(10, 5, 20, 5) == "B1"
  expect labels_along(20, 5, 10, 5) == "B1"
}

test "a line along a grid line goes to one row of squares" {
  expect labels_along(5, 10, 15, 10) == "A2 B2"
  expect labels_along(15, 10, 5, 10) == "B2 A2"
}

expect labels_along(255, 255, 255, 255) == "Z26"

test "every cut is on the line, to a thousandth of a square" (from: Point, to: Point) {
  (across, down) = (F64(to.x - from.x), F64(to.y - from.y))
  for piece in cut_line(from, to) {
    area = F64(piece.to.x - from.x) * down - F64(piece.to.y - from.y) * across
    expect area.abs() <= across.hypot(down) * F64(side) / 1000.0
  }
}

test "no two squares have the same label" {
  var labels = Set<Text>()
  for column in 0..max_squares {
    for row in 0..max_squares { labels.add(Square { column, row }.label()) }
  }

  expect labels.size == max_squares * max_squares
}

fn line(x1: F64, y1: F64, x2: F64, y2: F64) -> Outline { [:line(vec2(x1, y1), vec2(x2, y2))] }

test "the longer side spans all but one square, and the shape is kept" {
  expect fit([line(-10.0, 7.0, 30.0, 17.0)], 5)
    == [[Point { x: 0, y: 0 }, Point { x: 4 * side, y: side }]]
  expect fit([line(0.5, 0.0, 0.5, 0.001)], 26)
    == [[Point { x: 0, y: 0 }, Point { x: 0, y: 25 * side }]]
}

test "a dot is kept" {
  dot = Point { x: side / 2, y: 0 }
  expect fit([line(0.0, 0.0, 2.0, 0.0), line(1.0, 0.0, 1.0, 0.0)], 2)[1] == [dot, dot]
}

test "a circle stays round, to a ten-thousandth of its size" {
  (left, right, radii) = (vec2(0.0, 0.0), vec2(2.0, 0.0), vec2(1.0, 1.0))
  circle: Outline = [
    curves.arc_between(left, right, radii, 0.0, false, true),
    curves.arc_between(right, left, radii, 0.0, false, true),
  ]

  [stroke] = fit([circle], 3) else panic("one stroke")
  expect stroke.first() == stroke.last()
  for i in 1..stroke.size {
    middle = vec2(F64(stroke[i - 1].x + stroke[i].x), F64(stroke[i - 1].y + stroke[i].y)) / 2.0
    radius = (middle - vec2(F64(side), F64(side))).length()
    expect radius.is_near(F64(side), F64(2 * side) / 10_000.0)
  }
}

test "a drawing that can't be scaled is refused" {
  expect fit([], 6) fails :no_lines
  expect fit([line(3.0, 3.0, 3.0, 3.0)], 6) fails :single_point
  expect fit([line(-1e308, 0.0, 1e308, 0.0)], 6) fails :out_of_range
  expect fit([line(0.0, 0.0, F64.nan(), 1.0)], 6) fails :out_of_range
}

test "any curves are refused, or span all but one square" (
  outlines: List<Outline>,
  size: GridSize,
) {
  strokes = fit(outlines, size) catch _ { return }
  points = strokes.flat_map(stroke => stroke)
  expect points.map(point => max(point.x, point.y)).max() == (size - 1) * side
}

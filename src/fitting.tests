fn line(x1: F64, y1: F64, x2: F64, y2: F64) -> Outline { [:line(vec2(x1, y1), vec2(x2, y2))] }

test "the longer side spans all but one square, and the shape is kept" {
  expect fit([line(-10.0, 7.0, 30.0, 17.0)], 5)
    == [[Point { x: 0, y: 0 }, Point { x: 4 * side, y: side }]]
  expect fit([line(0.5, 0.0, 0.5, 0.001)], 26)
    == [[Point { x: 0, y: 0 }, Point { x: 0, y: 25 * side }]]
}

test "a dot is kept" {
  dot = Point { x: side / 2, y: 0 }
  expect fit([line(0.0, 0.0, 2.0, 0.0), line(1.0, 0.0, 1.0, 0.0)], 2)[1] == [dot, dot]
}

test "a circle stays round, to a ten-thousandth of its size" {
  (left, right, radii) = (vec2(0.0, 0.0), vec2(2.0, 0.0), vec2(1.0, 1.0))
  circle: Outline = [
    curves.arc_between(left, right, radii, 0.0, false, true),
    curves.arc_between(right, left, radii, 0.0, false, true),
  ]

  [stroke] = fit([circle], 3) else panic("one stroke")
  expect stroke.first() == stroke.last()
  for i in 1..stroke.size {
    middle = vec2(F64(stroke[i - 1].x + stroke[i].x), F64(stroke[i - 1].y + stroke[i].y)) / 2.0
    radius = (middle - vec2(F64(side), F64(side))).length()
    expect radius.is_near(F64(side), F64(2 * side) / 10_000.0)
  }
}

test "a drawing that can't be scaled is refused" {
  expect fit([], 6) fails :no_lines
  expect fit([line(3.0, 3.0, 3.0, 3.0)], 6) fails :single_point
  expect fit([line(-1e308, 0.0, 1e308, 0.0)], 6) fails :out_of_range
  expect fit([line(0.0, 0.0, F64.nan(), 1.0)], 6) fails :out_of_range
}

test "any curves are refused, or span all but one square" (
  outlines: List<Outline>,
  squares: GridSize,
) {
  strokes = fit(outlines, squares) catch _ { return }
  points = strokes.flat_map(stroke => stroke)
  expect points.map(point => max(point.x, point.y)).max() == (squares - 1) * side
}

// With so few positions, lines often run along each other.
type Peg = Int where 0 <= it <= 4
type Doodle = List<(Peg, Peg)> where 2 <= it.size <= 8

// Lists the steps from peg to peg that the lines cover, each in the same direction.
fn steps_along(paths: [List<(Int, Int)>]) -> List<((Int, Int), (Int, Int))> {
  var steps = List<((Int, Int), (Int, Int))>()
  for path in paths {
    for i in 1..path.size {
      (low, high) = (min(path[i - 1], path[i]), max(path[i - 1], path[i]))
      count = (high.0 - low.0).gcd(high.1 - low.1)
      for j in 0..count {
        (across, down) = ((high.0 - low.0) / count, (high.1 - low.1) / count)
        from = (low.0 + j * across, low.1 + j * down)
        steps.push((from, (from.0 + across, from.1 + down)))
      }
    }
  }

  steps.sorted()
}

test "every stretch of ink is kept once, however often it's drawn" (doodles: List<Doodle>) {
  // The diagonal sets the scale, so that the pegs are a square apart.
  var paths: List<List<(Int, Int)>> = [[(0, 0), (4, 4)]]
  for doodle in doodles { paths.push(doodle.map(((x, y)) => (Int(x), Int(y)))) }

  outlines: List<Outline> = paths.map(path => {
    List.filled_by(path.size - 1, i => {
      line(F64(path[i].0), F64(path[i].1), F64(path[i + 1].0), F64(path[i + 1].1))[0]
    })
  })

  kept = fit(outlines, 5).map(stroke => stroke.map(point => (point.x / side, point.y / side)))
  var drawn = steps_along(paths)
  drawn.dedup()
  expect steps_along(kept) == drawn
}

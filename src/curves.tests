fn is_at(point: Vector, x: F64, y: F64) -> Bool { (point - vec2(x, y)).length() < 1e-9 }

fn middle_of_arc(radius: F64, is_large: Bool, is_clockwise: Bool) -> Vector {
  (from, to) = (vec2(0.0, 0.0), vec2(8.0, 0.0))
  arc_between(from, to, vec2(radius, radius), 0.0, is_large, is_clockwise).point_at(0.5)
}

test "the two flags choose among four arcs" {
  expect is_at(middle_of_arc(5.0, is_large: false, is_clockwise: true), 4.0, -2.0)
  expect is_at(middle_of_arc(5.0, is_large: false, is_clockwise: false), 4.0, 2.0)
  expect is_at(middle_of_arc(5.0, is_large: true, is_clockwise: true), 4.0, -8.0)
  expect is_at(middle_of_arc(5.0, is_large: true, is_clockwise: false), 4.0, 8.0)
}

test "a radius may be too short, negative, zero or huge" {
  expect is_at(middle_of_arc(1.0, is_large: false, is_clockwise: true), 4.0, -4.0)
  expect is_at(middle_of_arc(-5.0, is_large: false, is_clockwise: true), 4.0, -2.0)
  expect is_at(middle_of_arc(0.0, is_large: false, is_clockwise: true), 4.0, 0.0)
  expect is_at(middle_of_arc(1e30, is_large: false, is_clockwise: true), 4.0, 0.0)
}

test "an ellipse can be tilted" {
  arc = arc_between(vec2(0.0, 0.0), vec2(0.0, 8.0), vec2(4.0, 1.0), 90.0, false, true)
  expect is_at(arc.point_at(0.5), 1.0, 4.0)
}

test "an arc arrives at its end without a jump" (x: i8, y: i8, radii: (u8, u8), tilt: i16) {
  to = vec2(F64(x), F64(y))
  size = vec2(F64(radii.0), F64(radii.1))
  arc = arc_between(vec2(3.0, 4.0), to, size, F64(tilt), each(false, true), each(false, true))
  expect (arc.point_at(1.0 - 1e-12) - to).length() < 1e-5
}

test "a Bézier curve is pulled toward its control points" {
  curve = Curve.bezier(vec2(0.0, 0.0), vec2(0.0, 4.0), vec2(8.0, 4.0), vec2(8.0, 0.0))
  expect is_at(curve.point_at(0.5), 4.0, 3.0)
}

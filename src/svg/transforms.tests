import ../curves

fn moves_to(text: Str, x: F64, y: F64) -> Bool {
  (read(text).point(vec2(2.0, 1.0)) - vec2(x, y)).length() < 1e-9
}

test "each kind of transform moves the point 2,1" {
  expect moves_to(each("", "none"), 2.0, 1.0)
  expect moves_to("translate(3)", 5.0, 1.0) and moves_to("translate(3, -4)", 5.0, -3.0)
  expect moves_to("scale(3)", 6.0, 3.0) and moves_to("scale(-1 2)", -2.0, 2.0)
  expect moves_to("rotate(90)", -1.0, 2.0) and moves_to("rotate(90 1 1)", 1.0, 2.0)
  expect moves_to("skewX(45)", 3.0, 1.0) and moves_to("skewY(45)", 2.0, 3.0)
  expect moves_to("matrix(1 2 3 4 5 6)", 10.0, 14.0)
}

test "the last transform in a list acts first" {
  expect moves_to("translate(10) scale(2)", 14.0, 2.0)
  expect moves_to(" scale (2), translate( 10 ) ", 24.0, 2.0)
}

test "every point of a curve moves with it" {
  transform = read("rotate(30) scale(-2 3) skewX(20) translate(5 7)")
  (from, to) = (vec2(1.0, 2.0), vec2(6.0, 3.0))
  curve = each(
    Curve.line(from, to),
    curves.arc_between(from, to, vec2(4.0, 3.0), 10.0, true, false),
    Curve.bezier(from, vec2(0.0, 9.0), vec2(4.0, -3.0), to),
  )

  t = each(0.0, 0.3, 0.8, 1.0)
  expect (transform.apply(curve).point_at(t) - transform.point(curve.point_at(t))).length() < 1e-9
}

expect read(each("spin(3)", "rotate(1 2)", "scale(2", "scale")) fails scan.ParseError { .. }

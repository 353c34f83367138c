// SVG's `transform` attribute, which moves, scales, turns and skews a shape.
import scan
import vectors { vec2 }
import ../curves { Arc, Curve, Vector, rounding }
import ./numbers { has_more, read_number }

// Says where the two unit vectors and the origin go. By default, nothing moves.
pub data Transform {
  x_axis: Vector = vec2(1.0, 0.0),
  y_axis: Vector = vec2(0.0, 1.0),
  origin: Vector = vec2(0.0, 0.0),
}

fn Transform.direction(self, v: Vector) -> Vector { @x_axis * v.x + @y_axis * v.y }

fn Transform.point(self, v: Vector) -> Vector { @direction(v) + @origin }

// Returns the transform that does `inner` first, and then this one.
pub fn Transform.after(self, inner: Transform) -> Transform {
  Transform {
    x_axis: @direction(inner.x_axis),
    y_axis: @direction(inner.y_axis),
    origin: @point(inner.origin),
  }
}

// Returns whether everything ends up on one line or point, as far as rounding lets that be told.
pub fn Transform.flattens(self) -> Bool {
  size = max(@x_axis.max_abs_component(), @y_axis.max_abs_component())
  size == 0.0 or (@x_axis / size).cross(@y_axis / size).abs() <= rounding
}

pub fn Transform.inverse(self) -> Transform? {
  if @flattens() { return none }

  area = @x_axis.cross(@y_axis)
  linear = Transform {
    x_axis: vec2(@y_axis.y, -@x_axis.y) / area,
    y_axis: vec2(-@y_axis.x, @x_axis.x) / area,
  }

  Transform { ..linear, origin: -linear.direction(@origin) }
}

pub fn Transform.apply(self, curve: Curve) -> Curve {
  match curve {
    :line(from, to) => :line(@point(from), @point(to))
    :arc(arc) => :arc(Arc {
      from: @point(arc.from),
      to: @point(arc.to),
      radius: @direction(arc.radius),
      next_radius: @direction(arc.next_radius),
      sweep: arc.sweep,
    })
    :bezier(from, first, second, to) =>
      :bezier(@point(from), @point(first), @point(second), @point(to))
  }
}

fn rotation(degrees: F64, center: Vector) -> Transform {
  x_axis = vec2(degrees.to_radians().cos(), degrees.to_radians().sin())
  Transform { x_axis, y_axis: x_axis.perpendicular(), origin: center - center.rotate(x_axis) }
}

pub fn skew(x_degrees: F64, y_degrees: F64) -> Transform {
  Transform {
    x_axis: vec2(1.0, y_degrees.to_radians().tan()),
    y_axis: vec2(x_degrees.to_radians().tan(), 1.0),
  }
}

pub fn named(name: Str, arguments: [F64]) -> Transform? {
  match (name, arguments) {
    ("matrix", [a, b, c, d, e, f]) => Transform {
      x_axis: vec2(a, b),
      y_axis: vec2(c, d),
      origin: vec2(e, f),
    }
    ("translate", [x]) => Transform { origin: vec2(x, 0.0) }
    ("translate", [x, y]) => Transform { origin: vec2(x, y) }
    ("scale", [both]) => Transform { x_axis: vec2(both, 0.0), y_axis: vec2(0.0, both) }
    ("scale", [x, y]) => Transform { x_axis: vec2(x, 0.0), y_axis: vec2(0.0, y) }
    ("rotate", [degrees]) => rotation(degrees, vec2(0.0, 0.0))
    ("rotate", [degrees, x, y]) => rotation(degrees, vec2(x, y))
    ("skewX", [degrees]) => skew(degrees, 0.0)
    ("skewY", [degrees]) => skew(0.0, degrees)
    else => none
  }
}

pub fn read(text: Str) -> Transform {
  var scanner = scan.new(text), whole = Transform {}
  if text.trim() == "none" { return whole }

  while has_more(edit scanner) {
    name = scanner.eat_until('(').trim()
    scanner.expect_token("(")
    var arguments = List<F64>()
    while not scanner.eat_token(")") { arguments.push(read_number(edit scanner)) }

    next = named(name, arguments) else fail scanner.error(
      "{name} with {arguments.size.with_noun("number", "numbers")} isn't a transform"
    )
    whole = whole.after(next)
  }

  whole
}

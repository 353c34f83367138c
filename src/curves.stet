// The lines, arcs and Bézier curves of a drawing, in the drawing's own units.
import math { tau }
import vectors { Vec2, vec2 }

pub type Vector = Vec2<F64>

// Part of an ellipse. It's measured from its start and not from its center, which loses no
// precision when a nearly straight arc has a huge radius.
pub data Arc {
  from: Vector,
  to: Vector,
  radius: Vector,       // from the center to the start
  next_radius: Vector,  // from the center to the point that's a quarter turn further on
  sweep: F64,           // in radians
}

pub type Curve =
  | line(from: Vector, to: Vector)
  | arc(Arc)
  | bezier(from: Vector, first: Vector, second: Vector, to: Vector)

// Curves that each start where the one before ends.
pub type Outline = List<Curve> where it.size > 0

// Adds a straight line back to the start, unless the outline ends there.
pub fn closed(outline: Outline) -> Outline {
  (start, end) = (outline[0].point_at(0.0), outline[outline.size - 1].point_at(1.0))
  if start == end { outline } else { outline + [Curve.line(end, start)] }
}

// Returns the arc that SVG's A command draws (SVG 2, appendix B.2). `tilt` is in degrees.
pub fn arc_between(
  from: Vector,
  to: Vector,
  radii: Vector,
  tilt: F64,
  is_large: Bool,
  is_clockwise: Bool,
) -> Curve {
  if from == to or radii.x == 0.0 or radii.y == 0.0 { return :line(from, to) }

  // This works on a circle of radius 1, and then stretches and tilts the answer. Radii that are too
  // short to reach grow until they do.
  axis = vec2(tilt.to_radians().cos(), tilt.to_radians().sin())
  half_chord = ((to - from) / 2.0).rotate(vec2(axis.x, -axis.y)).over(radii.abs())
  along = half_chord.normalize() else return :line(from, to)
  sine = min(half_chord.length(), 1.0)
  stretch = radii.abs() * max(half_chord.length(), 1.0)

  to_center = along.perpendicular() * (1.0 - sine * sine).sqrt()
  radius = -along * sine + if is_large == is_clockwise { to_center } else { -to_center }
  next_radius = if is_clockwise { radius.perpendicular() } else { -radius.perpendicular() }
  :arc(Arc {
    from,
    to,
    radius: radius.times(stretch).rotate(axis),
    next_radius: next_radius.times(stretch).rotate(axis),
    sweep: if is_large { tau - 2.0 * sine.asin() } else { 2.0 * sine.asin() },
  })
}

// Returns the point that's the fraction `t` of the way along. The ends are exact.
pub fn Curve.point_at(self, t: F64) -> Vector {
  match self {
    :line(from, to) => from * (1.0 - t) + to * t
    :arc(arc) if t == 1.0 => arc.to
    :arc(arc) => {
      angle = arc.sweep * t
      arc.from + arc.next_radius * angle.sin() - arc.radius * (2.0 * (angle / 2.0).sin().powi(2))
    }
    :bezier(from, first, second, to) => {
      s = 1.0 - t
      from * (s * s * s) + first * (3.0 * s * s * t) + second * (3.0 * s * t * t) + to * (t * t * t)
    }
  }
}

// Returns a bound on the second derivative of `point_at`. If the curve is drawn as n straight
// lines, they stray from it by at most bend / 8n².
pub fn Curve.bend(self) -> F64 {
  match self {
    :line(_, _) => 0.0
    :arc(arc) => arc.sweep * arc.sweep * arc.radius.length().hypot(arc.next_radius.length())
    :bezier(from, first, second, to) =>
      6.0 * max((from - first * 2.0 + second).length(), (first - second * 2.0 + to).length())
  }
}

// The lines, arcs and Bézier curves of a drawing, in the drawing's own units.
import math { tau }
import vectors { Vec2, vec2 }

pub type Vector = Vec2<F64>

// A difference of less than this share of a number is put down to rounding.
pub const rounding = 1e-12

// Part of an ellipse. It's measured from its start and not from its center, which loses no
// precision when a nearly straight arc has a huge radius.
pub data Arc {
  from: Vector,
  to: Vector,
  radius: Vector,       // from the center to the start
  next_radius: Vector,  // from the center to the point that's a quarter turn further on
  sweep: F64,           // in radians
}

pub type Curve =
  | line(from: Vector, to: Vector)
  | arc(Arc)
  | bezier(from: Vector, first: Vector, second: Vector, to: Vector)

// Curves that each start where the one before ends.
pub type Outline = List<Curve> where it.size > 0

// Adds a straight line back to the start, unless the outline ends there.
pub fn closed(outline: Outline) -> Outline {
  (start, end) = (outline[0].point_at(0.0), outline[outline.size - 1].point_at(1.0))
  if start == end { outline } else { outline + [Curve.line(end, start)] }
}

pub type Form = dot | straight | bent

// Numbers that have overflowed count as bent.
pub fn form_of(outline: Outline) -> Form {
  // If four points of an arc or a Bézier curve are in line, all of it is.
  points = outline.flat_map(curve => List.filled_by(4, i => curve.point_at(F64(i) / 3.0)))
  start = points[0]
  offsets = points.map(point => point - start)
  if not offsets.all(offset => offset.is_finite()) { return :bent }

  longest = offsets.max_by(offset => offset.max_abs_component()) else panic("there are points")
  size = longest.max_abs_component()
  slack = max(start.max_abs_component(), size) * rounding
  if size <= slack { return :dot }
  if offsets.all(offset => offset.cross(longest / size).abs() <= slack) { :straight } else { :bent }
}

// Returns the arc that SVG's A command draws (SVG 2, appendix B.2). `tilt` is in degrees.
pub fn arc_between(
  from: Vector,
  to: Vector,
  radii: Vector,
  tilt: F64,
  is_large: Bool,
  is_clockwise: Bool,
) -> Curve {
  if from == to or radii.x == 0.0 or radii.y == 0.0 { return :line(from, to) }

  // This works on a circle of radius 1, and then stretches and tilts the answer. Radii that are too
  // short to reach grow until they do.
  axis = vec2(tilt.to_radians().cos(), tilt.to_radians().sin())
  half_chord = ((to - from) / 2.0).rotate(vec2(axis.x, -axis.y)).over(radii.abs())
  along = half_chord.normalize() else return :line(from, to)
  sine = min(half_chord.length(), 1.0)
  stretch = radii.abs() * max(half_chord.length(), 1.0)

  to_center = along.perpendicular() * (1.0 - sine * sine).sqrt()
  radius = -along * sine + if is_large == is_clockwise { to_center } else { -to_center }
  next_radius = if is_clockwise { radius.perpendicular() } else { -radius.perpendicular() }
  :arc(Arc {
    from,
    to,
    radius: radius.times(stretch).rotate(axis),
    next_radius: next_radius.times(stretch).rotate(axis),
    sweep: if is_large { tau - 2.0 * sine.asin() } else { 2.0 * sine.asin() },
  })
}

// Returns the point that's the fraction `t` of the way along. The ends are exact.
pub fn Curve.point_at(self, t: F64) -> Vector {
  match self {
    :line(from, to) => from * (1.0 - t) + to * t
    :arc(arc) if t == 1.0 => arc.to
    :arc(arc) => {
      angle = arc.sweep * t
      arc.from + arc.next_radius * angle.sin() - arc.radius * (2.0 * (angle / 2.0).sin().powi(2))
    }
    :bezier(from, first, second, to) => {
      s = 1.0 - t
      from * (s * s * s) + first * (3.0 * s * s * t) + second * (3.0 * s * t * t) + to * (t * t * t)
    }
  }
}

// Returns a bound on the second derivative of `point_at`. If the curve is drawn as n straight
// lines, they stray from it by at most bend / 8n².
pub fn Curve.bend(self) -> F64 {
  match self {
    :line(_, _) => 0.0
    :arc(arc) => arc.sweep * arc.sweep * arc.radius.length().hypot(arc.next_radius.length())
    :bezier(from, first, second, to) =>
      6.0 * max((from - first * 2.0 + second).length(), (first - second * 2.0 + to).length())
  }
}

// A square, and how closely a curve has to be followed inside it.
pub data Window { center: Vector, half_side: F64, tolerance: F64 }

// Returns whether the straight line stays clear of the window, by more than the margin. A line
// whose numbers have overflowed isn't known to.
pub fn Window.is_missed_by(self, from: Vector, to: Vector, margin: F64 = 0.0) -> Bool {
  (a, b, reach) = (from - @center, to - @center, @half_side + margin)
  (low, high) = (a.min(b), a.max(b))
  is_to_one_side = max(low.x, low.y) > reach or min(high.x, high.y) < -reach

  // The product equals a.cross(b), whose rounding would decide the answer if the ends nearly met.
  is_past_corner = a.cross(b - a).abs() > reach * (high.x - low.x + (high.y - low.y))
  is_to_one_side or is_past_corner
}

// A smaller share of a curve than this bends by less than its numbers are rounded.
const smallest_share = 1e-9

// Returns points that trace the outline. Away from the window they may cut corners, but never
// across it, so even a huge curve takes few.
pub fn Window.trace(self, outline: Outline) -> List<Vector> {
  var points: List<Vector> = [outline[0].point_at(0.0)]
  for curve in outline {
    @trace_part(curve, 0.0, 1.0, curve.bend() / 8.0, edit points)
  }

  points
}

// `stray` is the furthest that this part of the curve can be from the line between its ends.
fn Window.trace_part(
  self,
  curve: Curve,
  start: F64,
  end: F64,
  stray: F64,
  edit points: List<Vector>,
) {
  (from, to) = (curve.point_at(start), curve.point_at(end))
  can_split = end - start > smallest_share and stray.is_finite() and (to - from).is_finite()
  if stray > @tolerance and can_split and not @is_missed_by(from, to, stray) {
    middle = (start + end) / 2.0
    @trace_part(curve, start, middle, stray / 4.0, edit points)
    @trace_part(curve, middle, end, stray / 4.0, edit points)
  } else {
    points.push(to)
  }
}

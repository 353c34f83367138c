// An artist for the tests, who writes a sketch as SVG, and also works out from plain geometry what
// a viewer would show. It shares no code with the program.
import vectors { vec2 }
import ./printer { Position, Segment }

pub type Peg = Int where -9 <= it <= 9
pub type Extent = Int where 1 <= it <= 9
pub type Pin = (Peg, Peg)

// Angles are in hours on a clock face, which are 30 degrees each.
pub type Hours = Int where -11 <= it <= 11, it != 0

pub data Oval { center: Pin, radii: (Extent, Extent), tilt: Hours }

pub type Figure =
  | circle(center: Pin, radius: Extent)
  | ellipse(center: Pin, radii: (Extent, Extent))
  | rounded_box(corner: Pin, flat: (Extent, Extent), radii: (Extent, Extent))
  | triangle([Pin; 3])
  | arc(Oval, start: Hours, sweep: Hours)
  | quadratics([Pin; 4])  // Q, and then a T that mirrors its control point
  | cubics([Pin; 6])      // C, and then an S that does

pub type Move =
  | translate(Pin)
  | scale(Extent, Extent, is_mirrored: Bool)
  | rotate(Hours, center: Pin)
  | skew_x(Peg)  // in steps of 7 degrees
  | skew_y(Peg)
  | matrix(Pin, Pin, Pin)

pub type Moves = List<Move> where it.size <= 2

// The figure is in a group, and each of them has a transform.
pub data Part { figure: Figure, own: Moves = [], of_group: Moves = [] }
pub type Sketch = List<Part> where 1 <= it.size <= 3

fn at(pin: (Int, Int)) -> Position { vec2(F64(pin.0), F64(pin.1)) }

fn spelled(points: [Position]) -> Text { points.map(point => "{point.x},{point.y}").join(" ") }

fn turned(point: Position, hours: F64) -> Position {
  angle = (30.0 * hours).to_radians()
  vec2(point.x * angle.cos() - point.y * angle.sin(), point.x * angle.sin() + point.y * angle.cos())
}

fn on_ellipse(radii: Position, hours: F64) -> Position {
  turned(vec2(1.0, 0.0), hours).times(radii)
}

fn Oval.point(self, hours: F64) -> Position {
  at(@center) + turned(on_ellipse(at(@radii), hours), F64(@tilt))
}

// This many points follow a curve to within about 0.005 mm on paper.
fn traced(point_at: fn(F64) -> Position) -> List<Position> {
  List.filled_by(301, i => point_at(F64(i) / 300.0))
}

// De Casteljau's construction.
fn on_bezier(controls: [Position], t: F64) -> Position {
  if controls.size == 1 { return controls[0] }
  on_bezier(List.filled_by(controls.size - 1, i => controls[i].mix(controls[i + 1], t)), t)
}

fn Figure.points(self) -> List<Position> {
  match self {
    :circle(center, radius) => Figure.ellipse(center, (radius, radius)).points()
    :ellipse(center, radii) => traced(t => at(center) + on_ellipse(at(radii), 12.0 * t))
    :rounded_box(corner, flat, radii) => {
      var points = List<Position>()
      for quarter, which in [(1, 1), (0, 1), (0, 0), (1, 0)] {
        center = at(corner) + at(radii) + at(flat).times(at(which))
        points.append(traced(t => center + on_ellipse(at(radii), 3.0 * (F64(quarter) + t))))
      }

      points + [points[0]]
    }
    :triangle(pins) => [at(pins[0]), at(pins[1]), at(pins[2]), at(pins[0])]
    :arc(oval, start, sweep) => traced(t => oval.point(F64(start) + F64(sweep) * t))
    :quadratics(pins) => {
      p = pins.map(pin => at(pin))
      traced(t => on_bezier(p[..3], t)) + traced(t => on_bezier([p[2], p[2] * 2.0 - p[1], p[3]], t))
    }
    :cubics(pins) => {
      p = pins.map(pin => at(pin))
      traced(t => on_bezier(p[..4], t))
        + traced(t => on_bezier([p[3], p[3] * 2.0 - p[2], p[4], p[5]], t))
    }
  }
}

// Returns the element's name and attributes.
fn Figure.svg(self) -> Text {
  match self {
    :circle((x, y), radius) => "circle cx='{x}' cy='{y}' r='{radius}'"
    :ellipse((x, y), (rx, ry)) => "ellipse cx='{x}' cy='{y}' rx='{rx}' ry='{ry}'"
    :rounded_box((x, y), (across, down), (rx, ry)) =>
      "rect x='{x}' y='{y}' width='{across + 2 * rx}' height='{down + 2 * ry}' rx='{rx}' ry='{ry}'"
    :triangle(pins) => "polygon points='{spelled(pins.map(pin => at(pin)))}'"
    :arc(oval, start, sweep) => {
      (from, to) = (oval.point(F64(start)), oval.point(F64(start + sweep)))
      flags = "{if sweep.abs() > 6 { 1 } else { 0 }} {if sweep > 0 { 1 } else { 0 }}"
      shape = "{spelled([at(oval.radii)])} {30 * oval.tilt} {flags}"
      "path d='M{spelled([from])} a{shape} {spelled([to - from])}'"
    }
    :quadratics(pins) => {
      p = pins.map(pin => at(pin))
      "path d='M{spelled(p[..1])} Q{spelled(p[1..3])} t{spelled([p[3] - p[2]])}'"
    }
    :cubics(pins) => {
      p = pins.map(pin => at(pin))
      "path d='M{spelled(p[..1])} c{spelled(p[1..4].map(point => point - p[0]))} S{spelled(p[4..])}'"
    }
  }
}

fn Move.apply(self, point: Position) -> Position {
  match self {
    :translate(offset) => point + at(offset)
    :scale(x, y, is_mirrored) => point.times(at((if is_mirrored { -x } else { x }, y))) / 4.0
    :rotate(hours, center) => at(center) + turned(point - at(center), F64(hours))
    :skew_x(steps) => vec2(point.x + point.y * F64(7 * steps).to_radians().tan(), point.y)
    :skew_y(steps) => vec2(point.x, point.y + point.x * F64(7 * steps).to_radians().tan())
    :matrix(ab, cd, ef) => (at(ab) * point.x + at(cd) * point.y) / 4.0 + at(ef)
  }
}

fn Move.svg(self) -> Text {
  match self {
    :translate((x, y)) => "translate({x} {y})"
    :scale(x, y, is_mirrored) =>
      "scale({if is_mirrored { "-" } else { "" }}{spelled([at((x, y)) / 4.0])})"
    :rotate(hours, (x, y)) => "rotate({30 * hours} {x} {y})"
    :skew_x(steps) => "skewX({7 * steps})"
    :skew_y(steps) => "skewY({7 * steps})"
    :matrix(ab, cd, ef) => "matrix({spelled([at(ab) / 4.0, at(cd) / 4.0, at(ef)])})"
  }
}

fn transform(moves: Moves) -> Text { "transform='{moves.map(move => move.svg()).join(" ")}'" }

pub fn Part.svg(self) -> Text {
  "<g {transform(@of_group)}><{@figure.svg()} {transform(@own)}/></g>"
}

pub fn Part.points(self) -> List<Position> {
  var points = @figure.points()
  for move in reverse @of_group + @own { points = points.map(point => move.apply(point)) }
  points
}

// A dot beyond each of two opposite corners lets a copy be lined up exactly, which the outermost
// point of a curve wouldn't.
fn corner_dots(sketch: Sketch) -> List<Position> {
  points = sketch.flat_map(part => part.points())
  var low = points[0], high = low
  for point in points {
    low = low.min(point)
    high = high.max(point)
  }

  [low - vec2(1.0, 1.0), high + vec2(1.0, 1.0)]
}

pub fn svg(sketch: Sketch) -> Text {
  dots = corner_dots(sketch).map(dot => "<path d='M{spelled([dot])}z'/>")
  groups = sketch.map(part => part.svg())
  "<svg fill='none' stroke='black' stroke-linecap='round'>{(groups + dots).join("\n")}</svg>"
}

// A viewer paints nothing of a figure that's squashed onto a line.
fn Part.is_flattened(self) -> Bool {
  (@own + @of_group).any(move => move is :matrix((a, b), (c, d), _) and a * d == b * c)
}

pub fn picture(sketch: Sketch) -> List<Segment> {
  sketch.filter(part => not part.is_flattened()).flat_map(part => printer.segments(part.points()))
    + corner_dots(sketch).map(dot => Segment { from: dot, to: dot })
}

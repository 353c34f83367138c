// The outlines of SVG's shape elements.
import html { Tag }
import math
import scan
import vectors { vec2 }
import ../curves { Curve, Outline, Vector }
import ./errors { refusal }
import ./numbers { has_more, read_number, read_pair }
import ./path_data

// Each is named as its element is.
pub type Shape = path | line | polyline | polygon | rect | circle | ellipse

pub table pixels_in(unit: Str) -> F64? {
  "" or "px" => 1.0
  "pt"       => 96.0 / 72.0
  "pc"       => 16.0
  "mm"       => 96.0 / 25.4
  "cm"       => 96.0 / 2.54
  "in"       => 96.0
  else       => none
}

// Returns none if the attribute is missing.
fn length(tag: Tag, name: Str) -> F64? {
  var scanner = scan.new(try tag.get(name))
  number = read_number(edit scanner)
  unit = pixels_in(scanner.rest.trim())
    else fail scanner.error("{name} has to be a plain number, or in px, pt, pc, mm, cm or in")
  number * unit
}

pub fn size(tag: Tag, name: Str) -> F64? {
  value = try length(tag, name)
  if value < 0.0 { fail refusal("{name} can't be negative") }
  value
}

fn position(tag: Tag, x: Str, y: Str) -> Vector {
  vec2(length(tag, x) else 0.0, length(tag, y) else 0.0)
}

// If only one of the two is given, it stands for both.
fn radii(tag: Tag) -> Vector {
  (x, y) = (size(tag, "rx"), size(tag, "ry"))
  vec2(x else y else 0.0, y else x else 0.0)
}

fn joined_points(tag: Tag, is_closed: Bool) -> List<Outline> {
  var scanner = scan.new(tag.get("points") else ""), points = List<Vector>()
  while has_more(edit scanner) { points.push(read_pair(edit scanner)) }

  if points.size < 2 { return [] }
  if is_closed { points.push(points[0]) }
  [List.filled_by(points.size - 1, i => Curve.line(points[i], points[i + 1]))]
}

fn ellipse(center: Vector, radius: Vector) -> List<Outline> {
  if radius.x == 0.0 or radius.y == 0.0 { return [] }

  (across, down) = (vec2(radius.x, 0.0), vec2(0.0, radius.y))
  from = center + across
  [[:arc(curves.Arc { from, to: from, radius: across, next_radius: down, sweep: math.tau })]]
}

fn rectangle(tag: Tag) -> List<Outline> {
  extent = vec2(size(tag, "width") else 0.0, size(tag, "height") else 0.0)
  if extent.x == 0.0 or extent.y == 0.0 { return [] }

  low = position(tag, "x", "y")
  high = low + extent
  round = radii(tag).min(extent / 2.0)
  sides = [
    (vec2(low.x + round.x, low.y), vec2(high.x - round.x, low.y)),
    (vec2(high.x, low.y + round.y), vec2(high.x, high.y - round.y)),
    (vec2(high.x - round.x, high.y), vec2(low.x + round.x, high.y)),
    (vec2(low.x, high.y - round.y), vec2(low.x, low.y + round.y)),
  ]

  var outline = List<Curve>()
  for i, (from, to) in sides {
    outline.push(:line(from, to))
    outline.push(curves.arc_between(to, sides[(i + 1) % 4].0, round, 0.0, false, true))
  }

  [outline]
}

pub fn outlines(shape: Shape, tag: Tag) -> List<Outline> {
  match shape {
    :path => path_data.read(tag.get("d") else "")
    :line => [[:line(position(tag, "x1", "y1"), position(tag, "x2", "y2"))]]
    :polyline => joined_points(tag, is_closed: false)
    :polygon => joined_points(tag, is_closed: true)
    :rect => rectangle(tag)
    :circle => ellipse(position(tag, "cx", "cy"), vec2(1.0, 1.0) * (size(tag, "r") else 0.0))
    :ellipse => ellipse(position(tag, "cx", "cy"), radii(tag))
  }
}

// CSS's `transform` property. Unlike the attribute, it needs its units and commas.
import math
import scan
import html/css_syntax { cut_outside, split_at_spaces, split_outside }
import ./numbers { read_number, separators, starts_with_number, unit_letters }
import ./shapes { pixels_in }
import ./transforms { Transform, named }

// A slip is a missing unit or comma, or a wrong count of numbers, for which a viewer ignores the
// whole value.
pub type Outcome<T> = followed(T) | slip | unsupported

type Measure = length | angle | factor

// Returns what a function's numbers measure, and the fewest and the most that it takes.
table signature(name: Str) -> (Measure, Int, Int)? {
  "matrix"                       => (:factor, 6, 6)
  "translate"                    => (:length, 1, 2)
  "translatex" or "translatey"   => (:length, 1, 1)
  "scale"                        => (:factor, 1, 2)
  "scalex" or "scaley"           => (:factor, 1, 1)
  "skew"                         => (:angle, 1, 2)
  "rotate" or "skewx" or "skewy" => (:angle, 1, 1)
  else                           => none
}

table degrees_in(unit: Str) -> F64? {
  "" or "deg" => 1.0
  "grad"      => 0.9
  "rad"       => 180.0 / math.pi
  "turn"      => 360.0
  else        => none
}

// A length comes out in pixels, and an angle in degrees.
fn parse_argument(text: Str, measure: Measure) -> Outcome<F64> {
  if split_at_spaces(text).size != 1 { return :slip }

  var scanner = scan.new(text)
  number = read_number(edit scanner) catch _ { return :unsupported }
  has_bare_point = scanner.text_since(0).cut('e').0.ends_with(".")
  unit = scanner.eat_while(unit_letters)
  lacks_unit = unit.is_empty() and number != 0.0 and measure is not :factor
  lacks_comma = starts_with_number(scanner.rest)
  if lacks_unit or lacks_comma { return :slip }
  if has_bare_point or not scanner.is_at_end() { return :unsupported }

  size = match measure {
    :length => pixels_in(unit)
    :angle => degrees_in(unit)
    :factor => if unit.is_empty() { 1.0 } else { none }
  }

  :followed(number * (size else return :unsupported))
}

fn transform_of(name: Str, values: [F64]) -> Transform? {
  match (name, values) {
    ("translatex", [x]) => named("translate", [x, 0.0])
    ("translatey", [y]) => named("translate", [0.0, y])
    ("scalex", [x]) => named("scale", [x, 1.0])
    ("scaley", [y]) => named("scale", [1.0, y])
    ("skew" | "skewx", [x]) => transforms.skew(x, 0.0)
    ("skewy", [y]) => transforms.skew(0.0, y)
    ("skew", [x, y]) => transforms.skew(x, y)
    else => named(name, values)
  }
}

fn parse_function(name: Str, arguments: [Str]) -> Outcome<Transform> {
  (measure, fewest, most) = signature(name) else return :unsupported
  if not (fewest <= arguments.size <= most) { return :slip }

  var values = List<F64>()
  for argument in arguments {
    match parse_argument(argument, measure) {
      :followed(number) => values.push(number)
      :slip => return :slip
      :unsupported => {}
    }
  }

  if values.size < arguments.size { return :unsupported }
  :followed(transform_of(name, values) else panic("each signature has a transform"))
}

// The value has to be in lower case, with no variable. A slip counts wherever it is, even after
// something that's unsupported.
pub fn parse(value: Str) -> Outcome<Transform> {
  var whole = Transform {}, rest = value, is_supported = true
  if value == "none" { return :followed(whole) }

  while not rest.is_empty() {
    (head, some(tail)) = rest.cut('(') else return :unsupported
    (inside, some(after)) = cut_outside(tail, ")") else return :unsupported
    name = head.trim_chars(separators)
    match parse_function(name, split_outside(inside, ",")) {
      :followed(next) if name == head => whole = whole.after(next)
      :slip => return :slip
      else => is_supported = false
    }

    rest = after.trim()
  }

  if is_supported { :followed(whole) } else { :unsupported }
}

import ../artist { Hours, Pin }
import ./drawing

// Returns where three corners of a square go, which fixes a transform.
fn corners(attributes: Str, css: Str = "") -> List<F64> {
  found = drawing.read("<svg><style>{css}</style>\n<path d='M1 0H0V1' {attributes}/></svg>")
  found.outlines.flat_map(outline => {
    outline.flat_map(curve => [curve.point_at(0.0).x, curve.point_at(0.0).y])
  })
}

fn are_close(found: [F64], expected: [F64]) -> Bool {
  found.size == expected.size and every i in 0..found.size { (found[i] - expected[i]).abs() < 1e-6 }
}

table Length | per_inch: F64 {
  px         | 96.0
  pt         | 72.0
  pc         | 6.0
  mm         | 25.4
  cm         | 2.54
  inch       | 1.0
}

table Angle | per_turn: F64 {
  deg       | 360.0
  grad      | 400.0
  rad       | 6.283185307179586
  turn      | 1.0
}

fn Length.spell(self, pixels: Int) -> Text {
  "{F64(pixels) / 96.0 * @per_inch}{@name.first_bytes(2)}"
}

fn Angle.spell(self, degrees: Int) -> Text { "{F64(degrees) / 360.0 * @per_turn}{@name}" }

type Form = both | only_first | x | y

type Step =
  | matrix(Pin, Pin, Pin)
  | rotate(Hours, Angle)
  | translate(Form, Pin, Length)
  | scale(Form, Pin)
  | skew(Form, Pin, Angle)

type Steps = List<Step> where 1 <= it.size <= 3

fn Form.call(self, name: Str, x: Str, y: Str) -> Text {
  match self {
    :both => "{name}( {x} , {y} )"
    :only_first => "{name}({x})"
    :x => "{name}X({x})"
    :y => "{name}Y({y})"
  }
}

fn Step.css(self) -> Text {
  match self {
    :matrix((a, b), (c, d), (e, f)) => "matrix({a},{b},{c},{d},{e},{f})"
    :rotate(hours, unit) => "rotate({unit.spell(30 * hours)})"
    :translate(form, (x, y), unit) => form.call("translate", unit.spell(x), unit.spell(y))
    :scale(form, (x, y)) => form.call("scale", "{x}", "{10 * y}e-1")
    :skew(form, (x, y), unit) => form.call("skew", unit.spell(x), unit.spell(y))
  }
}

// `neutral` stands for the number that the form leaves out.
fn Form.numbers(self, given: Pin, neutral: Int) -> (Int, Int) {
  (if self is :y { neutral } else { given.0 }, if self is :both | :y { given.1 } else { neutral })
}

// This follows CSS Transforms 1, section 13.
fn Step.attribute(self) -> Text {
  match self {
    :matrix(_, _, _) => @css()
    :rotate(hours, _) => "rotate({30 * hours})"
    :translate(form, given, _) => "translate{form.numbers(given, 0)}"
    :scale(form, given) =>
      "scale{form.numbers(given, if form is :only_first { given.0 } else { 1 })}"
    :skew(form, given, _) => {
      (x, y) = form.numbers(given, 0)
      "matrix(1 {F64(y).to_radians().tan()} {F64(x).to_radians().tan()} 1 0 0)"
    }
  }
}

test "each function, in each unit, moves a shape as its attribute would" (steps: Steps) {
  spelled = steps.map(step => step.css()).join(each("", " \n"))
  value = each(spelled, spelled.upper_ascii())
  expected = corners("transform='{steps.map(step => step.attribute()).join(" ")}'")
  expect are_close(corners("transform='scale(7)' style='transform: {value}'"), expected)
  expect are_close(corners("transform='scale(7)'", "path \{ transform: {value} }"), expected)
}

test "a keyword, or a zero with no unit, cancels the attribute" {
  value = each(
    "none",
    "None",
    "inherit",
    "unset",
    "revert",
    "rotate(0)",
    "translate(-0, +.0)",
    "skew(0e3)",
  )
  expect corners("transform='scale(7)' style='transform: {value}'") == corners("")
}

test "a missing unit or comma, or a wrong count, passes the whole value over" (step: Step) {
  slip = each(
    "translate(150, 0)",
    "translate(1px, 2)",
    "translateY(2)",
    "translate(50%, 2)",
    "rotate(30)",
    "skewX(30)",
    "translate(1px 2px)",
    "translate(10-5)",
    "scale(2 3)",
    "matrix(1, 0, 0, 1, 5 5)",
    "scale()",
    "scaleX(1, 2)",
    "translate(1px, 2px, 3px)",
    "rotate(30deg, 5px, 5px)",
    "matrix(1, 0, 0, 1, 5)",
    "rotateX(9deg) rotate(9)",
  )

  own = "transform='scale(7)' style='transform: {each(step.css() + slip, slip + step.css())}'"
  expect corners(own) == corners("transform='scale(7)'")
  expect corners(own, "path \{ transform: scale(3); transform: {slip} !important }")
    == corners("transform='scale(3)'")
}

test "a transform that can't be followed is refused with its line, unless a stronger one wins" {
  other = each(
    "translate(50%, 0)",
    "scale(50%)",
    "translate(1em)",
    "translate(calc(1px + 2px))",
    "var(--a)",
    "matrix(var(--a))",
    "rotate(9) var(--a)",
    "translate3d(1px, 2px, 0)",
    "rotateX(9deg)",
    "rotateZ(9deg)",
    "rotate(9px)",
    "scale(2px)",
    "scale(2.)",
    "scale(inf)",
    "scale (2)",
    "scale(2",
    "scale(2), scale(2)",
    "scale(2) none",
    "initial",
  )

  rule = "path \{ transform: {other}"
  expect corners("style='transform: none'", rule) == corners("")
  error = ("accepted {corners("transform='scale(7)'", rule)}") catch e { "{e.line}: {e.message}" }
  expect error.starts_with("2: <path>: a transform ")
}

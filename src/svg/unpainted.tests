// Tests which marks a viewer paints. Whole numbers say what's right, so rounding can't hide a slip.
import ../artist { Hours, Pin }
import ./drawing { Drawing }
import ./fixtures { drawing_of, unpainted_warning }

// With so few places, points often coincide or line up.
type Step = Int where 0 <= it <= 2
type Points = [(Step, Step); 4]
type Cap = butt | round | square | inherit | initial | nonsense

fn are_in_line(points: Points) -> Bool {
  (x, y) = points[0]
  points.all(a => points.all(b => (a.0 - x) * (b.1 - y) == (a.1 - y) * (b.0 - x)))
}

fn expect_painted_or_left_out(points: Points, is_stroked: Bool, group_cap: Cap, own_cap: Cap) {
  cap = if own_cap is :inherit | :nonsense { group_cap } else { own_cap }
  is_painted = if points.all(point => point == points[0]) {
    is_stroked and cap is :round | :square
  } else {
    is_stroked or not are_in_line(points)
  }

  // Tenths aren't exact in binary.
  spelled = points.map(((x, y)) => "7.{x + 1},0.{3 * y + 1}")
  subpath = "M{spelled[0]} {each("L", "C")}{spelled[1..].join(" ")} {each("", "Z")}"

  group = "g stroke='{if is_stroked { "red" } else { "none" }}' stroke-linecap='{group_cap.name}'"
  path = "path style='stroke-linecap: {own_cap.name}' transform='rotate(20)'"
  without = drawing_of("<{group}><{path} d='M0 0h9v9z'/></g>")
  found = drawing_of("<{group}><{path} d='M0 0h9v9z {subpath}'/></g>")
  if is_painted {
    expect found.outlines.size == 2 and found.warnings.is_empty()
  } else {
    expect found.outlines == without.outlines and found.warnings == [unpainted_warning]
  }
}

test "a subpath is left out, with a warning, just when it isn't painted" (
  points: Points,
  is_stroked: Bool,
  cap: Cap,
) {
  expect_painted_or_left_out(points, is_stroked, cap, :inherit)
}

test "a dot or a slanting line is left out just when it isn't painted, with every cap" {
  points: Points = each([(1, 1), (1, 1), (1, 1), (1, 1)], [(1, 1), (0, 0), (2, 2), (1, 1)])
  expect_painted_or_left_out(points, each(false, true), each(Cap.all), each(Cap.all))
}

test "a shape is left out just when its transforms flatten it" (
  across: Pin,
  down: Pin,
  turns: (Hours, Hours),
) {
  (a, b) = across
  (c, d) = each((Int(down.0), Int(down.1)), (3 * a, 3 * b))
  matrix = "rotate({15 * turns.0}) matrix({a}e-1 {b}e-1 {c}e-1 {d}e-1 5 5)"
  shape =
    each("circle r='5'", "line x2='5' stroke='red'", "line stroke='red' stroke-linecap='round'")
  found = drawing_of("<g transform='{matrix}'><{shape} transform='rotate({15 * turns.1})'/></g>")
  if a * d == b * c {
    expect found == Drawing { warnings: [unpainted_warning] }
  } else {
    expect found.outlines.size == 1 and found.warnings.is_empty()
  }
}

test "every kind of element can be a dot or a bare line" {
  shape = each(
    "<line x2='5'/>",
    "<polyline points='0 0 1 1 3 3'/>",
    "<polygon points='0 0 1 2'/>",
    "<path d='M0 0A0 5 0 0 1 9 0'/>",
    "<line stroke='white'/>",
    "<polygon points='1 1 1 1' stroke='red'/>",
    "<path d='M1 1z' stroke='red'/>",
    "<path d='M.1 0m.2 0H.3' stroke='red'/>",
    "<line stroke='red' stroke-width='0' stroke-linecap='round'/>",
  )

  expect drawing_of(shape + shape) == Drawing { warnings: [unpainted_warning] }
}

test "a mark that's only small or thin is kept" {
  found = drawing_of(
    each(
      "<path d='M100 100h.0001' stroke='red'/>",
      "<path d='M0 0 50 .0001 100 0'/>",
      "<path d='M0 0A9999 9999 0 0 1 9 0'/>",
      "<circle r='1' transform='scale(1e-200)'/>",
      "<circle r='1' transform='scale(1 .000001)'/>",
    )
  )

  expect found.outlines.size == 1 and found.warnings.is_empty()
}

test "what's hidden, white or empty is still left out in silence" {
  shape = each(
    "<line stroke='red' visibility='hidden'/>",
    "<line x2='5' fill='none'/>",
    "<line x2='5' fill='white'/>",
    "<circle r='5' fill='white' transform='scale(0)'/>",
    "<circle r='0' transform='scale(0)'/>",
    "<path d='M1 1' stroke='red'/>",
  )

  expect drawing_of(shape) == Drawing {}
}

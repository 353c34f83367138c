import random { Rng }
import vectors { vec2 }
import ./artist { Hours }
import ./printer { Position, Segment }
import ./svg/fixtures { covered_warning, drawing_of }

fn is_warned_of(body: Str, page: Str = "") -> Bool {
  root = "{page} fill='none' stroke='black' stroke-linecap='round'"
  drawing_of(body, root).warnings.has(covered_warning)
}

type Filling = hollow | nonzero | evenodd
data Layer { subpaths: List<List<(Int, Int)>>, filling: Filling }

// Lists that are generated this deep stay too short for a shape to have an inside.
fn scribble(edit rng: Rng) -> Layer {
  subpath_count = 1 + rng.below(2)
  corner_count = 2 + rng.below(4)
  subpaths = List.filled_by(subpath_count, _ => {
    List.filled_by(corner_count, _ => (Int(rng.below(13)), Int(rng.below(13))))
  })

  Layer { subpaths, filling: Filling.all[rng.below(3)] }
}

fn Layer.svg(self) -> Text {
  path = @subpaths.map(corners => "M" + corners.map(((x, y)) => "{x},{y}").join(" ")).join("")
  fill = if @filling is :hollow { "" } else { "fill='red' fill-rule='{@filling.name}'" }
  "<path d='{path}' {fill}/>"
}

fn Layer.sides(self, is_closed: Bool) -> List<Segment> {
  @subpaths.flat_map(corners => {
    points = corners.map(((x, y)) => vec2(F64(x), F64(y)))
    printer.segments(if is_closed { points + [points[0]] } else { points })
  })
}

// Returns how far the point is from the nearest side, which is negative if it's outside the fill.
fn depth_in(sides: [Segment], filling: Filling, point: Position) -> F64 {
  var degrees = 0.0, nearest = F64.infinity()
  for side in sides {
    (a, b) = (side.from - point, side.to - point)
    degrees += a.cross(b).atan2(a.dot(b)).to_degrees()
    share = if a == b { 0.0 } else { (a.dot(a - b) / (a - b).length_squared()).clamp(0.0, 1.0) }
    nearest = min(nearest, a.mix(b, share).length())
  }

  turns = (degrees / 360.0).round().to_int() else panic("a few turns")
  is_inside = if filling is :evenodd { turns % 2 != 0 } else { turns != 0 }
  if is_inside { nearest } else { -nearest }
}

// Walks along all the ink, in steps of less than 0.06, and tries each later fill.
fn deepest_cover(layers: [Layer]) -> F64 {
  var deepest = -F64.infinity(), ink = List<Position>()
  for layer in layers {
    sides = layer.sides(is_closed: true)
    if layer.filling is not :hollow {
      for point in ink {
        deepest = max(deepest, depth_in(sides, layer.filling, point))
      }
    }

    for line in layer.sides(is_closed: false) {
      for i in 0..=300 { ink.push(line.from.mix(line.to, F64(i) / 300.0)) }
    }
  }

  deepest
}

test "there's a warning just when ink passes through a later fill" (seed: Int) {
  var rng = random.new(seed)
  layers = List.filled_by(3, _ => scribble(edit rng))

  // The last line makes the drawing's longer side 12.
  is_warned = is_warned_of(layers.map(layer => layer.svg()).join("") + "<path d='M0 0h12'/>")
  deepest = deepest_cover(layers)
  expect if is_warned { deepest >= -0.012 - 0.03 } else { deepest <= 0.012 }
}

// This makes the drawing's longer side 1,000.
const ruler = "<path d='M0 0h1000'/>"

test "covered ink is found to a thousandth of the drawing, however large the fill" (
  x: u8,
  y: u8,
  turn: Hours,
) {
  radius = each(3, 400, 1_000_000_000)
  (tip, is_inside) = each((1.01, true), (-1.01, false))
  ink = each("M{tip} 0z", "M-99 0H{tip}", "M{tip} -99v198")
  fill = "<circle cx='{radius}' r='{radius}' fill='white' stroke='none'/>"
  place = "translate({400.0 + F64(x) / 77.0} {400.0 + F64(y) / 77.0}) rotate({15 * turn})"
  expect is_warned_of("<g transform='{place}'><path d='{ink}'/>{fill}</g>{ruler}") == is_inside
}

const dash = "<path d='M45 45l10 10'/>"
const cover = "M0 0h100v100h-100z"

test "a hole isn't inside its fill" {
  (inner, rule, is_hole) = each(
    ("M30 30v40h40v-40z", "nonzero", true),
    ("M30 30v40h40v-40z", "evenodd", true),
    ("M30 30h40v40h-40z", "EvenOdd", true),
    ("M30 30h40v40h-40z", "nonzero", false),
    ("M30 30h40v40h-40z", "", false),
  )

  shape = "<path d='{cover}{inner}' fill='red'/>"
  ruled = each("<g fill-rule='{rule}'>{shape}</g>", "{shape}<style>path\{fill-rule:{rule}}</style>")
  expect is_warned_of(dash + ruled) == not is_hole
}

test "a seam between two parts of one fill is inside it" {
  expect is_warned_of("{dash}<path d='M0 0h100v100z M0 0l100 100h-100z' fill='red'/>")
}

test "a fill of any color covers, even if its outline is left out" {
  paint = each("fill='red'", "fill='white' stroke='none'", "fill='url(#a)'", "fill='#fff1'")
  expect is_warned_of("{dash}<path d='{cover}' {paint}/>", each("", "viewBox='40 40 20 20'"))
}

test "a fill that doesn't show covers nothing" {
  unseen = each(
    "display='none'",
    "visibility='hidden'",
    "opacity='0'",
    "fill-opacity='0'",
    "style='fill: transparent'",
    "transform='matrix(1 1 0 0 0 0)'",
  )

  expect not is_warned_of("{dash}<path d='{cover}' fill='red' {unseen}/>")
}

test "a fill covers nothing if it has no area, or is under the ink" {
  expect not is_warned_of("{dash}<path d='M0 50h100v9v-9z M50 0v100' fill='red'/>")
  expect not is_warned_of("<path d='{cover} M45 45h9' fill='red'/>{dash}")
}

test "a mark that's left out isn't ink to be covered" {
  click = "<path d='M50 50z' stroke-linecap='butt'/>"
  expect not is_warned_of("<path d='M200 0v9'/>{click}<path d='{cover}' fill='red'/>")
}

test "ink that only meets or follows a fill's edge isn't covered" {
  ink = each("<path d='M0 9v30'/>", "<circle r='9'/>", "<circle r='9' transform='rotate(7)'/>")
  expect not is_warned_of("{ink}<circle r='9' fill='red'/>")
  expect not is_warned_of("<path d='{cover}' fill='red'/>".repeat(2))
}

test "a white shape that can't be measured isn't refused, and is taken to cover earlier ink" {
  background = "<rect width='100%' height='100%' fill='white' stroke='none'/>"
  expect not is_warned_of(background + dash) and is_warned_of(dash + background)
}

test "numbers that overflow cause no panic or hang" {
  huge = each("1e18", "1e160", "1e308", "1e999")
  path = each(
    "M0 0L{huge} 9L-{huge} {huge}",
    "M50 50C50 50 50 50 {huge} {huge}H0",
    "M9 0A{huge} 9 9 1 0 0 9",
  )
  fill = "<path d='{path}' fill='white' stroke='none'/>"
  expect is_warned_of("{dash}{fill}<path d='{cover}' fill='red'/>")
}

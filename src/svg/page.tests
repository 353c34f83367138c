import ../artist { Figure, Move, Part, Pin }
import ../printer { Position }
import ./drawing { Drawing }
import ./fixtures { drawing_of, partly_off_warning, wholly_off_warning }

fn stroked_on(page: Str, body: Str) -> Drawing {
  drawing_of(body, "{page} fill='none' stroke='black'")
}

// Walks along the line in small steps, and returns the half side of the smallest square around the
// center that it touches.
fn nearest_approach(points: [Position], center: Position) -> F64 {
  var nearest = F64.infinity()
  for segment in printer.segments(points) {
    steps = ((segment.to - segment.from).length() * 100.0 + 1.0).to_int() else panic("a length")
    for i in 0..=steps {
      point = segment.from.mix(segment.to, F64(i) / F64(steps))
      nearest = min(nearest, (point - center).max_abs_component())
    }
  }

  nearest
}

test "a figure is kept whole if it touches the page, and else is left out with a warning" (
  figure: Figure,
  move: Move,
  center: Pin,
) {
  part = Part { figure, own: [move] }
  found = stroked_on("viewBox='{center.0 - 5} {center.1 - 5} 10 10'", part.svg())
  is_left_out = found.warnings.has(wholly_off_warning)
  if is_left_out {
    expect found.outlines.is_empty() and not found.warnings.has(partly_off_warning)
  } else {
    expect found.outlines == stroked_on("", part.svg()).outlines
  }

  // With its leeway, the page reaches 5.05 from its center. The walk is good to 0.01.
  nearest = nearest_approach(part.points(), Position { x: F64(center.0), y: F64(center.1) })
  expect if is_left_out { nearest > 5.04 } else { nearest < 5.06 }
}

// This would get a warning if the page had been taken for dark.
const white_spot = "<circle cx='9' cy='9' r='2' fill='white' stroke='none'/>"

const square_page = "viewBox='0 0 100 100'"

test "a huge curve that only just reaches the page is kept" {
  (y, reaches) = each((-0.49, true), (-0.51, false))
  shape = each(
    "<path d='M-1e6 {y}H3e6'/>",
    "<circle cx='50' cy='{y - 1e6}' r='1e6' transform='rotate(17 50 {y - 1e6})'/>",
    "<path d='M-99950 {y - 1e5}q150000 3e5 3e5 -3e5'/>",
  )

  expect stroked_on(square_page, shape).warnings
    == [if reaches { partly_off_warning } else { wholly_off_warning }]
}

test "a curve that doubles back onto the page isn't said to be off it" {
  flat = "<circle cy='1' r='1' transform='matrix(0 0 .25 .5 0 1)'/>"
  expect not stroked_on("viewBox='-5 2 10 10'", flat).warnings.has(wholly_off_warning)
}

test "the side that closes a fill counts as part of its line" {
  expect stroked_on(square_page, "<path d='M-9 -9H109V109' fill='red' stroke='none'/>").warnings
    == [partly_off_warning]
}

test "a transform of the whole drawing takes the page with it" {
  moved = "transform='{each("rotate(90)", "matrix(-1 0 0 1 0 0)", "translate(500) scale(3 9)")}'"
  circle = "<circle cx='50' cy='50' r='9'/>"
  expect stroked_on("{square_page} {moved}", "{circle}<path d='M900 9h5'/>")
    == Drawing { outlines: stroked_on(moved, circle).outlines, warnings: [wholly_off_warning] }
}

test "nothing is off a page that has no size" {
  page = each("", "width='9'", "width='9%' height='9%'", "viewBox='0 0 0 0'", "viewBox='0 0 9 -9'")
  found = stroked_on(page, "<path d='M900 9h5'/>")
  expect found.outlines.size == 1 and found.warnings.is_empty()
}

test "what wouldn't show on the page gets no warning for being off it" {
  unseen = each("display='none'", "stroke='none'", "stroke='none' fill='white'")
  expect stroked_on(square_page, "<circle cx='900' r='5' {unseen}/>{white_spot}") == Drawing {}
}

test "a white scrap isn't said to be drawn in black" {
  expect stroked_on(square_page, "<path d='M900 9h5' stroke='white'/>").warnings
    == [wholly_off_warning]
}

test "a scrap that was left beside the page is warned of" {
  found = drawing.read(
    "<svg viewBox='0 0 99 99'><circle cx='50' cy='50' r='9'/><path d='M900 9h5v5'/></svg>"
  )
  expect found.outlines.size == 1 and found.warnings == [wholly_off_warning]
}

type Place = Int where -30 <= it <= 126

test "there's a warning just when ink is off the page, however that's sized" (x: Place, y: Place) {
  (page, left, top) = each(
    ("viewBox='0 0 96 48'", 0, 0),
    ("viewBox='-10,20,96,48' width='1in' height='100%'", -10, 20),
    ("width='96' height='0.5in'", 0, 0),
  )

  shape = each(
    "<circle cx='{x}' cy='{y}' r='5'/>",
    "<g transform='translate({x} {y})'><rect x='-5' y='-5' width='10' height='10'/></g>",
  )

  is_on_page = left + 5 <= x <= left + 91 and top + 5 <= y <= top + 43

  // This is how far the shape's center is beyond the page and its leeway.
  across = max(F64((x - left - 48).abs()) - 48.48, 0.0)
  down = max(F64((y - top - 24).abs()) - 24.24, 0.0)
  gap = if shape.starts_with("<circle") { across.hypot(down) } else { max(across, down) }
  warning = if is_on_page {
    ""
  } else if gap <= 5.0 {
    partly_off_warning
  } else {
    wholly_off_warning
  }

  expect drawing.read("<svg {page}>{shape}</svg>").warnings.join("\n") == warning
  expect drawing.read("<svg width='100%' height='100%'>{shape}</svg>").warnings.is_empty()
}

import ./fitting
import ./svg/drawing

const owl: Str = embed "../drawings/owl.svg"
const sailboat: Str = embed "../drawings/sailboat.svg"
const middle = Shift { across: side / 2, down: side / 2 }

fn strokes_of(svg: Str, squares: fitting.GridSize) -> List<Stroke> {
  fitting.fit(drawing.read(svg).outlines, squares)
}

test "the positions are a 25th of a square apart, over the whole square" {
  var tried = Set<(Int, Int)>()
  for shift in shifts { tried.add((shift.across, shift.down)) }

  step = side / 25
  expect shifts.size == 625
  expect tried.has((step / 2 + step * each(0..25), step / 2 + step * each(0..25)))
}

fn off_center(shift: Shift) -> Int {
  (shift.across - middle.across).abs() + (shift.down - middle.down).abs()
}

test "a tie goes to the most central position" {
  strokes = strokes_of(
    each(
      "<svg stroke='black'><path d='M0 0h30 M0 10h16'/></svg>",
      "<svg stroke='black'><path d='M0 0h30 M0 5h30'/></svg>",
    ),
    4,
  )
  best = best_shift(strokes)
  tied = shifts.filter(shift => trouble_at(strokes, shift) == trouble_at(strokes, best))
  expect best != middle and tied.size > 1
  expect tied.all(shift => off_center(best) <= off_center(shift))
}

test "a drawing that's cut cleanly anywhere stays in the middle" {
  expect best_shift(strokes_of("<svg stroke='black'><line x2='10'/></svg>", 4)) == middle
}

test "the grid moves so as not to nip the end off a line" {
  strokes = strokes_of("<svg stroke='black'><path d='M0 0h30 M0 10h16'/></svg>", 4)
  expect clip_at(strokes, middle).sum(trouble.tiny_fragments) == 1
  expect trouble.total(clip_at_best_position(strokes)) == 0
}

test "the grid moves to split a crowded patch" {
  strokes = strokes_of(
    "<svg stroke='black'><path d='M0 0h30 M6 6h8 m0 1h-8 m0 1h8 m0 4h-8 m0 1h8 m0 1h-8'/></svg>",
    4,
  )
  expect clip_at(strokes, middle).any(tile => trouble.overload(tile) > 0)
  expect trouble.total(clip_at_best_position(strokes)) == 0
}

test "the grid moves out from under a line" {
  strokes = strokes_of("<svg stroke='black'><path d='M0 0h30 M0 5h30'/></svg>", 4)
  expect trouble_at(strokes, middle) > 0 and trouble.total(clip_at_best_position(strokes)) == 0
}

test "real drawings have fewer tiny fragments than under a centered grid" {
  strokes = strokes_of(each(owl, sailboat), each(6, 9))
  expect clip_at_best_position(strokes).sum(trouble.tiny_fragments)
    < clip_at(strokes, middle).sum(trouble.tiny_fragments)
}

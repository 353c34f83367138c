const tenth = side / 10

fn stroke_in_tenths(points: [(Int, Int)]) -> Stroke {
  points.map(((x, y)) => Point { x: x * tenth, y: y * tenth })
}

fn runs_in_tenths(tile: Tile) -> List<List<(Int, Int)>> {
  tile.runs().map(run => run.map(spot => (spot.x / tenth, spot.y / tenth)))
}

test "the empty square inside a frame has no tile" {
  frame = stroke_in_tenths([(5, 5), (25, 5), (25, 25), (5, 25), (5, 5)])
  expect clip([frame]).map(tile => tile.square.label()).join(" ") == "A1 B1 C1 C2 C3 B3 A3 A2"
}

test "a stroke that comes back to a square adds to the same tile" {
  [first, second] = clip([stroke_in_tenths([(5, 2), (15, 2), (15, 8), (5, 8)])]) else panic("two")
  expect runs_in_tenths(first) == [[(5, 2), (10, 2)], [(10, 8), (5, 8)]]
  expect runs_in_tenths(second) == [[(0, 2), (5, 2), (5, 8), (0, 8)]]
}

test "a dot is ink" {
  [tile] = clip([stroke_in_tenths([(12, 34), (12, 34)])]) else panic("one tile")
  expect tile.square.label() == "B4" and runs_in_tenths(tile) == [[(2, 4), (2, 4)]]
}

expect clip([]).is_empty()

// Each cut is rounded to a whole unit, which can lengthen the line on both sides of it.
fn expect_same_length(strokes: [Stroke]) {
  var drawn = 0.0, clipped = 0.0
  for stroke in strokes {
    for i in 1..stroke.size {
      drawn += F64(stroke[i].x - stroke[i - 1].x).hypot(F64(stroke[i].y - stroke[i - 1].y))
    }
  }

  for tile in clip(strokes) {
    for run in tile.runs() {
      for i in 1..run.size {
        clipped += F64(run[i].x - run[i - 1].x).hypot(F64(run[i].y - run[i - 1].y))
      }
    }
  }

  cuts = clip(strokes).sum(tile => tile.lines.size) - strokes.sum(stroke => stroke.size - 1)
  expect -0.001 <= clipped - drawn <= 0.001 + 2.0 * F64(cuts)
}

test "the tiles hold as much ink as the strokes" (strokes: List<Stroke>) {
  expect_same_length(strokes)
}

test "the tiles keep all the ink when every cut is one unit from a line's end" {
  steep: Stroke = [Point { x: 1, y: 0 }, Point { x: 0, y: side + 1 }]
  expect_same_length([steep, steep, steep, steep])
}

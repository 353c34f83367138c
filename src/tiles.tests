const tenth = side / 10

fn stroke_in_tenths(points: [(Int, Int)]) -> Stroke {
  points.map(((x, y)) => Point { x: x * tenth, y: y * tenth })
}

fn runs_in_tenths(tile: Tile) -> List<List<(Int, Int)>> {
  tile.runs().map(run => run.map(spot => (spot.x / tenth, spot.y / tenth)))
}

test "the empty square inside a frame has no tile" {
  frame = stroke_in_tenths([(5, 5), (25, 5), (25, 25), (5, 25), (5, 5)])
  expect clip([frame]).map(tile => tile.square.label()).join(" ") == "A1 B1 C1 C2 C3 B3 A3 A2"
}

test "a stroke that comes back to a square adds to the same tile" {
  [first, second] = clip([stroke_in_tenths([(5, 2), (15, 2), (15, 8), (5, 8)])]) else panic("two")
  expect runs_in_tenths(first) == [[(5, 2), (10, 2)], [(10, 8), (5, 8)]]
  expect runs_in_tenths(second) == [[(0, 2), (5, 2), (5, 8), (0, 8)]]
}

test "a dot is ink" {
  [tile] = clip([stroke_in_tenths([(12, 34), (12, 34)])]) else panic("one tile")
  expect tile.square.label() == "B4" and runs_in_tenths(tile) == [[(2, 4), (2, 4)]]
}

expect clip([]).is_empty()

test "the tiles hold as much ink as the strokes" (strokes: List<Stroke>) {
  var drawn = 0.0, clipped = 0.0
  for stroke in strokes {
    for i in 1..stroke.size {
      drawn += F64(stroke[i].x - stroke[i - 1].x).hypot(F64(stroke[i].y - stroke[i - 1].y))
    }
  }

  for tile in clip(strokes) {
    for run in tile.runs() {
      for i in 1..run.size {
        clipped += F64(run[i].x - run[i - 1].x).hypot(F64(run[i].y - run[i - 1].y))
      }
    }
  }

  expect clipped.is_near(drawn, 1.0 + drawn * 1e-6)
}

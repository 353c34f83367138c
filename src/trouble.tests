import random
import ./grid { Square }

// Takes each line's two ends, in hundredths of a square.
fn tile_of(lines: [(Int, Int, Int, Int)]) -> Tile {
  unit = side / 100
  Tile {
    square: Square { column: 0, row: 0 },
    lines: lines.map(((x1, y1, x2, y2)) => Line {
      from: Spot { x: x1 * unit, y: y1 * unit },
      to: Spot { x: x2 * unit, y: y2 * unit },
    }),
  }
}

test "a fragment is tiny if it's cut off, and shorter than a fifth of a side" {
  expect tiny_fragments(tile_of([(0, 50, 19, 50), (90, 100, 100, 90)])) == 2
  expect tiny_fragments(tile_of([(0, 50, 20, 50)])) == 0
  expect tiny_fragments(tile_of([(40, 50, 41, 50), (60, 60, 60, 60)])) == 0
}

test "short lines that join are one fragment, in whatever order they were drawn" {
  expect tiny_fragments(tile_of([(0, 50, 8, 50), (16, 50, 24, 50), (8, 50, 16, 50)])) == 0
  expect tiny_fragments(tile_of([(0, 50, 8, 50), (16, 50, 8, 50)])) == 1
}

test "a stub joins the lines that end where it does, even if the pen went straight on" {
  stub = (0, 50, 9, 50)
  above = (40, 20, 9, 50)
  below = (9, 50, 40, 80)
  expect tiny_fragments(tile_of(each([above, stub, below], [above, below, stub]))) == 0
}

// With so few positions, several lines often meet, and near enough to an edge to make a stub.
type Peg = Int where 0 <= it <= 2
type Doodle = List<(Peg, Peg)> where 2 <= it.size <= 4
type Doodles = List<Doodle> where it.size <= 3

test "the same lines make the same trouble, in any order and either direction" (
  doodles: Doodles,
  seed: Int,
) {
  var lines = List<(Int, Int, Int, Int)>()
  for doodle in doodles {
    spots = doodle.map(((x, y)) => ([0, 9, 40][x], [20, 28, 60][y]))
    for i in 1..spots.size {
      lines.push((spots[i - 1].0, spots[i - 1].1, spots[i].0, spots[i].1))
    }
  }

  var rng = random.new(seed)
  var redrawn = lines.map(((x1, y1, x2, y2)) => {
    if rng.below(2) == 0 { (x1, y1, x2, y2) } else { (x2, y2, x1, y1) }
  })

  rng.shuffle(edit redrawn)
  expect tiny_fragments(tile_of(redrawn)) == tiny_fragments(tile_of(lines))
  expect total([tile_of(redrawn)]) == total([tile_of(lines)])
}

test "a scrap is cut off even if the pen went out over the edge and came back the same way" {
  scrap = tile_of([(5, 50, 0, 50), (0, 50, 5, 50)])
  expect tiny_fragments(scrap) == 1 and total([scrap]) == side
}

test "a square is overloaded by more than four sides' length of ink" {
  stripes: List<(Int, Int, Int, Int)> = List.filled_by(4, i => (0, 20 + 10 * i, 100, 20 + 10 * i))
  expect total([tile_of(stripes)]) == 0
  crowded = tile_of(stripes + [(0, 80, 50, 80)])
  expect overload(crowded) == side / 2 and total([crowded]) == side + side / 2
}

test "a line along any edge is trouble, and one across the middle isn't" {
  along = each((0, 2, 100, 2), (0, 98, 100, 98), (0, 0, 0, 100), (97, 0, 97, 100))
  expect total([tile_of([along])]) == side
  expect total([tile_of([(0, 0, 100, 100)])]) == 0
}

test "ink is along an edge if it's within a twentieth of a side" {
  expect total([tile_of([(4, 0, 4, 50), (0, 96, 50, 96)])]) == side
  expect total([tile_of([(5, 0, 5, 50), (0, 95, 50, 95)])]) == 0
}

test "a line that slants away from an edge is trouble for as long as it's close" {
  expect total([tile_of([(0, 0, 100, 6)])]) == 83_483  // That's five sixths of its length.
}

type Hundredths = Int where 0 <= it <= 100

// Walks the line in small steps, and adds up those that are beside an edge and heading along it.
fn walked_along_edges(x1: F64, y1: F64, x2: F64, y2: F64) -> F64 {
  (across, down) = ((x2 - x1).abs(), (y2 - y1).abs())
  var walked = 0.0
  for step in 0..2000 {
    t = (F64(step) + 0.5) / 2000.0
    (x, y) = (x1 + (x2 - x1) * t, y1 + (y2 - y1) * t)
    if (across > down and (y - 50.0).abs() > 45.0) or (down > across and (x - 50.0).abs() > 45.0) {
      walked += across.hypot(down) / 2000.0
    }
  }

  walked
}

test "any line scores for just the part that runs along an edge" (ends: [Hundredths; 4]) {
  tile = tile_of([(ends[0], ends[1], ends[2], ends[3])])
  scored = F64(total([tile]) - tiny_fragments(tile) * side) / F64(side / 100)
  walked = walked_along_edges(F64(ends[0]), F64(ends[1]), F64(ends[2]), F64(ends[3]))
  expect scored.is_near(walked, 0.1)
}

test "the trouble of every tile is added up" {
  (scraps, hugging) = (tile_of([(0, 50, 9, 50), (50, 0, 50, 9)]), tile_of([(0, 2, 50, 2)]))
  expect total([scraps, hugging, scraps]) == 4 * side + side / 2
}

import ./curves { Curve, Outline }
import ./pupil { Segment }
import ./puzzle { Settings }

// With so few positions, lines often meet each other, the grid's lines and its corners.
type Peg = Int where 0 <= it <= 10
type Doodle = List<(Peg, Peg)> where 2 <= it.size <= 5
type Doodles = List<Doodle> where 1 <= it.size <= 4

fn segments_of(doodle: Doodle) -> List<Segment> {
  pupil.segments(doodle.map(((x, y)) => vec2(F64(x), F64(y))))
}

fn outline_of(doodle: Doodle) -> Outline {
  segments_of(doodle).map(segment => Curve.line(segment.from, segment.to))
}

fn expect_pupil_rebuilds(doodles: Doodles, settings: Settings) {
  made = puzzle.make(doodles.map(outline_of), settings) catch e {
    expect e is :single_point and Set.of(doodles.flat_map(doodle => doodle)).size == 1
    return
  }

  svg = render(made, Page.all)
  copied = pupil.solve(svg)
  expect pupil.is_same_picture(copied, pupil.laid_over(doodles.flat_map(segments_of), copied))
  expect pupil.is_same_picture(copied, pupil.look_at(svg, "answer").ink)

  seen = pupil.look_at(svg, "tiles").tiles()
  expect Set.of(seen.map(tile => copy tile.label)).size == seen.size
  expect seen.all(tile => not tile.ink.is_empty())

  expect made.warnings().filter(warning => warning.starts_with("neighbors"))
    == pupil.neighbors_side_by_side(svg).map(((first, second)) => {
      "neighbors {first} and {second} are side by side on the tile sheet"
    })

  blank = pupil.look_at(svg, "grid")
  expect blank.ink.is_empty()
  expect seen.all(tile => tile.frame.side == blank.square(tile.label).side)
}

test "a pupil who follows the sheet rebuilds the drawing" (doodles: Doodles, settings: Settings) {
  expect_pupil_rebuilds(doodles, settings)
}

test "that holds on the smallest grid and the largest" {
  flag: Doodles = [[(0, 10), (0, 0), (10, 2), (0, 5)], [(7, 9), (7, 9)]]
  expect_pupil_rebuilds(flag, Settings { size: each(2, 26), turned: each(0, 50, 100) })
}

test "the pupil notices a tile with the wrong label" {
  svg = render(puzzle.make([outline_of([(0, 10), (0, 0), (10, 2)])], Settings {}), Page.all)
  mislabeled = svg.replace(">A3<", ">B3<")
  expect not pupil.is_same_picture(pupil.solve(mislabeled), pupil.solve(svg))
}

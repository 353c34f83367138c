import ./curves { Curve, Outline }
import ./printer { Segment }
import ./pupil
import ./puzzle { Settings }

// With so few positions, lines often meet each other, the grid's lines and its corners.
type Peg = Int where 0 <= it <= 10
type Doodle = List<(Peg, Peg)> where 2 <= it.size <= 5
type Doodles = List<Doodle> where 1 <= it.size <= 4

fn segments_of(doodle: Doodle) -> List<Segment> {
  printer.segments(doodle.map(((x, y)) => vec2(F64(x), F64(y))))
}

fn outline_of(doodle: Doodle) -> Outline {
  segments_of(doodle).map(segment => Curve.line(segment.from, segment.to))
}

fn outline_of_dot(x: Int, y: Int) -> Outline { [:line(vec2(F64(x), F64(y)), vec2(F64(x), F64(y)))] }

const flag: Doodles = [[(0, 10), (0, 0), (10, 2), (0, 5)], [(7, 9), (7, 9)]]

fn expect_a_sheet_for_each(pages: [Page], svg: Str, paper: Paper) {
  sheets = printer.print(svg)
  expect sheets.map(sheet => pupil.pages_on(sheet).join(" and "))
    == pages.map(page => "{page.name}")

  size = match paper {
    :a4 => vec2(210.0, 297.0)
    :letter => vec2(8.5, 11.0) * 25.4
  }

  expect sheets.all(sheet => (sheet.size - size).length() < 0.001)
}

fn expect_pupil_rebuilds(doodles: Doodles, settings: Settings) {
  made = puzzle.make(doodles.map(outline_of), settings) catch e {
    expect e is :single_point and Set.of(doodles.flat_map(doodle => doodle)).size == 1
    return
  }

  svg = render(made, Page.all)
  expect_a_sheet_for_each(Page.all, svg, settings.paper)

  copied = pupil.solve(svg)
  expect pupil.is_same_picture(copied, pupil.laid_over(doodles.flat_map(segments_of), copied))
  expect pupil.is_same_picture(copied, pupil.look_at(svg, "answer").ink)

  seen = pupil.tiles_on(pupil.look_at(svg, "tiles"))
  expect Set.of(seen.map(tile => copy tile.label)).size == seen.size
  expect seen.all(tile => not tile.ink.is_empty())

  // Ink outside the tiles could give the subject away.
  expect seen.sum(tile => tile.ink.size) == pupil.look_at(svg, "tiles").ink.size

  expect made.warnings().filter(warning => warning.starts_with("neighbors"))
    == pupil.neighbors_side_by_side(svg).map(((first, second)) => {
      "neighbors {first} and {second} are side by side on the tile sheet"
    })

  blank = pupil.look_at(svg, "grid")
  expect blank.ink.is_empty()
  expect seen.all(tile => tile.frame.side == pupil.square_for(tile.label, blank).side)
}

test "a pupil who follows the sheet rebuilds the drawing" (doodles: Doodles, settings: Settings) {
  expect_pupil_rebuilds(doodles, settings)
}

test "that holds on the smallest grid and the largest" {
  expect_pupil_rebuilds(flag, Settings { size: each(2, 26), turned: each(0, 50, 100) })
}

test "the pupil notices a tile with the wrong label" {
  svg = render(puzzle.make([outline_of([(0, 10), (0, 0), (10, 2)])], Settings {}), Page.all)
  mislabeled = svg.replace(">A3<", ">B3<")
  expect not pupil.is_same_picture(pupil.solve(mislabeled), pupil.solve(svg))
}

type PageChoice = List<Page> where 1 <= it.size <= 5

test "each page has a sheet to itself, whichever are chosen" (pages: PageChoice, paper: Paper) {
  made = puzzle.make(flag.map(outline_of), Settings { size: 3, paper, turned: 100 })
  expect_a_sheet_for_each(pages, render(made, pages), paper)
}

test "the fullest sheet still fits its paper, and is legible" {
  dots = List.filled_by(26 * 26, i => outline_of_dot(i % 26, i / 26))
  paper = each(Paper.all)
  svg = render(puzzle.make(dots, Settings { size: 26, paper, turned: 100 }), Page.all)
  expect_a_sheet_for_each(Page.all, svg, paper)
  expect pupil.look_at(svg, "tiles").frames.size == 26 * 26
}

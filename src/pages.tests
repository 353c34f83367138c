import random
import ./curves { Curve, Outline }
import ./printer { Segment, Sheet }
import ./pupil
import ./puzzle { Settings }
import ./teacher

// With so few positions, lines often meet each other, the grid's lines and its corners.
type Peg = Int where 0 <= it <= 10
type Doodle = List<(Peg, Peg)> where 2 <= it.size <= 5
type Doodles = List<Doodle> where 1 <= it.size <= 4

fn segments_of(doodle: Doodle) -> List<Segment> {
  printer.segments(doodle.map(((x, y)) => vec2(F64(x), F64(y))))
}

fn outline_of(doodle: Doodle) -> Outline {
  segments_of(doodle).map(segment => Curve.line(segment.from, segment.to))
}

fn outline_of_dot(x: Int, y: Int) -> Outline { [:line(vec2(F64(x), F64(y)), vec2(F64(x), F64(y)))] }

const flag: Doodles = [[(0, 10), (0, 0), (10, 2), (0, 5)], [(7, 9), (7, 9)]]

fn expect_a_sheet_for_each(pages: [Page], svg: Str, paper: Paper) {
  sheets = printer.print(svg)
  expect sheets.map(sheet => pupil.pages_on(sheet).join(" and "))
    == pages.map(page => "{page.name}")

  size = match paper {
    :a4 => vec2(210.0, 297.0)
    :letter => vec2(8.5, 11.0) * 25.4
  }

  expect sheets.all(sheet => (sheet.size - size).length() < 0.001)
  expect sheets.all(pupil.is_writing_clear)
}

fn once_for_each_sheet(pages: [Page], made: Puzzle) -> List<Page> {
  if made.square_size is none { return pages }

  pages.flat_map(
    page => List.filled(
      match page {
        :tiles => made.tile_sheets().size
        :grid => made.layout.grid_sheets().size
        :answer => 1
      },
      page,
    )
  )
}

fn expect_pupil_rebuilds(doodles: Doodles, settings: Settings) {
  made = puzzle.make(doodles.map(outline_of), settings) catch e {
    expect e is :single_point and Set.of(doodles.flat_map(doodle => doodle)).size == 1
    return
  }

  svg = render(made, Page.all)
  expect_a_sheet_for_each(once_for_each_sheet(Page.all, made), svg, settings.paper)

  copied = pupil.solve(svg)
  expect pupil.is_same_picture(copied, pupil.laid_over(doodles.flat_map(segments_of), copied))
  if settings.square_size is none {
    expect pupil.is_same_picture(copied, pupil.look_at(svg, "answer").ink)
  } else {
    plain = puzzle.make(doodles.map(outline_of), Settings { ..settings, square_size: none })
    expect render(made, [:answer]) == render(plain, [:answer])
  }

  seen = pupil.tiles_on(pupil.look_at(svg, "tiles"))
  expect Set.of(seen.map(tile => copy tile.label)).size == seen.size
  expect seen.all(tile => not tile.ink.is_empty())

  // Ink outside the tiles could give the subject away.
  expect seen.sum(tile => tile.ink.size) == pupil.look_at(svg, "tiles").ink.size

  expect pupil.are_tiles_apart(pupil.look_at(svg, "tiles"))

  teacher.expect_warnings_match(svg, made.warnings())

  blank = pupil.look_at(svg, "grid")
  expect blank.ink.is_empty()
  expect seen.all(tile => tile.frame.side == pupil.square_for(tile.label, blank).side)
}

test "a pupil who follows the sheet rebuilds the drawing" (doodles: Doodles, settings: Settings) {
  expect_pupil_rebuilds(doodles, Settings { ..settings, square_size: none })
}

test "a pupil rebuilds the drawing at any size of square, over several sheets" (
  doodles: Doodles,
  settings: Settings,
  size: SquareSize,
) {
  expect_pupil_rebuilds(doodles, Settings { ..settings, square_size: size })
}

test "a pupil rebuilds the drawing on the smallest grid and the largest" {
  expect_pupil_rebuilds(flag, Settings { squares: each(2, 26), turned: each(0, 50, 100) })
}

test "a pupil rebuilds the drawing with the smallest squares and the largest" {
  expect_pupil_rebuilds(flag, Settings {
    squares: each(2, 26),
    square_size: each(10, 100),
    turned: 50,
  })
}

test "a pupil rebuilds a line that's drawn there and back" {
  doodles: Doodles = [[(7, 0), (0, 2)], [(2, 0), (5, 10)], [(6, 6), (0, 0), (6, 6)]]
  expect_pupil_rebuilds(doodles, Settings { squares: 19 })
}

test "the pupil notices a tile with the wrong label" {
  svg = render(puzzle.make([outline_of([(0, 10), (0, 0), (10, 2)])], Settings {}), Page.all)
  mislabeled = svg.replace(">A3<", ">B3<")
  expect not pupil.is_same_picture(pupil.solve(mislabeled), pupil.solve(svg))
}

type PageChoice = List<Page> where 1 <= it.size <= 5

test "each page has a sheet to itself, whichever are chosen" (pages: PageChoice, paper: Paper) {
  made = puzzle.make(flag.map(outline_of), Settings {
    squares: 3,
    square_size: each(none, some(70)),
    paper,
    turned: 100,
  })

  expect_a_sheet_for_each(once_for_each_sheet(pages, made), render(made, pages), paper)
}

test "the fullest sheet still fits its paper, and is legible" {
  dots = List.filled_by(26 * 26, i => outline_of_dot(i % 26, i / 26))
  paper = each(Paper.all)
  svg = render(puzzle.make(dots, Settings { squares: 26, paper, turned: 100 }), Page.all)
  expect_a_sheet_for_each(Page.all, svg, paper)
  expect pupil.look_at(svg, "tiles").frames.size == 26 * 26
  expect pupil.are_tiles_apart(pupil.look_at(svg, "tiles"))
}

// There are too many short lines for any grid position to cut them all cleanly.
fn scribble(seed: Int) -> List<Outline> {
  var rng = random.new(seed)
  List.filled_by(150, _ => {
    from = vec2(F64(rng.below(40)), F64(rng.below(40)))
    to = from + vec2(F64(rng.below(17) - 8), F64(rng.below(17) - 8))
    [Curve.line(from, to)]
  })
}

test "the warnings name just the flawed tiles, all over the grid" {
  made = puzzle.make(scribble(each(1..4)), Settings { squares: 5, turned: 50 })
  warnings = made.warnings()
  teacher.expect_warnings_match(render(made, Page.all), warnings)

  for named in [teacher.named_for_fragments(warnings), teacher.named_for_overload(warnings)] {
    expect named.size < made.cards.size
    expect named.any(label => label[0] != named[0][0])
      and named.any(label => label[1] != named[0][1])
  }
}

// The simulated pupil can't read, so these are the instructions that it's built to follow.
const how_to_copy =
  "Copy each tile into the grid square with the same label. Draw just the lines that you see!"

const how_to_turn = "If a tile has an arrowhead, turn this page until it points up, and then copy."
const how_to_find = "Find a square by the letter above it and the number beside it. If it has no tile, it stays empty."

const name_line =
  "Name: ______________________________ I think it's: ______________________________"

test "the pupils' pages say how to copy, and nothing of the subject" {
  svg = render(puzzle.make(flag.map(outline_of), Settings { turned: 50 }), Page.all)
  writing =
    ["tiles", "grid"].flat_map(page => pupil.look_at(svg, page).words.map(words => copy words.text))
  expect writing.filter(text => text.size > "Z26".size)
    == ["Scrambled squares", how_to_copy, how_to_turn, "Your grid", how_to_find, name_line]
}

// Expects the sheet to have its heading, its size and these lines, and nothing else but labels.
fn expect_writing(sheets: [Sheet], i: Size, title: Str, size: SquareSize, lines: List<Text>) {
  number = if sheets.size > 1 { ", sheet {i + 1} of {sheets.size}" } else { "" }
  writing = sheets[i].words.map(words => copy words.text).filter(text => text.size > "Z26".size)
  expect writing == ["{title}{number}"] + lines + ["Squares are {size} mm"]
  expect pupil.is_writing_clear(sheets[i])
}

fn expect_tile_sheets(sheets: [Sheet], size: SquareSize, paper: Paper) {
  (width, height) = if paper is :a4 { (18200, 23900) } else { (18790, 22140) }
  room = (width / (134 * size)) * (height / (144 * size))
  for i, sheet in sheets {
    expect sheet.frames.all(frame => frame.side == F64(size))
    expect sheet.frames.size == room or (i == sheets.size - 1 and 0 < sheet.frames.size < room)
    expect pupil.are_tiles_apart(sheet)

    var lines: List<Text> = [how_to_copy]
    if not sheet.arrowheads.is_empty() { lines.push(how_to_turn) }
    expect_writing(sheets, i, "Scrambled squares", size, lines)
  }
}

fn expect_grid_sheets(sheets: [Sheet], size: SquareSize, paper: Paper, columns: Int, rows: Int) {
  (width, height) = if paper is :a4 { (1660, 2230) } else { (1719, 2054) }
  (fit_across, fit_down) = (width / (10 * size), height / (10 * size))
  across = columns.ceil_div(fit_across)
  expect sheets.size == across * rows.ceil_div(fit_down)
  for i, sheet in sheets {
    on_right = if (i + 1) % across != 0 { "Sheet {i + 2} joins on the right." } else { "" }
    below = if i + across < sheets.size { "Sheet {i + across + 1} joins below." } else { "" }
    lines: List<Text> = [how_to_find, name_line, "{on_right} {below}".trim()]
    expect_writing(sheets, i, "Your grid", size, lines.filter(line => not line.is_empty()))
  }

  // Each square is found by its own sheet's letters and numbers, and taping puts it in its place.
  expect sheets.sum(sheet => sheet.frames.size) == columns * rows
  moves = pupil.tape(sheets)
  for row in 0..rows {
    for column in 0..columns {
      i = row / fit_down * across + column / fit_across
      frame = pupil.square_for(Square { column, row }.label(), sheets[i])
      place = sheets[0].frames[0].corner + vec2(F64(column), F64(row)) * F64(size)
      expect frame.side == F64(size) and (frame.corner + moves[i] - place).length() < 0.001
    }
  }
}

// The drawing is an L, so some grid sheets get no tile.
fn expect_sheets(width: Peg, height: Peg, settings: Settings, size: SquareSize) {
  corner = outline_of([(0, 0), (0, height), (width, height)])
  made = puzzle.make([corner], Settings { ..settings, square_size: size })
  sheets = printer.print(render(made, [:tiles, :grid]))
  expect_grid_sheets(
    pupil.sheets_with("grid", sheets),
    size,
    settings.paper,
    made.layout.columns,
    made.layout.rows,
  )

  tile_sheets = pupil.sheets_with("tiles", sheets)
  expect_tile_sheets(tile_sheets, size, settings.paper)
  expect tile_sheets.sum(sheet => sheet.frames.size) == made.cards.size
  expect tile_sheets.sum(sheet => sheet.arrowheads.size)
    == (made.cards.size * settings.turned).ceil_div(100)
}

type Reach = Int where 1 <= it <= 10

test "sheets of a chosen size are filled, headed and joined" (
  width: Reach,
  height: Reach,
  settings: Settings,
  size: SquareSize,
) {
  expect_sheets(width, height, settings, size)
}

test "the largest grid's sheets are right, even with an exact fit or just one turned tile" {
  expect_sheets(
    10,
    10,
    Settings { squares: 26, paper: each(Paper.all), turned: each(1, 100) },
    each(10, 19, 30, 83, 84, 100),
  )
}

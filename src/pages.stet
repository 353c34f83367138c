// Draws a puzzle's pages as SVG, in millimeters. Nothing here sees the drawing's file, so its name
// and title can't give the subject away.
import markup
import vectors { vec2 }
import ./curves { Vector }
import ./grid { Square }
import ./layout { GridSheet, Layout, Paper, SquareSize }
import ./puzzle { Answer, Puzzle }
import ./tiles { Tile }
import ./turning { Card, Edge }

pub type Page = tiles | grid | answer

fn mm(length: F64) -> Text { "{length.round_to(2)}" }

fn pair(point: Vector) -> Text { "{mm(point.x)},{mm(point.y)}" }

fn small_print(text: Str, y: F64) -> Html {
  "<text x='{mm(layout.margin)}' y='{mm(y)}' font-size='3.7'>{text}</text>\n"
}

fn heading(title: Str, lines: [Text]) -> Html {
  x = mm(layout.margin)
  var html: Html = "<text x='{x}' y='22' font-size='7' font-weight='bold'>{title}</text>\n"
  for i, line in lines { html.add(small_print(line, 29.5 + 5.2 * F64(i))) }

  html
}

fn numbered(title: Str, index: Size, count: Size) -> Text {
  if count == 1 { title } else { "{title}, sheet {index + 1} of {count}" }
}

// This is level with the heading, on the right. It lets the teacher catch a printer that shrinks
// the page.
fn size_note(square_size: SquareSize?, paper: Paper) -> Html {
  size = square_size else return ""
  x = mm(paper.width - layout.margin)
  "<text x='{x}' y='22' font-size='3.7' text-anchor='end'>Squares are {size} mm</text>\n"
}

fn label_size(plan: Layout) -> F64 { min(0.24 * plan.side, 4.5) }

fn label(text: Str, at: Vector, anchor: Str, plan: Layout) -> Html {
  """
    <text x='{mm(at.x)}' y='{mm(at.y)}' font-size='{mm(label_size(plan))}' font-weight='bold' text-anchor='{anchor}'>{text}</text>

    """
}

// Frames are thin and pale, so that ink can't be mistaken for one.
fn frame(corner: Vector, plan: Layout) -> Html {
  side = mm(plan.side)
  """
    <rect x='{mm(corner.x)}' y='{mm(corner.y)}' width='{side}' height='{side}' fill='none' stroke='#8fa3b8' stroke-width='0.25'/>

    """
}

fn ink(tile: Tile, corner: Vector, plan: Layout) -> Html {
  scale = plan.side / F64(grid.side)
  var path = ""
  for run in tile.runs() {
    points = run.map(spot => pair(corner + vec2(F64(spot.x), F64(spot.y)) * scale))
    path.add("M{points.join(" ")}")
  }

  width = mm((0.026 * plan.side).clamp(0.3, 0.9))
  "<path d='{path}' fill='none' stroke='black' stroke-width='{width}'/>\n"
}

// An arrowhead that stands on the marked edge. A tile that isn't turned has none.
fn turn_mark(marked: Edge, corner: Vector, plan: Layout) -> Html {
  if marked is :top { return "" }

  outward = vec2(F64(marked.across), F64(marked.down))
  base = corner + (vec2(1.0, 1.0) + outward) * (plan.side / 2.0)
  height = min(0.13 * plan.side, 3.5)
  wing = outward.perpendicular() * (0.8 * height)
  points = "{pair(base - wing)} {pair(base + outward * height)} {pair(base + wing)}"
  "<polygon points='{points}' fill='#d9480f'/>\n"
}

fn tile_sheet(title: Str, cards: [Card], plan: Layout) -> Html {
  var instructions: List<Text> = [
    "Copy each tile into the grid square with the same label. Draw just the lines that you see!",
  ]
  if cards.any(card => card.marked is not :top) {
    instructions.push(
      "If a tile has an arrowhead, turn this page until it points up, and then copy."
    )
  }

  var html = heading(title, instructions)
  for place, card in cards {
    corner = plan.tile_corner(place)
    above = corner - vec2(0.0, 0.25 * label_size(plan))
    name = label(card.printed.square.label(), above, "start", plan)
    mark = turn_mark(card.marked, corner, plan)
    html.add("<g>\n{name}{mark}{frame(corner, plan)}{ink(card.printed, corner, plan)}</g>\n")
  }

  html
}

fn blank_grid(sheet: GridSheet, plan: Layout) -> Html {
  size = label_size(plan)
  var html: Html = ""
  for row in sheet.rows.start..sheet.rows.end {
    for column in sheet.columns.start..sheet.columns.end {
      corner = plan.square_corner(sheet, Square { column, row })
      html.add(frame(corner, plan))
      if row == sheet.rows.start {
        above = corner + vec2(plan.side / 2.0, -0.45 * size)
        html.add(label(grid.column_name(column), above, "middle", plan))
      }

      if column == sheet.columns.start {
        beside = corner + vec2(-0.45 * size, plan.side / 2.0 + 0.36 * size)
        html.add(label(grid.row_name(row), beside, "end", plan))
      }
    }
  }

  html
}

// This goes at the foot, below the largest grid, since the top needs its room for the pupil's name.
fn joins_note(sheet: GridSheet, paper: Paper) -> Html {
  var sentences = List<Text>()
  if sheet.on_right is some(number) { sentences.push("Sheet {number} joins on the right.") }
  if sheet.below is some(number) { sentences.push("Sheet {number} joins below.") }
  if sentences.is_empty() { return "" }

  small_print(sentences.join(" "), paper.height - layout.margin)
}

fn grid_sheet(title: Str, sheet: GridSheet, plan: Layout) -> Html {
  top = heading(title, [
    "Find a square by the letter above it and the number beside it. If it has no tile, it stays empty.",
    "",
    "Name: ______________________________ I think it's: ______________________________",
  ])

  "{top}{blank_grid(sheet, plan)}{joins_note(sheet, plan.paper)}"
}

// The picture is put together from the tiles, so it shows what pupils will really get.
fn answer_sheet(answer: Answer) -> Html {
  plan = answer.layout
  [whole] = plan.grid_sheets() else panic("the answer is one page")
  var html = heading("The answer", ["For the teacher. Keep this page out of sight until the end."])
  html.add(blank_grid(whole, plan))
  for card in answer.cards {
    html.add(ink(card.upright(), plan.square_corner(whole, card.printed.square), plan))
  }

  html
}

pub fn sheet_count(made: Puzzle, page: Page) -> Int {
  match page {
    :tiles => made.tile_sheet_count()
    :grid => made.layout.sheets_across() * made.layout.sheets_down()
    :answer => 1
  }
}

fn sheets_of(made: Puzzle, page: Page) -> List<Html> {
  // The limit on a file's sheets counts just those that are drawn.
  claim result.size == sheet_count(made, page)

  plan = made.layout
  note = size_note(made.square_size, plan.paper)
  match page {
    :tiles => {
      sheets = made.tile_sheets()
      List.filled_by(sheets.size, i => {
        title = numbered("Scrambled squares", i, sheets.size)
        "{tile_sheet(title, sheets[i], plan)}{note}"
      })
    }
    :grid => {
      sheets = plan.grid_sheets()
      List.filled_by(sheets.size, i => {
        title = numbered("Your grid", i, sheets.size)
        "{grid_sheet(title, sheets[i], plan)}{note}"
      })
    }
    :answer => [answer_sheet(made.answer)]
  }
}

// Makes a browser print each page on its own sheet, so that the answer never shares one.
table print_style(paper: Paper) -> Html {
  :a4     => "<style>@page \{ size: 210mm 297mm; margin: 0 }</style>"
  :letter => "<style>@page \{ size: 8.5in 11in; margin: 0 }</style>"
}

// Returns an SVG file with all the sheets of these pages, one below another.
pub fn render(made: Puzzle, pages: [Page]) -> Text {
  paper = made.layout.paper
  var body: Html = "", count = 0
  for page in pages {
    for content in sheets_of(made, page) {
      top = mm(F64(count) * paper.height)
      body.add("<g class='{page.name}' transform='translate(0 {top})'>\n{content}</g>\n")
      count += 1
    }
  }

  (width, height) = (mm(paper.width), mm(F64(count) * paper.height))
  file: Html = """
    <svg xmlns='http://www.w3.org/2000/svg' width='{width}mm' height='{height}mm' viewBox='0 0 {width} {height}'
      font-family='Helvetica, Arial, sans-serif' fill='#27405c' stroke-linecap='round' stroke-linejoin='round'>
    <title>Scrambled squares</title>
    {print_style(paper)}
    <rect width='100%' height='100%' fill='white'/>
    {body}</svg>

    """
  file.xml()
}

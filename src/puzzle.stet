// Makes a puzzle from a drawing.
import random
import ./curves { Outline }
import ./fitting { GridSize }
import ./grid { Square }
import ./layout { Capacity, Layout, Paper, SquareSize }
import ./placement { moved, shifts, trouble_at }
import ./shuffling
import ./tiles { Tile }
import ./trouble
import ./turning { Card, Percent }

pub data Settings {
  squares: GridSize = 6,  // along the grid's longer side
  // in millimeters. With none, the squares shrink to fit one sheet
  square_size: SquareSize? = none,
  paper: Paper = :a4,
  seed: Int = 1,
  turned: Percent = 0,
}

// The puzzle as it is with no size chosen. Even the cards' order is kept, so that a size changes no
// byte of the answer page.
pub data Answer { layout: Layout, cards: List<Card> }

pub data Puzzle {
  layout: Layout,
  cards: List<Card>,  // in the tile sheets' order
  square_size: SquareSize?,
  answer: Answer,
}

pub fn Puzzle.tile_sheet_count(self) -> Size {
  @cards.size.ceil_div(@layout.tiles_per_sheet.total())
}

// Returns the cards on each tile sheet.
pub fn Puzzle.tile_sheets(self) -> List<List<Card>> {
  // No sheet is empty or too full, and only the last has room left.
  spec room = @layout.tiles_per_sheet.columns * @layout.tiles_per_sheet.rows
  claim every i, sheet in result {
    0 < sheet.size <= room and (sheet.size == room or i == result.size - 1)
  }

  // Each card is in its own place, and the sheets have nothing else.
  claim every i, card in @cards { result[i / room][i % room] == card }
  claim every i, sheet in result {
    every place, card in sheet { card == @cards[i * room + place] }
  }

  per_sheet = @layout.tiles_per_sheet.total()
  List.filled_by(@tile_sheet_count(), i => copy @cards[i * per_sheet..].first_items(per_sheet))
}

// The tiles as a pupil sees them, once she has followed the turn marks.
pub spec fn Puzzle.upright_tiles(self) -> [Tile] { @cards.map(card => card.upright()) }

// The grid reaches as far as the ink does.
fn plan_layout(inked: [Tile], paper: Paper) -> Layout {
  claim every tile in inked {
    tile.square.column < result.columns and tile.square.row < result.rows
  }

  last_column = inked.map(tile => tile.square.column).max() else panic("a drawing has ink")
  last_row = inked.map(tile => tile.square.row).max() else panic("a drawing has ink")
  layout.plan(paper, last_column + 1, last_row + 1, inked.size)
}

fn deal(inked: [Tile], per_sheet: Capacity, settings: Settings) -> List<Card> {
  // Once the marks are followed, the cards are just the tiles that were clipped.
  claim is_permutation(result.map(card => card.upright()), inked)

  var rng = random.new(settings.seed)
  turning.turn_some(shuffling.shuffle(inked, per_sheet, edit rng), settings.turned, edit rng)
}

pub fn make(outlines: [Outline], settings: Settings) -> Puzzle {
  // No square is on the sheets twice, and none there is empty.
  claim if succeeds { result.cards.all_distinct(card => card.printed.square) }
  claim if succeeds {
    every card in result.cards { card.printed.lines.size > 0 }
  }

  // Once the marks are followed, the cards have all of the drawing's ink and no other, as the grid
  // cuts it at a position that makes the least trouble.
  claim if fitting.fit(outlines, settings.squares) returns scaled {
    succeeds and any shift in shifts {
      tiles.are_tiles_of(result.upright_tiles(), tiles.pieces_of(moved(scaled, shift)))
        and every other in shifts { trouble_at(scaled, shift) <= trouble_at(scaled, other) }
    }
  }

  // The cuts depend on the drawing and the number of squares alone, and the answer has the same
  // tiles.
  claim if fitting.fit(outlines, settings.squares) returns scaled {
    succeeds and is_permutation(result.upright_tiles(), placement.clip_at_best_position(scaled))
  }

  claim if succeeds {
    is_permutation(result.answer.cards.map(card => card.upright()), result.upright_tiles())
  }

  // The grid has a square for every card.
  claim if succeeds {
    every card in result.cards {
      card.printed.square.column < result.layout.columns
        and card.printed.square.row < result.layout.rows
    }
  }

  strokes = fitting.fit(outlines, settings.squares)
  inked = placement.clip_at_best_position(strokes)
  one_page = plan_layout(inked, settings.paper)
  answer = Answer { layout: one_page, cards: deal(inked, one_page.tiles_per_sheet, settings) }
  var made = Puzzle {
    layout: one_page,
    cards: answer.cards,
    square_size: settings.square_size,
    answer,
  }

  if settings.square_size is some(square_size) {
    made.layout = one_page.resized(square_size)
    made.cards = deal(inked, made.layout.tiles_per_sheet, settings)
  }

  spec upright = made.upright_tiles()
  prove every shift in shifts {
    if tiles.are_tiles_of(inked, tiles.pieces_of(moved(strokes, shift))) {
      tiles.are_tiles_of(upright, tiles.pieces_of(moved(strokes, shift)))
    }
  } by {
    tiles.order_is_ignored(upright, inked, tiles.pieces_of(moved(strokes, shift)))
  }

  proof permutation_has_same_items(upright, inked)
  prove every i, card in made.cards { upright[i].square == card.printed.square }

  made
}

fn Puzzle.squares_where(self, has_flaw: pure fn(Tile) -> Bool) -> List<Square> {
  // It names every card that has the flaw, and no other.
  claim is_permutation(
    result,
    @cards.filter(card => has_flaw(card.printed)).map(card => card.printed.square),
  )

  squares = @cards.filter(card => has_flaw(card.printed)).map(card => card.printed.square)
  squares.sorted_by(square => (square.column, square.row))
}

fn Puzzle.labels_where(self, has_flaw: pure fn(Tile) -> Bool) -> Text? {
  squares = @squares_where(has_flaw)
  if squares.is_empty() { return none }
  squares.map(square => square.label()).join(", ")
}

fn neighbors_warning(first: Square, second: Square) -> Text {
  "neighbors {first.label()} and {second.label()} are side by side on the tile sheet"
}

// Returns what the teacher should know before she prints.
pub fn Puzzle.warnings(self) -> List<Text> {
  // Neighbors that are side by side are always named.
  spec dealt = @cards.map(card => card.printed.square)
  claim every second in 0..dealt.size {
    every first in 0..second {
      if shuffling.gives_a_hint(dealt, @layout.tiles_per_sheet, first, second) {
        result.has(neighbors_warning(dealt[first], dealt[second]))
      }
    }
  }

  var warnings = List<Text>()
  if @labels_where(tile => trouble.tiny_fragments(tile) > 0) is some(labels) {
    warnings.push("the best grid position still leaves tiny fragments in {labels}")
  }

  if @labels_where(tile => trouble.overload(tile) > 0) is some(labels) {
    warnings.push(
      "the best grid position still overloads {labels}. Try more squares, or fewer lines"
    )
  }

  squares = @cards.map(card => card.printed.square)
  hints = shuffling.hints(squares, @layout.tiles_per_sheet)
  warnings + hints.map(pair => neighbors_warning(squares[pair.first], squares[pair.second]))
}

// Says what one set of tile sheets and one grid take.
pub fn Puzzle.paper_needed(self) -> Text {
  (across, down) = (@layout.sheets_across(), @layout.sheets_down())
  (width, height) = (F64(@layout.columns) * @layout.side, F64(@layout.rows) * @layout.side)
  "tile sheets: {@tile_sheet_count()}, "
    + "grid sheets: {across * down} ({across} across, {down} down), "
    + "whole grid: {width} by {height} mm"
}

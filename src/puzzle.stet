// Makes a puzzle from a drawing.
import random { Rng }
import ./curves { Outline }
import ./fitting { GridSize }
import ./layout { Count, Layout, Paper }
import ./placement
import ./shuffling
import ./tiles { Tile }
import ./trouble
import ./turning { Card, Percent }

pub data Settings { size: GridSize = 6, paper: Paper = :a4, seed: Int = 1, turned: Percent = 0 }

pub data Puzzle {
  layout: Layout,
  cards: List<Card>,  // in the tile sheet's order
}

// The grid reaches as far as the ink does.
fn plan_layout(inked: [Tile], paper: Paper) -> Layout {
  last_column = inked.map(tile => tile.square.column).max() else panic("a drawing has ink")
  last_row = inked.map(tile => tile.square.row).max() else panic("a drawing has ink")
  layout.plan(paper, last_column + 1, last_row + 1, inked.size)
}

fn deal(inked: [Tile], per_row: Count, turned: Percent, edit rng: Rng) -> List<Card> {
  // Once the marks are followed, the sheet has just the tiles that were clipped.
  claim is_permutation(result.map(card => card.upright()), inked)

  turning.turn_some(shuffling.shuffle(inked, per_row, edit rng), turned, edit rng)
}

pub fn make(outlines: [Outline], settings: Settings) -> Puzzle {
  // No square is on the sheet twice, and none there is empty.
  claim if succeeds { result.cards.all_distinct(card => card.printed.square) }
  claim if succeeds {
    every card in result.cards { card.printed.lines.size > 0 }
  }

  inked = placement.clip_at_best_position(fitting.fit(outlines, settings.size))
  plan = plan_layout(inked, settings.paper)
  var rng = random.new(settings.seed)
  Puzzle { layout: plan, cards: deal(inked, plan.tiles_per_row, settings.turned, edit rng) }
}

fn Puzzle.labels_where(self, has_flaw: fn(Tile) -> Bool) -> Text? {
  squares = @cards.filter(card => has_flaw(card.printed)).map(card => card.printed.square)
  if squares.is_empty() { return none }
  squares.sorted_by(square => (square.column, square.row)).map(square => square.label()).join(", ")
}

// Returns what the teacher should know before she prints.
pub fn Puzzle.warnings(self) -> List<Text> {
  var warnings = List<Text>()
  if @labels_where(tile => trouble.tiny_fragments(tile) > 0) is some(labels) {
    warnings.push("the best grid position still leaves tiny fragments in {labels}")
  }

  if @labels_where(tile => trouble.overload(tile) > 0) is some(labels) {
    warnings.push(
      "the best grid position still overloads {labels}. Try more squares, or fewer lines"
    )
  }

  squares = @cards.map(card => card.printed.square)
  for pair in shuffling.hints(squares, @layout.tiles_per_row) {
    (first, second) = (squares[pair.first].label(), squares[pair.second].label())
    warnings.push("neighbors {first} and {second} are side by side on the tile sheet")
  }

  warnings
}

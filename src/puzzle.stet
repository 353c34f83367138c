// Makes a puzzle from a drawing.
import random
import ./curves { Outline }
import ./fitting { GridSize }
import ./layout { Layout, Paper }
import ./placement
import ./shuffling
import ./tiles { Tile }
import ./trouble

pub data Settings { size: GridSize = 6, paper: Paper = :a4, seed: Int = 1 }

pub data Puzzle {
  layout: Layout,
  tiles: List<Tile>,  // in the tile sheet's order
}

// The grid reaches as far as the ink does.
fn plan_layout(inked: [Tile], paper: Paper) -> Layout {
  last_column = inked.map(tile => tile.square.column).max() else panic("a drawing has ink")
  last_row = inked.map(tile => tile.square.row).max() else panic("a drawing has ink")
  layout.plan(paper, last_column + 1, last_row + 1, inked.size)
}

pub fn make(outlines: [Outline], settings: Settings) -> Puzzle {
  inked = placement.clip_at_best_position(fitting.fit(outlines, settings.size))
  plan = plan_layout(inked, settings.paper)
  var rng = random.new(settings.seed)
  Puzzle { layout: plan, tiles: shuffling.shuffle(inked, plan.tiles_per_row, edit rng) }
}

fn Puzzle.labels_where(self, has_flaw: fn(Tile) -> Bool) -> Text? {
  squares = @tiles.filter(has_flaw).map(tile => tile.square)
  if squares.is_empty() { return none }
  squares.sorted_by(square => (square.column, square.row)).map(square => square.label()).join(", ")
}

// Returns what the teacher should know before she prints.
pub fn Puzzle.warnings(self) -> List<Text> {
  var warnings = List<Text>()
  if @labels_where(tile => trouble.tiny_fragments(tile) > 0) is some(labels) {
    warnings.push("the best grid position still leaves tiny fragments in {labels}")
  }

  if @labels_where(tile => trouble.overload(tile) > 0) is some(labels) {
    warnings.push(
      "the best grid position still overloads {labels}. Try more squares, or fewer lines"
    )
  }

  squares = @tiles.map(tile => tile.square)
  for pair in shuffling.hints(squares, @layout.tiles_per_row) {
    (first, second) = (squares[pair.first].label(), squares[pair.second].label())
    warnings.push("neighbors {first} and {second} are side by side on the tile sheet")
  }

  warnings
}

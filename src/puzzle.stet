// Makes a puzzle from a drawing.
import random
import ./curves { Outline }
import ./fitting { GridSize }
import ./grid { Point }
import ./layout { Layout, Paper }
import ./shuffling
import ./tiles { Tile }

pub data Settings { size: GridSize = 6, paper: Paper = :a4, seed: Int = 1 }

pub data Puzzle {
  layout: Layout,
  tiles: List<Tile>,  // in the tile sheet's order
}

// The grid reaches as far as the ink does.
fn plan_layout(inked: [Tile], paper: Paper) -> Layout {
  last_column = inked.map(tile => tile.square.column).max() else panic("a drawing has ink")
  last_row = inked.map(tile => tile.square.row).max() else panic("a drawing has ink")
  layout.plan(paper, last_column + 1, last_row + 1, inked.size)
}

pub fn make(outlines: [Outline], settings: Settings) -> Puzzle {
  strokes = fitting.fit(outlines, settings.size)
  half = grid.side / 2
  inked = tiles.clip(strokes.map(stroke => stroke.map(p => Point { x: p.x + half, y: p.y + half })))
  plan = plan_layout(inked, settings.paper)
  var rng = random.new(settings.seed)
  Puzzle { layout: plan, tiles: shuffling.shuffle(inked, plan.tiles_per_row, edit rng) }
}

// Returns what the teacher should know before she prints.
pub fn Puzzle.warnings(self) -> List<Text> {
  squares = @tiles.map(tile => tile.square)
  shuffling.hints(squares, @layout.tiles_per_row).map(pair => {
    "neighbors {squares[pair.first].label()} and {squares[pair.second].label()} are side by side on the tile sheet"
  })
}

// Makes a puzzle from a drawing.
import ./curves { Outline }
import ./fitting { GridSize }
import ./grid { Point }
import ./layout { Layout, Paper }
import ./tiles { Tile }

pub data Settings { size: GridSize = 6, paper: Paper = :a4 }

pub data Puzzle {
  layout: Layout,
  tiles: List<Tile>,  // in the tile sheet's order
}

// The grid reaches as far as the ink does.
fn plan_layout(inked: [Tile], paper: Paper) -> Layout {
  last_column = inked.map(tile => tile.square.column).max() else panic("a drawing has ink")
  last_row = inked.map(tile => tile.square.row).max() else panic("a drawing has ink")
  layout.plan(paper, last_column + 1, last_row + 1, inked.size)
}

pub fn make(outlines: [Outline], settings: Settings) -> Puzzle {
  strokes = fitting.fit(outlines, settings.size)
  half = grid.side / 2
  inked = tiles.clip(strokes.map(stroke => stroke.map(p => Point { x: p.x + half, y: p.y + half })))
  Puzzle { layout: plan_layout(inked, settings.paper), tiles: inked }
}

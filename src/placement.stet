// Slides the drawing under the grid, to find where it's cut most cleanly.
import parallel
import ./grid { Point, side }
import ./tiles { Stroke, Tile }
import ./trouble

// How far the drawing is moved from the grid's top left corner. It's less than one square, since
// the cuts repeat after that.
data Shift { across: Nudge, down: Nudge }
type Nudge = Int where 0 < it < side

// How many positions are tried in each direction. It's odd, so that one of them is the middle.
const steps = 25

// The most central come first, so that they win a tie.
const shifts: List<Shift> = List
  .filled_by(steps * steps, i => { Shift { across: nudge(i % steps), down: nudge(i / steps) } })
  .sorted_by(shift => (shift.across - side / 2).abs() + (shift.down - side / 2).abs())

fn nudge(step: Int) -> Nudge { (2 * step + 1) * side / (2 * steps) }

fn clip_at(strokes: [Stroke], shift: Shift) -> List<Tile> {
  tiles.clip(strokes.map(stroke => {
    stroke.map(point => Point { x: point.x + shift.across, y: point.y + shift.down })
  }))
}

fn trouble_at(strokes: [Stroke], shift: Shift) -> Int { trouble.total(clip_at(strokes, shift)) }

fn best_shift(strokes: [Stroke]) -> Shift {
  claim every shift in shifts { trouble_at(strokes, result) <= trouble_at(strokes, shift) }

  troubles = parallel.map(shifts, shift => trouble_at(strokes, shift))
  shifts[troubles.find_min_by(amount => amount) else panic("there are positions to try")]
}

// Takes strokes from `fitting.fit`, which leaves a square's room to slide them.
pub fn clip_at_best_position(strokes: [Stroke]) -> List<Tile> {
  claim result.all_distinct(tile => tile.square)
  claim every tile in result { tile.lines.size > 0 }

  clip_at(strokes, best_shift(strokes))
}

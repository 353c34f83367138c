// Slides the drawing under the grid, to find where it's cut most cleanly.
import parallel
import ./grid { Point, side }
import ./tiles { Stroke, Tile }
import ./trouble

// How far the drawing is moved from the grid's top left corner. It's less than one square, since
// the cuts repeat after that.
pub data Shift { across: Nudge, down: Nudge }
pub type Nudge = Int where 0 < it < side

// How many positions are tried in each direction. It's odd, so that one of them is the middle.
const steps = 25

// The most central come first, so that they win a tie.
pub const shifts: List<Shift> = List
  .filled_by(steps * steps, i => { Shift { across: nudge(i % steps), down: nudge(i / steps) } })
  .sorted_by(shift => (shift.across - side / 2).abs() + (shift.down - side / 2).abs())

fn nudge(step: Int) -> Nudge { (2 * step + 1) * side / (2 * steps) }

pub fn moved(strokes: [Stroke], shift: Shift) -> List<Stroke> {
  // The drawing moves as a whole, and keeps every point.
  claim result.size == strokes.size
  claim every i, stroke in strokes {
    result[i].size == stroke.size and every j, point in stroke {
      result[i][j].x == point.x + shift.across and result[i][j].y == point.y + shift.down
    }
  }

  strokes.map(stroke => {
    stroke.map(point => Point { x: point.x + shift.across, y: point.y + shift.down })
  })
}

fn clip_at(strokes: [Stroke], shift: Shift) -> List<Tile> { tiles.clip(moved(strokes, shift)) }

pub fn trouble_at(strokes: [Stroke], shift: Shift) -> Int { trouble.total(clip_at(strokes, shift)) }

fn best_shift(strokes: [Stroke]) -> Shift {
  claim shifts.has(result)
  claim every shift in shifts { trouble_at(strokes, result) <= trouble_at(strokes, shift) }

  troubles = parallel.map(shifts, shift => trouble_at(strokes, shift))
  shifts[troubles.find_min_by(amount => amount) else panic("there are positions to try")]
}

// Takes strokes from `fitting.fit`, which leaves a square's room to slide them.
pub fn clip_at_best_position(strokes: [Stroke]) -> List<Tile> {
  // The tiles are those of the whole drawing at one position, and no other makes less trouble.
  claim any shift in shifts {
    tiles.are_tiles_of(result, tiles.pieces_of(moved(strokes, shift)))
      and every other in shifts { trouble_at(strokes, shift) <= trouble_at(strokes, other) }
  }

  claim every shift in shifts { trouble.total(result) <= trouble_at(strokes, shift) }

  clip_at(strokes, best_shift(strokes))
}

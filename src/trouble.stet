// Measures what makes a tile hard to copy. Lengths are in the units of `grid.side`.
import graph { UnionFind }
import ./grid { side }
import ./tiles { Inset, Line, Spot, Tile }

const shortest_fragment = side / 5
const most_ink = 4 * side

// Ink that's closer than this to an edge is hard to tell from the frame.
const edge_band = side / 20

fn distance(from: Spot, to: Spot) -> F64 {
  (across, down) = (to.x - from.x, to.y - from.y)
  F64(across * across + down * down).sqrt()
}

// Lengths are added up before they're rounded, since a curve is made of many very short lines.
fn total_length(lines: [Line], share_of: fn(Line) -> F64) -> Int {
  var total = 0.0
  for line in lines { total += share_of(line) * distance(line.from, line.to) }

  total.round().to_int() else panic("a line is no longer than a tile's diagonal")
}

fn is_on_edge(spot: Spot) -> Bool { min(spot.x, spot.y) == 0 or max(spot.x, spot.y) == side }

// Returns how much of the way between two positions is within the band at either end of the tile.
fn share_in_bands(from: Inset, to: Inset) -> F64 {
  (low, high) = (min(from, to), max(from, to))
  if low == high {
    return if min(low, side - low) < edge_band { 1.0 } else { 0.0 }
  }

  between_bands = max(min(high, side - edge_band) - max(low, edge_band), 0)
  1.0 - F64(between_bands) / F64(high - low)
}

// A line that heads more across an edge than along it is easy to tell from the frame.
fn share_along_edges(line: Line) -> F64 {
  (across, down) = ((line.to.x - line.from.x).abs(), (line.to.y - line.from.y).abs())
  if across > down { return share_in_bands(line.from.y, line.to.y) }
  if down > across { return share_in_bands(line.from.x, line.to.x) }
  0.0
}

// Ink that's joined end to end, whichever strokes it came from.
data Fragment { length: F64 = 0.0, is_cut: Bool = false }

fn fragments(tile: Tile) -> List<Fragment> {
  runs = tile.runs()
  var joined = UnionFind.new(), run_through = Map<Spot, Size>()
  for i, run in runs {
    for spot in run { _ = joined.union(i, run_through.get_or_insert(spot, i)) }
  }

  var found = Map<Size, Fragment>()
  for i, run in runs {
    edit fragment = found.get_or_insert(joined.find(i), Fragment {})
    for j in 1..run.size { fragment.length += distance(run[j - 1], run[j]) }
    if run.any(is_on_edge) { fragment.is_cut = true }
  }

  found.values()
}

// Counts the scraps that the grid has cut off. A small mark that's whole is the artist's choice.
pub fn tiny_fragments(tile: Tile) -> Size {
  fragments(tile).count(fragment => fragment.is_cut and fragment.length < F64(shortest_fragment))
}

// Returns how much more ink the tile has than a pupil should have to copy.
pub fn overload(tile: Tile) -> Int { max(total_length(tile.lines, _ => 1.0) - most_ink, 0) }

// A tiny fragment weighs as much as a line that hugs a whole edge, and so does being overloaded.
// Each further side's length of ink weighs that much again.
fn of_tile(tile: Tile) -> Int {
  excess = overload(tile)
  crowding = if excess > 0 { side + excess } else { 0 }
  tiny_fragments(tile) * side + crowding + total_length(tile.lines, share_along_edges)
}

pub fn total(inked: [Tile]) -> Int { inked.sum(of_tile) }

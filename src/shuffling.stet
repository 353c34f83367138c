// Shuffles the tiles, and keeps neighboring squares apart on each sheet.
import random { Rng }
import ./grid { Square }
import ./layout { Capacity }
import ./tiles { Tile }

// Large sheets are easy, and need only a few rounds. These are for small, crowded ones.
const swap_rounds = 100
const fresh_starts = 20

// Two places for tiles, counted from 0 in reading order, and on from one sheet to the next.
pub data Pair { first: Size, second: Size }

// Whether two cells of a grid share an edge.
spec fn share_an_edge(column: Int, row: Int, other_column: Int, other_row: Int) -> Bool {
  (column == other_column and (row == other_row + 1 or other_row == row + 1))
    or (row == other_row and (column == other_column + 1 or other_column == column + 1))
}

// Whether these places are side by side on one sheet, and hold neighbors from the drawing.
pub spec fn gives_a_hint(squares: [Square], per_sheet: Capacity, a: Int, b: Int) -> Bool {
  per_row = per_sheet.columns
  0 <= a < b < squares.size
    and a / (per_row * per_sheet.rows) == b / (per_row * per_sheet.rows)
    and share_an_edge(a % per_row, a / per_row, b % per_row, b / per_row)
    and share_an_edge(squares[a].column, squares[a].row, squares[b].column, squares[b].row)
}

fn are_neighbors(a: Square, b: Square) -> Bool {
  (a.column - b.column).abs() + (a.row - b.row).abs() == 1
}

fn is_hint(squares: [Square], per_sheet: Capacity, a: Size, b: Size) -> Bool {
  require a < b < squares.size

  claim result == gives_a_hint(squares, per_sheet, a, b)

  per_row = per_sheet.columns
  are_neighbors(squares[a], squares[b])
    and a / per_sheet.total() == b / per_sheet.total()
    and (a % per_row - b % per_row).abs() + (a / per_row - b / per_row).abs() == 1
}

// Whether `found` has every hint between the place `second` and the places before `end`.
spec fn has_hints(
  found: [Pair],
  squares: [Square],
  per_sheet: Capacity,
  second: Size,
  end: Int,
) -> Bool {
  every first in 0..end {
    if gives_a_hint(squares, per_sheet, first, second) {
      any pair in found { pair.first == first and pair.second == second }
    }
  }
}

// Returns the places where neighboring squares are side by side, across or down.
pub fn hints(squares: [Square], per_sheet: Capacity) -> List<Pair> {
  // It reports nothing else, and misses none.
  claim every pair in result { gives_a_hint(squares, per_sheet, pair.first, pair.second) }
  claim every second in 0..squares.size { has_hints(result, squares, per_sheet, second, second) }

  var found = List<Pair>()
  for second in 0..squares.size {
    for first in 0..second {
      invariant every done in 0..second { has_hints(found, squares, per_sheet, done, done) }
      invariant has_hints(found, squares, per_sheet, second, first)

      if is_hint(squares, per_sheet, first, second) { found.push(Pair { first, second }) }
    }
  }

  found
}

// Counts the hints that the tile at this place is part of.
fn hints_at(order: [Tile], per_sheet: Capacity, place: Size) -> Int {
  per_row = per_sheet.columns
  [place - per_row, place - 1, place + 1, place + per_row].count(other => {
    is_adjacent = (other - place).abs() == per_row or other.floor_div(per_row) == place / per_row
    is_adjacent
      and order.get(other) is some(tile)
      and are_neighbors(order[place].square, tile.square)
      and other / per_sheet.total() == place / per_sheet.total()
  })
}

// Swaps tiles that give a hint with others at random, and undoes any swap that makes things worse.
fn separate(edit order: [Tile], per_sheet: Capacity, edit rng: Rng) {
  claim is_permutation(order, old order)

  for _ in 0..swap_rounds {
    for place in 0..order.size {
      if hints_at(order, per_sheet, place) == 0 { continue }

      other = rng.below(order.size)
      before = hints_at(order, per_sheet, place) + hints_at(order, per_sheet, other)
      order.swap(place, other)
      after = hints_at(order, per_sheet, place) + hints_at(order, per_sheet, other)
      if after > before { order.swap(place, other) }
    }
  }
}

// Returns the tiles in a random order with as few hints as it can find. Some can't be avoided, as
// when there are just two tiles.
pub fn shuffle(inked: [Tile], per_sheet: Capacity, edit rng: Rng) -> List<Tile> {
  claim is_permutation(result, inked)

  var best = copy inked, fewest = Int.max_value()
  for _ in 0..fresh_starts {
    var order = copy inked
    rng.shuffle(edit order)
    separate(edit order, per_sheet, edit rng)

    count = hints(order.map(tile => tile.square), per_sheet).size
    if count < fewest {
      best = order
      fewest = count
    }

    if fewest == 0 { break }
  }

  best
}

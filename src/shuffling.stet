// Shuffles the tiles, and keeps neighboring squares apart on the sheet.
import random { Rng }
import ./grid { Square }
import ./layout { Count }
import ./tiles { Tile }

// Large sheets are easy, and need only a few rounds. These are for small, crowded ones.
const swap_rounds = 100
const fresh_starts = 20

// Two places on the tile sheet, counted from 0 in reading order.
pub data Pair { first: Size, second: Size }

// Whether two cells of a grid share an edge.
spec fn share_an_edge(column: Int, row: Int, other_column: Int, other_row: Int) -> Bool {
  (column == other_column and (row == other_row + 1 or other_row == row + 1))
    or (row == other_row and (column == other_column + 1 or other_column == column + 1))
}

// Whether these places are side by side on the sheet, and hold neighbors from the drawing.
pub spec fn gives_a_hint(squares: [Square], per_row: Count, a: Int, b: Int) -> Bool {
  0 <= a < b < squares.size
    and share_an_edge(a % per_row, a / per_row, b % per_row, b / per_row)
    and share_an_edge(squares[a].column, squares[a].row, squares[b].column, squares[b].row)
}

fn are_neighbors(a: Square, b: Square) -> Bool {
  (a.column - b.column).abs() + (a.row - b.row).abs() == 1
}

fn is_hint(squares: [Square], per_row: Count, a: Size, b: Size) -> Bool {
  require a < b < squares.size

  claim result == gives_a_hint(squares, per_row, a, b)

  are_neighbors(squares[a], squares[b])
    and (a % per_row - b % per_row).abs() + (a / per_row - b / per_row).abs() == 1
}

// Whether `found` has every hint between the place `second` and the places before `end`.
spec fn has_hints(
  found: [Pair],
  squares: [Square],
  per_row: Count,
  second: Size,
  end: Int,
) -> Bool {
  every first in 0..end {
    if gives_a_hint(squares, per_row, first, second) {
      any pair in found { pair.first == first and pair.second == second }
    }
  }
}

// Returns the places where neighboring squares are side by side, across or down.
pub fn hints(squares: [Square], per_row: Count) -> List<Pair> {
  // It reports nothing else, and misses none.
  claim every pair in result { gives_a_hint(squares, per_row, pair.first, pair.second) }
  claim every second in 0..squares.size { has_hints(result, squares, per_row, second, second) }

  var found = List<Pair>()
  for second in 0..squares.size {
    for first in 0..second {
      invariant every done in 0..second { has_hints(found, squares, per_row, done, done) }
      invariant has_hints(found, squares, per_row, second, first)

      if is_hint(squares, per_row, first, second) { found.push(Pair { first, second }) }
    }
  }

  found
}

// Counts the hints that the tile at this place is part of.
fn hints_at(sheet: [Tile], per_row: Count, place: Size) -> Int {
  [place - per_row, place - 1, place + 1, place + per_row].count(other => {
    is_adjacent = (other - place).abs() == per_row or other.floor_div(per_row) == place / per_row
    is_adjacent
      and sheet.get(other) is some(tile)
      and are_neighbors(sheet[place].square, tile.square)
  })
}

// Swaps tiles that give a hint with others at random, and undoes any swap that makes things worse.
fn separate(edit sheet: [Tile], per_row: Count, edit rng: Rng) {
  claim is_permutation(sheet, old sheet)

  for _ in 0..swap_rounds {
    for place in 0..sheet.size {
      if hints_at(sheet, per_row, place) == 0 { continue }

      other = rng.below(sheet.size)
      before = hints_at(sheet, per_row, place) + hints_at(sheet, per_row, other)
      sheet.swap(place, other)
      after = hints_at(sheet, per_row, place) + hints_at(sheet, per_row, other)
      if after > before { sheet.swap(place, other) }
    }
  }
}

// Returns the tiles in a random order with as few hints as it can find. Some can't be avoided, as
// when there are just two tiles.
pub fn shuffle(inked: [Tile], per_row: Count, edit rng: Rng) -> List<Tile> {
  claim is_permutation(result, inked)

  var best = copy inked, fewest = Int.max_value()
  for _ in 0..fresh_starts {
    var sheet = copy inked
    rng.shuffle(edit sheet)
    separate(edit sheet, per_row, edit rng)

    count = hints(sheet.map(tile => tile.square), per_row).size
    if count < fewest {
      best = sheet
      fewest = count
    }

    if fewest == 0 { break }
  }

  best
}

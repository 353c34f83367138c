fn block(columns: Int, rows: Int) -> List<Tile> {
  List.filled_by(columns * rows, i => {
    Tile { square: Square { column: i % columns, row: i / columns }, lines: [] }
  })
}

fn hints_after_shuffle(inked: [Tile], per_sheet: Capacity, seed: Int) -> Int {
  var rng = random.new(seed)
  hints(shuffle(inked, per_sheet, edit rng).map(tile => tile.square), per_sheet).size
}

test "the end of a row isn't beside the start of the next" {
  squares = block(4, 1).map(tile => tile.square)
  expect hints(squares, Capacity { columns: 2, rows: 2 })
    == [Pair { first: 0, second: 1 }, Pair { first: 2, second: 3 }]
}

test "the foot of a sheet isn't beside the top of the next" {
  squares = block(1, 4).map(tile => tile.square)
  expect hints(squares, Capacity { columns: 1, rows: 2 })
    == [Pair { first: 0, second: 1 }, Pair { first: 2, second: 3 }]
  expect hints(squares, Capacity { columns: 1, rows: 1 }).is_empty()
}

test "a solid block is pulled wholly apart, up to the largest grid" {
  size = each(4, 5, 6, 12, 26)
  expect hints_after_shuffle(block(size, size), Capacity { columns: size, rows: size }, each(0..3))
    == 0
}

test "tiles with no neighbors are shuffled too, and any of them can come first" {
  diagonal = block(6, 6).filter(tile => tile.square.column == tile.square.row)
  var firsts = Set<Square>()
  for seed in 0..100 {
    var rng = random.new(seed)
    firsts.add(shuffle(diagonal, Capacity { columns: 3, rows: 2 }, edit rng)[0].square)
  }

  expect firsts.size == 6
}

// Tries every order of the squares from `done` on.
fn fewest_possible(edit squares: [Square], per_sheet: Capacity, done: Size) -> Int {
  if done == squares.size { return hints(squares, per_sheet).size }

  var fewest = Int.max_value()
  for i in done..squares.size {
    squares.swap(done, i)
    fewest = min(fewest, fewest_possible(edit squares, per_sheet, done + 1))
    squares.swap(done, i)
  }

  fewest
}

type Small = Int where 1 <= it <= 3

test "a few tiles have no more hints than they must, on one sheet or several" (
  per_row: Small,
  has_ink: [Bool; 9],
  seed: Int,
) {
  var inked = List<Tile>()
  for i, tile in block(3, 3) {
    if has_ink[i] and inked.size < 7 { inked.push(tile) }
  }

  per_sheet = Capacity { columns: per_row, rows: each(1, 2, 7) }
  var squares = inked.map(tile => tile.square)
  expect hints_after_shuffle(inked, per_sheet, seed) == fewest_possible(edit squares, per_sheet, 0)
}

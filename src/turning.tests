fn turned_count(count: Size, share: Percent) -> Int {
  var rng = random.new(7)
  choose_marks(count, share, edit rng).count(edge => edge != :top)
}

test "the share that's turned is rounded up" {
  expect turned_count(20, 0) == 0 and turned_count(20, 1) == 1
  expect turned_count(21, 50) == 11 and turned_count(20, 100) == 20
}

test "tiles are turned every way, all over the sheet" {
  var rng = random.new(7)
  marks = choose_marks(100, 50, edit rng)
  expect Set.of(marks[..50]).size == 4 and Set.of(marks[50..]).size == 4
}

test "a quarter turn to the right takes the top left corner to the top right" {
  expect turn_spot(Spot { x: 0, y: 0 }, :right) == Spot { x: side, y: 0 }
}

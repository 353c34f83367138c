#!/bin/sh
# Runs a drawing of 130,000 lines, with ink in every square of the largest grid.
set -eu

awk 'BEGIN {
  print "<svg fill=\"none\" stroke=\"black\">"
  for (row = 0; row <= 50; row++) {
    printf "<polyline points=\""
    for (x = 0; x <= 2550; x++) printf "%d,%d ", x, row * 51 + (row % 50 ? 9 * sin(x / 20) : 0)
    print "\"/>"
  }
  print "</svg>"
}' > waves.svg

expect_count() {
  [ "$2" -eq "$3" ] || { echo "expected $2 $1, but got $3"; exit 1; }
}

expect_every_tile() {
  "$PROGRAM" waves.svg --squares 26 --turn 50 "$@" > puzzle.svg 2> err
  grep -oE '>[A-Z][0-9]+<' puzzle.svg > labels
  expect_count labels 676 "$(wc -l < labels)"
  expect_count 'different labels' 676 "$(sort -u labels | wc -l)"
  expect_count arrowheads 338 "$(grep -c '<polygon' puzzle.svg)"
  expect_count 'neighbors side by side' 0 "$(grep -c neighbors err)"
}

expect_every_tile --page tiles

# No larger size fits the whole puzzle in one file: 34 tile sheets, 24 grid sheets and the answer.
expect_every_tile --size 31
expect_count sheets 59 "$(grep -c '<g class=' puzzle.svg)"
expect_count 'tiles and blank squares' 1352 "$(grep -c "width='31' height='31'" puzzle.svg)"

# That run again, with the answer saved by itself.
expect_every_tile --size 31 --answer key.svg
expect_count sheets 58 "$(grep -c '<g class=' puzzle.svg)"
"$PROGRAM" waves.svg --squares 26 --turn 50 --page answer 2> err | cmp - key.svg

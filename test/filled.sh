#!/bin/sh
# Runs a drawing of 40,000 filled shapes, each with a rule of its own. Trying every fill against
# every line, or every rule against every shape, would take minutes.
set -eu

draw_triangles_over() {
  awk -v first="$1" 'BEGIN {
    print "<svg stroke=\"black\">" first "<style>"
    for (i = 0; i < 40000; i++) printf ".c%d { fill: #%06x } path { stroke-width: %d }\n", i, i, i
    print "</style>"
    for (i = 0; i < 40000; i++) {
      printf "<path class=\"c%d\" d=\"M%d %dh20v20z\"/>\n", i, i % 200 * 21, int(i / 200) * 21
    }
    print "</svg>"
  }' > filled.svg
}

expect_warnings() {
  timeout 60 "$PROGRAM" filled.svg --squares 26 --page grid > grid.svg 2> err
  found=$(sed -n 's/^scramble: \(.*\), so check the answer page$/\1/p' err)
  [ "$found" = "$1" ] || { echo "expected '$1', but got '$found'"; exit 1; }
}

draw_triangles_over ''
expect_warnings ''

# This dash is under the very last triangle.
draw_triangles_over '<path d="M4193 4185h1"/>'
expect_warnings 'lines that a filled shape covers are kept'

#!/bin/sh
# Runs a drawing with 100,000 hidden copies, and a white fill inside 100,000 calls of light-dark().
# Reading the file again for each copy, or the fill for each call, would take minutes.
set -eu

awk 'BEGIN {
  printf "<svg><circle r=\"99\" fill=\""
  for (i = 0; i < 100000; i++) printf "light-dark("
  printf "white"
  for (i = 0; i < 100000; i++) printf ", red)"
  print "\"/>"
  for (i = 0; i < 100000; i++) print "<use href=\"#a\" visibility=\"hidden\"/>"
  print "<circle r=\"9\"/></svg>"
}' > hidden.svg

timeout 60 "$PROGRAM" hidden.svg > found 2>&1
echo '<svg><circle r="9"/></svg>' | "$PROGRAM" - > expected 2>&1
cmp found expected

# Scrambled Squares to Copy

`scramble` clips a line drawing into shuffled, labeled squares. Pupils copy each one into a blank grid, and only then see what they've drawn.

    stet release -o out/scramble
    out/scramble drawings/owl.svg -o out/owl.svg
    out/scramble drawings/sailboat.svg --squares 8 --turn 50 --page tiles --page grid > out/handout.svg

The puzzle is one SVG with three pages: the tiles, the blank grid and the answer. Print it from a browser. Tiles and grid squares are the same size.

| Option | Meaning | Default |
|-|-|-|
| `-o`, `--out FILE` | Where to save the puzzle | standard output |
| `-n`, `--squares N` | Squares along the grid's longer side, 2 to 26. More than about 12 makes them small | 6 |
| `-t`, `--turn PERCENT` | The share of tiles to turn. An arrowhead marks a turned tile's top | 0 |
| `-p`, `--page NAME` | Make only `tiles`, `grid` or `answer`. It can be repeated | all three |
| `--paper NAME` | `a4` or `letter` | `a4` |
| `--seed N` | Another number gives another shuffle, and the same one repeats it | 1 |

The drawing is an SVG file, or `-` for standard input. It may have paths, lines, polylines, polygons, rectangles, circles and ellipses, in groups and with transforms. Each is drawn as a black outline. Text, photos and `<use>` copies are refused, so convert them to paths first.

The command tries 625 grid positions and reshuffles neighbors apart. It names any tiny fragments, overloaded squares and side-by-side neighbors that remain on standard error, and still exits with 0. It exits with 1 for a drawing that it can't use, 2 for a wrong option or a file that it can't read, and 3 if it can't write the puzzle.

## What's proved
- A straight line is cut into pieces that join up from one end to the other, each inside its own square.
- Sorting those pieces into tiles gives one tile for each square that has any, with all of that square's pieces and no others. No square is in the puzzle twice, and no tile is empty.
- Shuffling and turning lose nothing: turning each tile until its marked edge is up gives back exactly the tiles that were clipped, never mirrored.
- The search for neighbors that are side by side finds every such pair, and no others.
- No grid position that was tried has a lower trouble score than the chosen one. The score itself is only tested.

## What's only tested
- Reading the SVG, scaling it, following its curves, and that the cuts lie on the original lines.
- The printed pages and the warnings. A simulated pupil, who sees only the finished SVG, follows the labels and arrowheads on generated drawings, and has to get the drawing and the answer page back to 0.05 mm. It also looks for repeated labels, empty tiles and unreported neighbors.
- How well the shuffle keeps neighbors apart, and that the drawing's name and title stay out of the puzzle.
- That a crash or a failing disk leaves the old output file or the whole new one.

Each run checks that `--out` isn't the drawing before it writes.

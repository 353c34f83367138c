# Scrambled Squares to Copy

`scramble` clips a line drawing into shuffled, labeled squares. Pupils copy each one into a blank grid, and only then see what they've drawn.

    stet release -o out/scramble
    out/scramble drawings/owl.svg -o out/owl.svg
    out/scramble drawings/sailboat.svg --squares 8 --turn 50 --page tiles --page grid > out/handout.svg
    out/scramble drawings/owl.svg -n 8 -o out/handout.svg --answer out/key.svg

The puzzle is one SVG with three pages: the tiles, the blank grid and the answer. Print it from a browser. Tiles and grid squares are the same size.

| Option | Meaning | Default |
|-|-|-|
| `-o`, `--out FILE` | Where to save the puzzle | standard output |
| `--answer FILE` | Where to save the answer page, which is then left out of the puzzle | with the puzzle |
| `-n`, `--squares N` | Squares along the grid's longer side, 2 to 26. More than about 12 makes them small, unless you give `--size` | 6 |
| `--size MM` | The side of every tile and blank square, in whole millimeters from 10 to 100 | as large as fits one page |
| `-t`, `--turn PERCENT` | The share of tiles to turn. An arrowhead marks a turned tile's top | 0 |
| `-p`, `--page NAME` | Make only `tiles`, `grid` or `answer`, with all of its sheets. It can be repeated | all three, or with `--answer` the first two |
| `--paper NAME` | `a4` or `letter` | `a4` |
| `--seed N` | Another number gives another shuffle, and the same one repeats it | 1 |

The drawing is an SVG file, or `-` for standard input. It may have paths, lines, polylines, polygons, rectangles, circles and ellipses, in groups and with transforms. Each is drawn whole as a black outline. Text, photos and `<use>` copies are refused unless they're hidden, so convert them to paths first. Text isn't hidden if a part of it is made visible again.

A `<style>`'s rules are applied if they select by one element name, one `.class`, one `#id` or a comma list of those. Hidden layers and white backgrounds are left out. Each of these gets a warning, so look at the answer page before you print:
- Other rules, at-rules, linked sheets and sheets with a `media` attribute are ignored. Shapes then count as stroked unless they say otherwise.
- A shape or a subpath that's wholly off the page is left out. One that's partly on it is kept whole.
- Marks that a viewer doesn't paint are left out: dots with no round or square cap, straight lines with no stroke, and shapes that a transform flattens.
- Lines that a later filled shape covers are kept.
- White shapes with no stroke are left out even on top of ink or on a dark page, and white lines are drawn in black.
- Values such as `var()` and `url()` are taken to show ink, and the property `all` is ignored.

The command tries 625 grid positions and reshuffles neighbors apart. It names any tiny fragments, overloaded squares and side-by-side neighbors that remain on standard error, and still exits with 0. It exits with 1 for a drawing that it can't use, 2 for a wrong option, too many sheets or a file that it can't read, and 3 if it can't write the puzzle or the answer.

## Keeping the answer apart
With `--answer FILE`, one run makes both the pupils' pages and your answer, so they match. FILE gets just what `--page answer` would make, and is replaced if it's there. It can't be `-`, the drawing or the `--out` file. The puzzle has the tiles and then the grid, or the pages that you name, which can't include `answer`.

## Choosing the squares' size
With `--size`, the tiles and the blank grid take as many sheets as they need. After any warnings, a line on standard error says how many:

    $ out/scramble drawings/owl.svg -n 10 --size 30 -o out/owl.svg
    scramble: the best grid position still leaves tiny fragments in C7, E3, H8, I6
    scramble: tile sheets: 3, grid sheets: 4 (2 across, 2 down), whole grid: 270 by 300 mm

Pupils trim the grid sheets, and tape them together as the foot of each one says. The pupils' sheets also say "Squares are 30 mm", so measure one to catch a printer that shrinks them. The answer stays one page, just as it is without `--size`.

## Limits
- **60 sheets.** With `--size`, a file may have 60 sheets, counting just the pages that you ask for, with their repeats, and not the one in the `--answer` file. That's because Chromium prints each A4 page a little higher than the last, by 8 mm at the sixtieth. For more, the command writes nothing and exits with 2. Try a smaller `--size`, or make the tiles and the grid in separate runs with `--page`.
- **Writing through the shell.** Nothing protects a drawing that the shell writes to, as in `scramble d.svg > d.svg` or `>> d.svg`. Use `--out`. With `--answer a.svg > a.svg`, the file gets the puzzle and the command exits with 3. With `--answer /dev/stdout`, the answer is printed after any puzzle that is.
- **Two files aren't saved in one step.** If a folder is missing or read-only, neither is written. But a crash or a full disk between the two can leave the new puzzle with the old answer, so run it again after any failure. A run that's stopped, as by a closed pipe, may leave a hidden file beside the answer's, which the next save removes.
- **Values that aren't worked out.** `light-dark()` means its first color, but `var()`, `calc()`, `url()` and the like aren't followed. So a background that one makes white gets a frame, and a shape that one hides is drawn. A shape that `visibility` hides stays out, even if a variable would show it again. There's a warning wherever such a value decides whether a shape shows.
- **Transforms in CSS.** In a `style` or a rule, 2D transforms are followed, with lengths in px, pt, pc, mm, cm or in, and angles in deg, grad, rad or turn. One with a missing unit or comma, or a wrong count of numbers, is passed over, as in a browser. Anything else is refused, such as percent, `var()` and 3D, which includes `rotateX` and `rotateY`.
- **Hidden copies.** What a `<use>` copies isn't looked up. So one that `visibility` hides is still refused if anything in the file sets `visibility` to visible. Hide it with `display="none"`, or remove it.
- **Partly overlapping curves.** A curve or a slanting line that lies along just a part of another may count as ink twice. That can move the grid, or get a square called overloaded.
- **Reading tags by HTML's rules.** A tag's case doesn't matter, and a change of the default namespace isn't noticed. So `<Circle>` is drawn with no warning, though a viewer doesn't show it. UTF-16 and some valid but unusual XML are refused.

## What's proved
The proofs cover the middle of the job, in runs that finish: cutting the drawing into tiles, and sharing the tiles and the grid among sheets. These steps on either side are only tested:
- **Before:** following your options, reading the SVG, scaling it, turning its curves into straight lines and removing repeated ink.
- **After:** drawing each page, with its lines, labels, arrowheads and words, wording the warnings, and getting each page into the right file.

**The tiles**
- A straight line is cut into pieces that join up from one end to the other. Each is inside its own square, none doubles back or runs past the end, and no cut is more than a thousandth of a square from the line.
- The puzzle has one tile for each square with ink, and no other. The grid is large enough for them all.
- Turned until its marked edge is up, each tile has all of its square's pieces and no others. No tile is mirrored.
- Of the grid positions that are tried, none has a lower trouble score than the one that's used. The score itself, and which positions are tried, are only tested.
- The drawing is cut the same way with any `--size` or none, though the tiles' order and turns may differ. The answer is made of those same tiles.

**The sheets.** How much room a sheet has is only tested.
- Each tile is on just one tile sheet. No sheet is empty or too full, and only the last has room left.
- Each square of the grid is on just one grid sheet, and no sheet is too full. Wherever the grid goes on to the right or below, the sheet is given the number of the one that joins it there.

**The warnings**
- A mark that's found to be unpainted or wholly off the page is left out, with a warning. Any other mark that's read is kept whole. Telling which is which is only tested.
- There's a warning for every pair of neighbors that are side by side on a tile sheet, and the search for them finds no other pairs.
- The lists of squares with tiny fragments or too much ink have just the tiles where those flaws were found. Finding the flaws is only tested.
- Nothing is saved or printed on standard output until there's been a message on standard error for each warning.

**The files**
- With `--answer`, the pupils' pages and yours are drawn from one puzzle. The answer isn't among the pages chosen for the pupils, and is the only one chosen for you. That your file is saved, and that the pupils' doesn't show the picture, are only tested.
- The program changes a file only by saving the puzzle or the answer, and first checks that file against the drawing that it read. If you gave the drawing by name, it also first makes sure that the two aren't the same file.

## What's checked on every run
`--out` or `--answer` is refused if it's the drawing's file, or holds the same bytes as the drawing. The comparison of bytes is only tested, and so is the refusal of one file for both. A drawing that comes on standard input is protected only while its file holds just the bytes that were read.

## What's only tested
- **The printed pages.** A simulated printer cuts the SVG into sheets. Each page has to have a sheet of the right size to itself, with every mark on the paper and dark enough to see. No text may run into a tile, the grid or other text, going by an estimate of its width. The tests run no real browser.
- **Squares of a chosen size.** The room on a sheet is checked at every size, on both papers. On generated puzzles, every printed tile and blank square has to be just that size, each sheet has to have the right words, and the answer page can't change by a byte. A simulated pupil tapes the grid sheets together as they say, and rebuilds drawings of straight lines on them. The line on standard error and the limit of 60 sheets are tried on examples.
- **Rebuilding the drawing.** A simulated pupil, who sees only those sheets, follows the labels and arrowheads on generated drawings. For straight lines, the copy has to match the drawing and the answer page to 0.05 mm. For arcs, curves and transforms, which go through the whole command as SVG, the answer page has to match both the copy and the drawing that closely. The pupil also looks for repeated labels, and for empty or overlapping tiles.
- **The warnings.** A simulated teacher measures the printed tiles, and the warnings have to name just the flawed ones and the neighbors that are side by side. A tile that print leaves in doubt, such as one that's right at a limit, may go either way.
- **Reading the SVG:** which shapes show, what's refused, and what's ignored with a warning. Generated style rules have to give what attributes do, in CSS's order of strength. Generated figures have to be left out just when they're off the page or unpainted. On the owl, a mark that's left out has to leave the puzzle the same, byte for byte.
- **Ink that may not be seen.** On generated styles, the warning about `var()` has to come just when filling in the variables could change what shows. A white line has to get its warning just when it adds a line, and a white shape on a bare page just when that page is dark. A photo or text has to be refused just where a shape would show.
- **Transforms in CSS.** Generated ones, in every form and unit, have to move a shape as the matching attribute does. Those that are passed over or refused are tried on examples.
- **Covered lines.** The warning has to agree with a slow model on random layers, and be right to a thousandth of the drawing at a circle's edge. A script runs 40,000 filled shapes through the built program.
- **Scoring a position.** Ink that's drawn twice is kept once, and none is lost. A tile's score doesn't depend on the order of its lines, and counts just the part of a line that runs along an edge.
- **Keeping the subject secret:** how well the shuffle keeps neighbors apart, and that the drawing's name and title stay out of the puzzle.
- **The answer's own file.** On generated drawings and settings, `--answer` has to make the same bytes as two runs with `--page`, and the same messages as the run for the pupils' pages.
- **Saving:** a crash or a failing disk leaves the old output file, or none if there was none, or the whole new one. That holds for the answer's file too, which is only replaced once the puzzle is saved.

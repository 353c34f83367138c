# Scrambled Squares to Copy

`scramble` makes drawing puzzles for an art class. It cuts a line drawing into squares, called tiles, and then shuffles them and labels each with its place. Pupils copy the tiles into a blank grid. They don't know what the picture is until the end, so they have to draw just what they see.

## Making and printing a puzzle
Run these two commands in this folder. The first builds the program, which needs the Stet toolchain and takes about a minute. The second makes a puzzle from a sample drawing.

    stet release -o out/scramble
    out/scramble drawings/owl.svg -o out/owl.svg

The second command also prints a warning, which means that two tiles have a very short scrap of a line:

    scramble: the best grid position still leaves tiny fragments in B5, D5

Open out/owl.svg in a web browser. It has three pages: the tiles, the blank grid and the answer. Check that the answer looks like your drawing, and then print from the browser, on one side of A4 paper and at a scale of 100%. For letter paper, add `--paper letter` to the command. Give each pupil the first two pages, and keep the answer. The tiles are the same size as the grid's squares.

### Keeping the answer apart
With `--answer`, one run saves the pupils' pages in one file and the matching answer in another. This example is for older pupils, so it also has more squares, and turns half of the tiles.

    out/scramble drawings/sailboat.svg --squares 8 --turn 50 -o out/handout.svg --answer out/key.svg

The handout has the tiles and then the grid, or the pages that you name with `--page`, which can't include `answer`. The answer's file can't be `-`, the drawing or the `--out` file. If it is, nothing is written, and the exit code is 2.

### Choosing the size of the squares
Normally the squares shrink until all the tiles fit on one page. With `--size`, you choose their side in millimeters, and the tiles and the blank grid take as many sheets as they need.

    out/scramble drawings/owl.svg -n 10 --size 30 -o out/owl.svg

After any warnings, the command says how many sheets that is:

    scramble: the best grid position still leaves tiny fragments in C7, E3, H8, I6
    scramble: tile sheets: 3, grid sheets: 4 (2 across, 2 down), whole grid: 270 by 300 mm

Pupils trim the grid sheets, and tape them together as the foot of each one says. The pupils' sheets also say "Squares are 30 mm", so measure one to catch a printer that shrinks them. The answer stays one page, just as it is without `--size`.

### All the options
| Option | Meaning | Default |
|-|-|-|
| `-o`, `--out FILE` | Where to save the puzzle | standard output |
| `--answer FILE` | Where to save the answer page, which is then left out of the puzzle | with the puzzle |
| `-n`, `--squares N` | Squares along the grid's longer side, 2 to 26. More than about 12 makes them small, unless you give `--size` | 6 |
| `--size MM` | The side of every tile and blank square, in whole millimeters from 10 to 100 | as large as fits one page |
| `-t`, `--turn PERCENT` | The share of tiles to turn. An arrowhead marks a turned tile's top | 0 |
| `-p`, `--page NAME` | Make only `tiles`, `grid` or `answer`, with all of its sheets. It can be repeated | all three, or with `--answer` the first two |
| `--paper NAME` | `a4` or `letter` | `a4` |
| `--seed N` | Another number gives another shuffle, and the same one repeats it | 1 |

### Warnings and exit codes
The command tries 625 positions for the grid, and shuffles neighboring squares apart. It then warns you of any tiles that still have a tiny fragment or too much ink, and of any neighbors that are still side by side. Warnings go to standard error, and the puzzle is made anyway, with exit code 0.

The exit code is 1 for a drawing that can't be used. It's 2 for a wrong option, too many sheets or a file that can't be read, and 3 if the puzzle or the answer can't be written.

## Using your own drawing
Save the drawing as an SVG file, and give its name in place of drawings/owl.svg, or `-` to read standard input. It may have paths, lines, polylines, polygons, rectangles, circles and ellipses, in groups and with transforms. Each is drawn whole as a black outline. Hidden layers and white backgrounds are left out.

Text, photos and `<use>` copies are refused unless they're wholly hidden, so convert them to paths first.

The puzzle can differ from what you see in these ways. Each of them gets a warning, so look at the answer page before you print.
- A shape or a subpath that's wholly off the page is left out. One that's partly on it is kept whole.
- Marks that a viewer doesn't paint are left out, such as a stray click or a straight line with no stroke.
- Lines that a later filled shape covers are kept.
- White shapes with no stroke are left out even on top of ink or on a dark page, and white lines are drawn in black.
- Effects such as clip paths, masks and dashes are ignored, and so is some CSS.

## Limits
### Printing and saving
- **Long files creep up A4 paper.** Chromium prints each A4 page a little higher than the last, by 8 mm at the sixtieth. So with `--size`, a file may have 60 sheets, counting just the pages that you ask for, with their repeats, and not the one in the `--answer` file. For more, the command writes nothing and exits with 2. Try a smaller `--size`, or make the tiles and the grid in separate runs with `--page`. Without `--size` there's no limit, but a long file creeps too.
- **Other files are replaced without a question.** `--out` and `--answer` protect just the drawing that was read. They replace any other file, even another drawing.
- **The shell can overwrite anything.** Nothing protects a drawing that the shell writes to, as in `scramble d.svg > d.svg` or `>> d.svg`, so use `--out`. With `--answer a.svg > a.svg`, the file gets the puzzle and the command exits with 3. `--answer k | tee k` leaves just the answer. With `--answer /dev/stdout`, the answer is printed after any puzzle that is.
- **Two files aren't saved in one step.** If a folder is missing or read-only, neither is written. But a crash or a full disk between the two can leave the new puzzle with the old answer, so run it again after any failure. A run that's stopped, as by a closed pipe, may leave a hidden file beside the answer's, which the next save removes.
- **Runs don't take turns.** Two runs at once on the same files can leave a puzzle and an answer that don't match, though both exit with 0.

### Shapes
- **Some ink off the page gets no warning.** That happens if the page's size is in a `style`, if `slice` crops the page, or if a curve bulges only slightly over its edge.
- **Ink that's drawn twice can count twice.** It normally counts once, but may not if a curve or a slanting line lies along just a part of another, or if a circle lies under a mirrored or turned copy. That can move the grid, or get a square called overloaded.
- **A fill can add or lose a line.** A fill with no area is outlined. A nearly white background gets a frame, as a white one can in a file with an ignored style rule. An open shape with a fill and a stroke loses its unstroked side.
- **Some harmless things are refused.** They include `rx="auto"` and an empty text box.
- **What a `<use>` copies isn't looked up.** So one that `visibility` hides is still refused if anything in the file sets `visibility` to visible. Hide it with `display="none"`, or remove it.

### CSS and XML
- **Only simple style rules are applied.** They select by one element name, one `.class`, one `#id` or a comma list of those. Other rules, at-rules, linked sheets and sheets with a `media` attribute are ignored with a warning, and shapes then count as stroked unless they say otherwise. The property `all` is ignored with a warning too.
- **Some values aren't worked out.** `light-dark()` means its first color, but `var()`, `calc()`, `url()` and the like are taken to show ink. So a background that one makes white gets a frame, and a shape that one hides is drawn. A shape that `visibility` hides stays out, even if a variable would show it again. There's a warning wherever such a value decides whether a shape shows.
- **Only 2D transforms are followed.** In a `style` or a rule, those are `matrix` and `rotate`, and `translate`, `scale` and `skew` with their X and Y forms. Lengths may be in px, pt, pc, mm, cm or in, and angles in deg, grad, rad or turn. A value with a missing unit or comma, or a wrong count of numbers, is passed over whole, as in a browser. Anything else is refused, such as percent, `var()` and 3D, which includes `rotateX` and `rotateY`.
- **Some CSS differs from a browser's with no warning.** `-webkit-transform` and `offset-path` are ignored. `transform:inherit` means no transform, and a shape with `display:contents` is drawn.
- **Tags are read by HTML's rules.** A tag's case doesn't matter, and a change of the default namespace isn't noticed. So `<Circle>` is drawn with no warning, though a viewer doesn't show it. The file has to be UTF-8 or close to it. UTF-16 and some valid but unusual XML are refused.

## What's proved
The proofs cover the middle of the job, in runs that finish: cutting the drawing into tiles, and sharing the tiles and the grid among sheets. These steps on either side are only tested:
- **Before:** following your options, reading the SVG, scaling it, turning its curves into straight lines and removing repeated ink.
- **After:** drawing each page, with its lines, labels, arrowheads and words, wording the warnings, and getting each page into the right file.

**The tiles**
- A straight line is cut into pieces that join up from one end to the other. Each is inside its own square, none doubles back or runs past the end, and no cut is more than a thousandth of a square from the line.
- The puzzle has one tile for each square with ink, and no other. The grid is large enough for them all.
- Turned until its marked edge is up, each tile has all of its square's pieces and no others. No tile is mirrored.
- Of the grid positions that are tried, none has a lower trouble score than the one that's used. The score itself, and which positions are tried, are only tested.
- The drawing is cut the same way with any `--size` or none, though the tiles' order and turns may differ. The answer is made of those same tiles.

**The sheets.** How much room a sheet has is only tested.
- Each tile is on just one tile sheet. No sheet is empty or too full, and only the last has room left.
- Each square of the grid is on just one grid sheet, and no sheet is too full. Wherever the grid goes on to the right or below, the sheet is given the number of the one that joins it there.

**The warnings**
- A mark that's found to be unpainted or wholly off the page is left out, with a warning. Any other mark that's read is kept whole. Telling which is which is only tested.
- There's a warning for every pair of neighbors that are side by side on a tile sheet, and the search for them finds no other pairs.
- The lists of squares with tiny fragments or too much ink have just the tiles where those flaws were found. Finding the flaws is only tested.
- Nothing is saved or printed on standard output until there's been a message on standard error for each warning.

**The files**
- With `--answer`, the pupils' pages and yours are drawn from one puzzle. The answer isn't among the pages chosen for the pupils, and is the only one chosen for you. That your file is saved, and that the pupils' doesn't show the picture, are only tested.
- The program changes a file only by saving the puzzle or the answer, and first checks that file against the drawing that it read. If you gave the drawing by name, it also first makes sure that the two aren't the same file.

## What's checked on every run
`--out` or `--answer` is refused if it's the drawing's file, or holds the same bytes as the drawing. The comparison of bytes is only tested, and so is the refusal of one file for both. A drawing that comes on standard input is protected only while its file holds just the bytes that were read.

## What's only tested
The tests use both examples and generated drawings. None of them runs a real browser.
- **The printed puzzle.** A simulated printer checks each sheet's size, words and legibility. A simulated pupil tapes the sheets together and follows the labels and arrowheads, and her copy has to match the drawing to 0.05 mm.
- **The choice of grid and shuffle.** A simulated teacher measures the printed tiles, and the warnings have to name just the flawed ones. Other tests cover the trouble score, how well neighbors are kept apart, and that the drawing's name and title stay out of the puzzle.
- **Reading the drawing.** Generated shapes and styles are compared with simple models of what a viewer shows, to check what's drawn, left out, warned of or refused.
- **The options and saving.** `--answer` has to make the same bytes as two runs with `--page`, and `--size` can't change the answer page. A simulated crash or a failing disk has to leave each file as it was or wholly new, and the answer is only replaced once the puzzle is saved.

## Changing the program
NOTES.md has the rules that a change has to keep. src/main.stet is the command, src/svg/drawing.stet reads the drawing, src/puzzle.stet makes the puzzle, and src/pages.stet draws it. A module's tests are beside it, those of the whole command are in src/command/, and the scripts in test/ run the built program. These two commands check everything:

    stet prove --thorough
    stet test --thorough --scripts

# Notes

## Open questions about the spec
- Should CSS's `rotateX` and `rotateY` be followed, as X and Y forms of `rotate`? They're refused, as 3D.
- Should a hidden shape be drawn if a variable in its `visibility` might show it again? It stays out, though its warning says that such values are taken to show ink.

## Rules that must always hold
1. Every square with ink in it is on the tile sheets exactly once, counting them all, and no empty square is.
2. A pupil who follows the labels and the turn marks gets the drawing back, with no line lost, added or moved.
3. If two neighboring squares are side by side on a tile sheet, the teacher is told which.
4. The grid lies where it makes the least trouble, of all the positions that were tried.
5. The pupils' pages don't give the subject away.
6. The teacher's drawing is never overwritten, and a run that fails leaves no half-written puzzle or answer.
7. A drawing gives the same puzzle whether its properties come from simple rules or from attributes. A shape's size and position are the exception: a rule's are ignored with a warning, as a `style`'s are. A transform has to be spelled in CSS's way in a rule, and in SVG's in an attribute.
8. A mark that's left out changes nothing: the puzzle is byte for byte that of the drawing without it.
9. No line that a viewer shows on the page is left out without a warning. A white background's edge isn't a line.
10. With `--size`, every tile and blank square is just that size, and whole on one sheet. The grid sheets, joined as they say, have every square exactly once, in its place.
11. `--size` never changes how the drawing is cut into squares.
12. With `--answer`, the puzzle has no answer page. It and the answer's file are, byte for byte, what two runs with `--page` make, and neither is saved over the other.

## Other rules that a user would notice
- The drawing is an SVG file.
- The assembled picture has a page to itself, which is the same byte for byte with `--size` as without.
- Squares are neighbors, and tiles are side by side, if they share an edge, across or down. Touching at a corner doesn't count, and tiles on different sheets aren't side by side.
- The drawing is scaled so that its longer side is one square shorter than the grid's, and then slid in steps of 1/25 of a square. The grid has only as many rows and columns as the ink reaches.
- A grid has at most 26 squares a side, since a column is one letter. Without `--size`, all the tiles go on one page.
- With `--size`, a tile sheet has as many columns and rows as fit. A tile takes 1.34 sides across and 1.44 down, out of 182 by 239 mm on A4, or 187.9 by 221.4 mm on letter. Tiles are shuffled over all the sheets, which fill in reading order. Only the last may have room left, and none is empty.
- With `--size`, each grid sheet takes as many columns and rows as fit in 166 by 223 mm on A4, or 171.9 by 205.4 mm on letter, starting from A1. An exact fit counts. The sheets come in reading order, and all are printed, even one that no tile goes to.
- A grid sheet has its own columns' letters, its own rows' numbers and the line for the pupil's name. At its foot it names any sheets that follow it: "Sheet 2 joins on the right. Sheet 3 joins below."
- Where a kind has several sheets, they're headed like "Your grid, sheet 1 of 4", and a repeat counts from 1 again. With `--size`, each tile sheet and grid sheet also says, for example, "Squares are 30 mm". No text runs into a tile, the grid or other text.
- The line that says what `--size` takes counts one set of each kind, whichever pages are made. It comes after the warnings, as the refusal of too many sheets does, and before the puzzle is saved. Without `--size`, a file may have any number of sheets.
- A tiny fragment is ink that reaches a square's edge and is shorter than a fifth of a side, along with any lines that join it end to end. A stub that meets another line at a corner joins it, and one that meets it part way along still counts.
- A square is overloaded if its ink is longer than four sides.
- Ink that's drawn twice counts once. But a curve or a slanting line that lies along just a part of another may still count twice, since each is rounded in its own way.
- Each tiny fragment and each overloaded square scores 1. So does each side's length of excess ink, or of ink that runs within 1/20 of a side from an edge, heading more along the edge than across it. The lowest score wins, and a tie goes to the most central position.
- A line that lies exactly on a grid line belongs to the square below it or on its right. A dot is ink.
- Arcs and curves are drawn as short straight lines, within about a ten-thousandth of the drawing's longer side. That's 0.02 mm on one page, and 0.25 mm on the largest grid that `--size` can make.
- The number of turned tiles is a share of the whole puzzle, rounded up. A turn is a quarter, a half or three quarters, and labels stay upright. A sheet explains the arrowhead only if it has one.
- A filled shape with no stroke is outlined all the way around, even if its path isn't closed. A shape with a stroke is drawn just where the stroke goes.
- Hidden and wholly transparent shapes are left out, and so are shapes with no stroke and a white fill or none. A stroke of width 0 counts as none, and a paint that isn't valid, such as `null`, counts as not set.
- `light-dark()` means its first color, and any opacity below zero counts as zero. A `display` that isn't valid, going by Chromium, is passed over for the next strongest.
- Other functions, such as `var()`, `calc()` and `url()`, aren't worked out, and nor are a `display` with a backslash and the system colors that are usually white, such as `Canvas`. They're taken to show ink, except in `visibility` and `stroke-linecap`, where a variable is taken to change nothing. There's a warning where one could decide whether a line on the page shows. So there's none for a value that loses to a stronger one, for the fill of a shape with a plainly dark stroke, or for the stroke of a closed shape with a plainly dark fill.
- `all` in a `style` is ignored. It gets a warning even if the element hides itself, but not inside `<defs>` or a group that `display` or `opacity` hides.
- Lines that a filled shape covers are kept. There's a warning if ink passes through the inside of a later shape's fill, white or not, that isn't hidden or wholly transparent. A hole isn't inside, and `fill-rule` says what's a hole. For ink within a thousandth of the drawing's longer side from the fill's edge, either answer will do. A white shape whose size can't be read, such as 100%, is taken to cover any ink before it.
- A shape or a subpath with no point of its line on the page is left out, with a warning. One that's partly on the page is kept whole, with another. The page reaches 0.5% past each edge, and moves with any transform on the `<svg>` itself. If the file gives no page size, or only one that's zero or negative, nothing is off the page.
- Marks that a viewer doesn't paint are left out, with a warning: a dot, unless it has a stroke and a round or square cap; a wholly straight shape or subpath with no stroke; and a shape that its transform flattens to a point or a line. One that's also wholly off the page gets both warnings. A shape that's hidden, or has no size or no ink, gets neither.
- A white shape with no stroke is left out, even if it's a detail on a dark one. It gets a warning if any ink that's kept comes before it in the file, if an earlier, darker fill covers any of the page, or if CSS gives the `<svg>` a background that isn't white, transparent or none. A picture or a variable counts as such a background, and one that isn't valid is passed over. A white stroke is drawn in black, with a warning unless its shape has a darker fill. A dot, or a wholly straight shape or subpath, shows no fill, so it gets the warning whatever its fill is.
- The simple rules of every `<style>` are applied, wherever it stands. A rule is simple if its selector is one element name, one `.class`, one `#id`, or a comma list of those. A selector's case matters. Comments and CDATA are allowed, and a declaration means what it would in a `style` attribute, with the same warnings and refusals.
- `!important` is strongest, and then the `style` attribute, an id, a class, an element name and a plain attribute. Between equals, the later rule wins.
- A `transform` in a `style` or a simple rule may have `matrix`, `rotate`, and `translate`, `scale` and `skew` with their X and Y forms. Lengths are in px, pt, pc, mm, cm or in, and angles in deg, grad, rad or turn. A zero needs no unit. `none`, `inherit`, `unset` and `revert` mean no transform.
- If one of those functions has a missing unit or comma, or a wrong count of numbers, the whole value is passed over for the next strongest, down to the attribute, unless it has a variable. Any other value that wins is refused, with the element's line number. That includes percent, `var()`, `initial` and 3D, such as `rotateX` and `rotateY`.
- Other rules, at-rules, linked sheets and sheets with a `media` attribute are ignored, with a warning. So are a sheet whose `type` isn't CSS, one whose `title` differs from an earlier one's, an XHTML sheet with a prefix, the property `all`, and a declaration with a backslash that isn't in a string, an address or a font's name. A `/*` in an unquoted `url()` gets that warning too. A rule is ignored whole if any selector in its list isn't simple or has a backslash, or if another rule is nested in it. Only in a file with one of these does a shape count as stroked unless it says otherwise.
- Clip paths, masks, markers, dashes, patterns, filters, animations, scripts, XML entities and defaults, `systemLanguage`, `requiredExtensions`, `preserveAspectRatio="none"`, a shape's size or position in its `style`, SVG elements with a prefix other than `svg:`, and the CSS properties `transform-origin`, `transform-box`, `translate`, `rotate` and `scale` are ignored, with a warning.
- The file has to be UTF-8 or close to it, and is split into tags by HTML's rules. So a name's case doesn't matter, and a change of the default namespace isn't noticed.
- A photo, text or `<use>` that `visibility` hides, its own or inherited, is left out in silence, whatever its transform, clip path or the like. It's still refused if its `visibility` is a variable. Text with a part that's made visible again is refused at the text's own line.
- A hidden `<use>` is refused if any attribute, `style`, rule or animation in the file sets `visibility` to `visible`, `initial` or a variable, or has `all:initial`. That holds even for one that's ignored, loses or reaches nothing.
- Lengths in percent or em, nested `<svg>`, `<switch>`, `<foreignObject>` and any element after the closing `</svg>` are refused, with their line number.
- `--out` or `--answer` is refused if it's the drawing's file, or holds the same bytes as the drawing, and so are the two together if they name one file. Nothing is written then, and the exit code is 2. Any other file is replaced.
- `--answer` with `--page answer` is refused before the drawing is read.
- With `--answer`, each warning and the line about `--size` still come once, and the limit of 60 sheets counts just the puzzle's.
- The answer's file is begun before the puzzle is written, and finished after it. So if either can't be begun, as when its folder is missing, neither is written, and a puzzle that fails leaves the old answer.
- If the answer's file changes while the puzzle is written, it's taken to be the puzzle's file under another name, as in `--answer a.svg > a.svg`. It keeps the puzzle, the answer isn't written, and the exit code is 3.

# Notes

## Rules that must always hold
1. Every square with ink in it is on the tile sheets exactly once, counting them all, and no empty square is.
2. A pupil who follows the labels and the turn marks gets the drawing back, with no line lost, added or moved.
3. If two neighboring squares are side by side on a tile sheet, the teacher is told which.
4. The grid lies where it makes the least trouble, of all the positions that were tried.
5. The pupils' pages don't give the subject away.
6. The teacher's drawing is never overwritten, and a run that fails leaves no half-written puzzle or answer.
7. A drawing gives the same puzzle whether its properties come from simple rules or from attributes. A shape's size and position are the exception: a rule's are ignored with a warning, as a `style`'s are. A transform has to be spelled in CSS's way in a rule, and in SVG's in an attribute.
8. A mark that's left out changes nothing: the puzzle is byte for byte that of the drawing without it.
9. No line that a viewer shows on the page is left out without a warning. A white background's edge isn't a line.
10. With `--size`, every tile and blank square is just that size, and whole on one sheet. The grid sheets, joined as they say, have every square exactly once, in its place.
11. `--size` never changes how the drawing is cut into squares.
12. With `--answer`, the puzzle has no answer page. It and the answer's file are, byte for byte, what two runs with `--page` make, and neither is saved over the other.

## Other rules that a user would notice
These add to what SPEC.md and README.md say.

### Cutting and shuffling
- The drawing is scaled so that its longer side is one square shorter than the grid's, and then slid in steps of 1/25 of a square. The grid has only as many rows and columns as the ink reaches, and a column is named by one letter.
- Arcs and curves are drawn as short straight lines, within about a ten-thousandth of the drawing's longer side. That's 0.02 mm on one page, and 0.25 mm on the largest grid that `--size` can make.
- A line that lies exactly on a grid line belongs to the square below it or on its right. A dot is ink.
- A tiny fragment is ink that reaches a square's edge and is shorter than a fifth of a side, along with any lines that join it end to end. A stub that meets another line at a corner joins it, and one that meets it part way along still counts. A square is overloaded if its ink is longer than four sides.
- Each tiny fragment and each overloaded square scores 1. So does each side's length of excess ink, or of ink that runs within 1/20 of a side from an edge, heading more along the edge than across it. A tie for the lowest score goes to the most central position.
- Squares are neighbors, and tiles are side by side, if they share an edge, across or down. Touching at a corner doesn't count, and tiles on different sheets aren't side by side.
- The number of turned tiles is a share of the whole puzzle, rounded up. A turn is a quarter, a half or three quarters, and labels stay upright. A sheet explains the arrowhead only if it has one.

### The sheets
- With `--size`, a sheet has as many columns and rows as fit, and an exact fit counts. A tile takes 1.34 sides across and 1.44 down, out of 182 by 239 mm on A4, or 187.9 by 221.4 mm on letter. The grid has 166 by 223 mm on A4, or 171.9 by 205.4 mm on letter.
- Sheets fill in reading order, and the tiles are shuffled over all of theirs. The grid's start from A1, and all are printed, even one that no tile goes to.
- A grid sheet has its own columns' letters, its own rows' numbers and the line for the pupil's name. At its foot it names any sheets that follow it: "Sheet 2 joins on the right. Sheet 3 joins below."
- Where a kind has several sheets, they're headed like "Your grid, sheet 1 of 4", and a repeat counts from 1 again. No text runs into a tile, the grid or other text.

### Messages and files
- The line that says what `--size` takes counts one set of each kind, whichever pages are made. It comes after the warnings, as the refusal of too many sheets does, and before the puzzle is saved. It and each warning come once, even with `--answer`.
- `--answer` with `--page answer` is refused before the drawing is read.
- The answer's file is begun before the puzzle is written, and finished after it, so a puzzle that fails leaves the old answer. If that file changes in between, it's taken to be the puzzle's under another name, so the answer isn't written, and the exit code is 3.

### Which lines are drawn
- A filled shape with no stroke is outlined all the way around, even if its path isn't closed. A shape with a stroke is drawn just where the stroke goes.
- Wholly transparent shapes are left out, and so are shapes with no stroke and no fill. A stroke of width 0 counts as none, and any opacity below zero counts as zero.
- A white shape with no stroke gets its warning if any ink that's kept comes before it in the file, if an earlier, darker fill covers any of the page, or if CSS gives the `<svg>` a background that isn't white, transparent or none. A picture or a variable counts as such a background.
- A white stroke gets its warning unless its shape has a darker fill. A dot, or a wholly straight shape or subpath, shows no fill, so it gets the warning whatever its fill is.
- Ink is covered if it passes through the inside of a later shape's fill, white or not, that isn't hidden or wholly transparent. A hole isn't inside, and `fill-rule` says what's a hole. For ink within a thousandth of the drawing's longer side from the fill's edge, either answer will do. A white shape whose size can't be read, such as 100%, is taken to cover any ink before it.
- A shape or a subpath is wholly off the page if no point of its line is on it. The page reaches 0.5% past each edge, and moves with any transform on the `<svg>` itself. If the file gives no page size, or only one that's zero or negative, nothing is off the page.
- These marks are unpainted: a dot, unless it has a stroke and a round or square cap; a wholly straight shape or subpath with no stroke; and a shape that its transform flattens to a point or a line. One that's also wholly off the page gets both warnings. A shape that's hidden, or has no size or no ink, gets neither.

### CSS
- A `<style>` applies wherever it stands, and may have comments and CDATA. A selector's case matters, and a declaration means what it would in a `style` attribute, with the same warnings and refusals.
- `!important` is strongest, and then the `style` attribute, an id, a class, an element name and a plain attribute. Between equals, the later rule wins. A value that isn't valid, such as the paint `null` or a `display` that Chromium rejects, is passed over for the next strongest.
- Besides functions such as `var()`, a `display` with a backslash isn't worked out, and nor are the system colors that are usually white, such as `Canvas`. In `stroke-linecap`, as in `visibility`, a variable is taken to change nothing. Such a value gets no warning if it loses to a stronger one, if its line is off the page, if it's the fill of a shape with a plainly dark stroke, or if it's the stroke of a closed shape with a plainly dark fill.
- In a CSS `transform`, a zero needs no unit, and `none`, `unset` and `revert` mean no transform. `initial` is refused, and so is a value with a variable, even if it also lacks a unit or a comma. Only the value that wins can be refused.

### What's ignored or refused
- These also get the warning that style sheets are ignored: a sheet whose `type` isn't CSS, one whose `title` differs from an earlier one's, an XHTML sheet with a prefix, `all` in a rule, a rule's declaration with a backslash that isn't in a string, an address or a font's name, and a `/*` in an unquoted `url()`. A rule is ignored whole if any selector in its list isn't simple or has a backslash, or if another rule is nested in it. Only in a file with that warning does a shape count as stroked unless it says otherwise.
- `all` in a `style` gets its warning even if the element hides itself, but not inside `<defs>` or a group that `display` or `opacity` hides.
- Clip paths, masks, markers, dashes, patterns, filters, animations, scripts, XML entities and defaults, `systemLanguage`, `requiredExtensions`, `preserveAspectRatio="none"`, SVG elements with a prefix other than `svg:`, and the CSS properties `transform-origin`, `transform-box`, `translate`, `rotate` and `scale` are ignored, with a warning.
- A photo, text or `<use>` that `visibility` hides, its own or inherited, is left out in silence, whatever its transform, clip path or the like. It's still refused if its `visibility` is a variable. A `<use>` is also refused if any attribute, `style`, rule or animation in the file sets `visibility` to `visible`, `initial` or a variable, or has `all:initial`, even one that's ignored, loses or reaches nothing.
- Lengths in percent or em, nested `<svg>`, `<switch>`, `<foreignObject>` and any element after the closing `</svg>` are refused. A refusal gives the element's line number, which for a part of a text is the whole text's.

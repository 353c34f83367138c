# Reviews

## 2027-01-07, of 93c3ab0
### What was tried
- About 500 random drawings of straight lines, at the options' limits too. A separate script rebuilt each puzzle from its labels and arrowheads, checked the warnings of neighbors, and compared `--answer` with two runs. All agreed.
- About 55 ways to name the two files: links, pipes, devices, missing folders, long names, and the program piped into itself. Also two runs at once.
- 122 small SVG files, against what Chromium shows. Five puzzles printed from Chromium had one page for each sheet.
- Large and extreme drawings, such as 100,000 subpaths, 100,000 nested groups and numbers up to 1e308. None panicked, and the slowest took 12 s.

A read-only folder, and a disk that ignores the case of names, weren't tried.

### Bugs, worst first
"The owl" is drawings/owl.svg, with no options. Its usual warning of tiny fragments isn't counted as a warning here.

1. **CSS variables add lines, with no warning.**
   - Input: the owl, with this after its first line: `<style>svg{--paper:white} rect{fill:var(--paper);stroke:none}</style><rect width="200" height="240"/>`
   - Right: the owl's own puzzle, as with `fill:white`, or else a warning. Chromium shows just the owl, README.md says that white backgrounds are left out, and rule 2 of NOTES.md allows no added line.
   - Seen: a black frame around the owl, 30 tiles in place of 19, no warning and exit 0. Likewise `<circle cx="20" cy="20" r="9" style="--show:none;display:var(--show)"/>` is drawn, though it's hidden.
2. **Two runs at once can leave a handout with the wrong answer, and both exit with 0.**
   - Input: `scramble drawings/owl.svg -o h --answer k & scramble drawings/sailboat.svg -o h --answer k; wait`, 200 times.
   - Right: both files from one run, or a failure. That they match is the point of `--answer`, and README.md only warns of a mismatch after a failure.
   - Seen: 5 times, one file had the owl and the other the sailboat, with no error and exit 0 from both. Another 12 mismatches came with exit 3, and the advice to "choose another name".
3. **A valid CSS transform is refused, and an invalid one moves a line with no warning.**
   - Input: the owl, with `<circle cx="20" cy="20" r="9" style="transform:translate(150px,0)"/>` at its end.
   - Right: the circle at the top right, as in Chromium. README.md allows transforms and `style` rules, and neither page lists this as refused or ignored.
   - Seen: `line 21: <circle>: expected a number`, and exit 1. So it goes for `rotate(5deg)`, and in a simple rule. With `style="transform:translate(150,0)"`, which Chromium ignores for its lack of units, the puzzle has the circle on the other side of the owl, with no warning.
4. **A photo, text or copy that `visibility` hides is refused.**
   - Input: the owl, with `<image href="photo.jpg" width="200" height="240" visibility="hidden"/>` at its end, as after tracing a photo.
   - Right: the owl's own puzzle, as with `display="none"` or `opacity="0"`. README.md says that these "are refused unless they're hidden".
   - Seen: `line 21: <image>: it isn't made of lines and arcs…`, and exit 1. So it goes for `<text>`, `<use>`, and a photo in a group that's hidden that way.

### Gaps for the owner to decide
README.md or NOTES.md allows each of these, but it could hurt a user. Each was seen.
- **A failed save can leave a new handout with the old answer.** With a limit on file size that only the answer broke, the handout was replaced, the old answer stayed, and the exit code was 3. The message doesn't say that the two no longer match. A closed pipe also leaves the old answer, with 141 and a hidden temporary file.
- **The answer can end up in the pupils' file, with exit 0.** `--answer k | tee k` left just the answer in k, and `--answer /dev/stdout | cat > h` put all three pages in h.
- **A drawing can still be lost.** `scramble d.svg > d.svg` empties it. `sed s/black/blue/ d.svg | scramble - -o h --answer d.svg` replaces it, with exit 0. And `scramble --answer sailboat.svg owl.svg`, which is what someone who takes `--answer` for a flag might type, replaces the sailboat with the owl's answer.
- **Marks that nobody sees are drawn, with no warning.** A background of `#fefefe` frames the owl as in bug 1. A shape with an all-white gradient is drawn too, and so are `<Circle>` and a shape in a comment that starts with `<!-->`.
- **An empty text box stops the run.** `<text x="9" y="9"><tspan/></text>` is refused, though it shows nothing for the teacher to find and convert.
- **Partly overlapping lines give a false warning.** One slanting line, drawn as eight strokes of different lengths, had four squares called overloaded.

## 2027-01-07, a second review, of 3c7f7c7
The code is that of the review above, so its bugs are still there, and aren't repeated here.

### What was tried
- 200 random drawings of arcs, curves, rounded rectangles, units and nested transforms, with every tile turned. Each answer page matched Chromium's own points to about 2% of the drawing, but for one unpainted dot, which is rightly left out.
- About 170 small files of colors, CSS, XML, page sizes and repeated ink, most of them compared with Chromium's pixels.
- Five puzzles printed from Chromium, of up to 200 sheets, and measured in the PDF. Squares of 30 mm were right to 0.01 mm on both papers.
- About 40 command lines: closed and full streams, a private file's mode, hard links, and repeated or mistyped options. No bug showed.
- 100,000 curves, 50,000 circles, 20,000 rules, 20,000 nested rings and a hidden photo of 36 MB. None panicked, and the slowest took 26 s.

### Bugs, worst first
"The owl" is as above. "The blank page" is `<svg xmlns="http://www.w3.org/2000/svg" viewBox="0 0 200 200">`. Unless it says otherwise, each run exited with 0.

1. **A white line is drawn in black, with no warning.**
   - Input: the blank page, with `<circle cx="100" cy="100" r="50" fill="none" stroke="black"/><line x1="10" y1="10" x2="190" y2="10" stroke="white"/>`.
   - Right: the warning "white lines are drawn in black", which README.md promises, and which comes if the line also says `fill="none"`. NOTES.md excuses a shape with a darker fill, but a straight line shows no fill. Chromium shows just the circle.
   - Seen: a puzzle of the circle and the line, and nothing on standard error. So it goes for `<path d="M10 10H190" stroke="white"/>`, and for a thick white line that erases a part of the circle.
2. **A white shape on a dark page is lost, with no warning.**
   - Input: the owl, with `stroke="gold" style="background:navy"` in place of `stroke="black"`, and a moon after its first line: `<circle cx="25" cy="25" r="15" fill="white" stroke="none"/>`.
   - Right: the moon, or a warning. Chromium shows it plainly, and rule 9 of NOTES.md lets no such line go in silence. Its line on white shapes asks for a warning only after other ink, so the two disagree here.
   - Seen: the plain owl's puzzle, byte for byte, and no warning. If the sky is a navy `<rect>` that reaches 5 past each edge, the moon is lost too, and the only warning is of ink off the page.
3. **Other ink that nobody sees is drawn, with no warning.** Chromium shows just the owl for each of these, so rule 2 asks for the owl's own puzzle, or else a warning.
   - After the owl's first line, `<rect width="200" height="240" fill="#ffffff" stroke="none" style="fill:light-dark(#ffffff,#121212)"/>` frames it, with 30 tiles in place of 19.
   - At its end, `<circle cx="20" cy="20" r="9" stroke="url(#gone)"/>`, whose gradient is missing, is drawn, with 20 tiles.
   - So is that circle if it has, in place of its stroke, `style="display:none;display:visible"` (the second value isn't valid), `opacity="-1"` or `style="all:unset"`. The last gets a warning in a rule, but none in a `style`.
   - So is `<path d="M10 10 L30 10 L30 30 L30 10 Z" fill="black" stroke="none"/>`, a fill with no area.
4. **Ink off the page can be kept, with no warning.** README.md promises one, whether the ink is partly or wholly off.
   - Input: the owl, with `style="width:200px;height:240px"` in place of its `viewBox`, and `<circle cx="600" cy="20" r="9"/>` at its end. Right: the owl's own puzzle and a warning, as with `width="200" height="240"`. Seen: the scrap is kept, and the puzzle shrinks to 9 tiles. The only warning is that B2 is overloaded.
   - Input: the owl, with `width="200" height="100" preserveAspectRatio="xMidYMid slice"` on its `<svg>`. Chromium shows just its middle. Seen: the whole owl, and no warning.
   - Input: the blank page, with `<circle cx="100" cy="100" r="108" fill="none" stroke="black" transform="rotate(22 100 100)"/>`, which is 4% past all four edges. Seen: no warning, though the same circle gets one without its transform.
5. **A whole circle that's drawn twice can count twice.**
   - Input: the owl, with its four circles repeated at its end inside `<g transform="matrix(-1 0 0 1 200 0)">`, as when a half is mirrored. Each lands exactly on another.
   - Right: the owl's own warnings, as when they're repeated with no mirror. NOTES.md says that ink that's drawn twice counts once, and excuses only a curve along "just a part" of another.
   - Seen: a false warning that C2 is overloaded. Seven rings with a copy turned by 90° had the grid moved, and 16 squares called overloaded in place of none.
6. **An older CSS transform is ignored in silence, and a valid radius is refused.**
   - At the owl's end, `<circle cx="20" cy="20" r="9" style="-webkit-transform:translate(150px,0)"/>` is moved by Chromium, but stays put in the puzzle, with no warning. So it goes for `offset-path`. Rule 2 allows no moved line.
   - `<rect x="9" y="9" width="20" height="20" rx="auto"/>` is a plain square, and `auto` is the default. It's refused with "expected a number", and exit 1.

### Gaps for the owner to decide
NOTES.md allows each of these, but it could hurt a user. Each was seen.
- **A filled shape with a stroke can lose a side, with no warning.** `<path d="M5 5 H35 V35" fill="gray"/>` in the owl is a gray triangle. It's drawn just where its stroke goes, which is two sides.
- **A harmless rule frames the drawing.** With `*{stroke-linejoin:round}`, a white background counts as stroked, and the owl has 30 tiles. The warning only says that style sheets are ignored. If that background is 100% wide, the drawing is refused.
- **Without `--size`, a long A4 file still creeps up the paper.** With `-p tiles -p grid` 100 times, the heading of sheet 120 stood 7 mm from the top, in place of 22, and by sheet 160 it was cut off. Letter paper didn't creep.

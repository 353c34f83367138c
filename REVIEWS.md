# Reviews

## 2027-01-07, of 93c3ab0
### What was tried
- About 500 random drawings of straight lines, at the options' limits too. A separate script rebuilt each puzzle from its labels and arrowheads, checked the warnings of neighbors, and compared `--answer` with two runs. All agreed.
- About 55 ways to name the two files: links, pipes, devices, missing folders, long names, and the program piped into itself. Also two runs at once.
- 122 small SVG files, against what Chromium shows. Five puzzles printed from Chromium had one page for each sheet.
- Large and extreme drawings, such as 100,000 subpaths, 100,000 nested groups and numbers up to 1e308. None panicked, and the slowest took 12 s.

A read-only folder, and a disk that ignores the case of names, weren't tried.

### Bugs, worst first
"The owl" is drawings/owl.svg, with no options. Its usual warning of tiny fragments isn't counted as a warning here.

1. **CSS variables add lines, with no warning.**
   - Input: the owl, with this after its first line: `<style>svg{--paper:white} rect{fill:var(--paper);stroke:none}</style><rect width="200" height="240"/>`
   - Right: the owl's own puzzle, as with `fill:white`, or else a warning. Chromium shows just the owl, README.md says that white backgrounds are left out, and rule 2 of NOTES.md allows no added line.
   - Seen: a black frame around the owl, 30 tiles in place of 19, no warning and exit 0. Likewise `<circle cx="20" cy="20" r="9" style="--show:none;display:var(--show)"/>` is drawn, though it's hidden.
2. **Two runs at once can leave a handout with the wrong answer, and both exit with 0.**
   - Input: `scramble drawings/owl.svg -o h --answer k & scramble drawings/sailboat.svg -o h --answer k; wait`, 200 times.
   - Right: both files from one run, or a failure. That they match is the point of `--answer`, and README.md only warns of a mismatch after a failure.
   - Seen: 5 times, one file had the owl and the other the sailboat, with no error and exit 0 from both. Another 12 mismatches came with exit 3, and the advice to "choose another name".
3. **A valid CSS transform is refused, and an invalid one moves a line with no warning.**
   - Input: the owl, with `<circle cx="20" cy="20" r="9" style="transform:translate(150px,0)"/>` at its end.
   - Right: the circle at the top right, as in Chromium. README.md allows transforms and `style` rules, and neither page lists this as refused or ignored.
   - Seen: `line 21: <circle>: expected a number`, and exit 1. So it goes for `rotate(5deg)`, and in a simple rule. With `style="transform:translate(150,0)"`, which Chromium ignores for its lack of units, the puzzle has the circle on the other side of the owl, with no warning.
4. **A photo, text or copy that `visibility` hides is refused.**
   - Input: the owl, with `<image href="photo.jpg" width="200" height="240" visibility="hidden"/>` at its end, as after tracing a photo.
   - Right: the owl's own puzzle, as with `display="none"` or `opacity="0"`. README.md says that these "are refused unless they're hidden".
   - Seen: `line 21: <image>: it isn't made of lines and arcs…`, and exit 1. So it goes for `<text>`, `<use>`, and a photo in a group that's hidden that way.

### Gaps for the owner to decide
README.md or NOTES.md allows each of these, but it could hurt a user. Each was seen.
- **A failed save can leave a new handout with the old answer.** With a limit on file size that only the answer broke, the handout was replaced, the old answer stayed, and the exit code was 3. The message doesn't say that the two no longer match. A closed pipe also leaves the old answer, with 141 and a hidden temporary file.
- **The answer can end up in the pupils' file, with exit 0.** `--answer k | tee k` left just the answer in k, and `--answer /dev/stdout | cat > h` put all three pages in h.
- **A drawing can still be lost.** `scramble d.svg > d.svg` empties it. `sed s/black/blue/ d.svg | scramble - -o h --answer d.svg` replaces it, with exit 0. And `scramble --answer sailboat.svg owl.svg`, which is what someone who takes `--answer` for a flag might type, replaces the sailboat with the owl's answer.
- **Marks that nobody sees are drawn, with no warning.** A background of `#fefefe` frames the owl as in bug 1. A shape with an all-white gradient is drawn too, and so are `<Circle>` and a shape in a comment that starts with `<!-->`.
- **An empty text box stops the run.** `<text x="9" y="9"><tspan/></text>` is refused, though it shows nothing for the teacher to find and convert.
- **Partly overlapping lines give a false warning.** One slanting line, drawn as eight strokes of different lengths, had four squares called overloaded.

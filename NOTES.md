# Notes

## Open questions about the spec
- **What form does the drawing come in?** The spec doesn't say. It's an SVG file, since any drawing program saves one.
- **Who sees the assembled picture?** The spec puts it in the same SVG as the tiles, but pupils mustn't know the subject. So it has a page to itself.
- **What are "neighboring" and "side by side"?** Both mean sharing an edge, across or down. Touching at a corner doesn't count.

## Rules that must always hold
1. Every square with ink in it is on the tile sheet exactly once, and no empty square is.
2. A pupil who follows the labels and the turn marks gets the drawing back, with no line lost, added or moved.
3. If two neighboring squares are side by side on the tile sheet, the teacher is told which.
4. The grid lies where it makes the least trouble, of all the positions that were tried.
5. The pupils' pages don't give the subject away.
6. The teacher's drawing is never overwritten, and a run that fails leaves no half-written puzzle.

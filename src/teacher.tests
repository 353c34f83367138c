// A teacher for the tests, who holds the warnings against the printed tiles with a ruler. It shares
// no code with the program.
import ./printer { Position, Segment }
import ./pupil { SeenTile }

// Print is rounded, so a tile that's right at a limit could be on either side of it.
type Verdict = flawed | borderline | fine

// Positions are written to 0.01 mm, so each line's length may be off by this much.
const rounding = 0.015

fn length(ink: [Segment]) -> F64 {
  var total = 0.0
  for segment in ink { total += (segment.to - segment.from).length() }
  total
}

// The frame's side is rounded too, and a limit is up to four of those.
fn uncertainty(ink: [Segment]) -> F64 { rounding * F64(ink.size + 2) }

fn overload_in(tile: SeenTile) -> Verdict {
  excess = length(tile.ink) - 4.0 * tile.frame.side
  if excess.abs() <= uncertainty(tile.ink) {
    :borderline
  } else if excess > 0.0 {
    :flawed
  } else {
    :fine
  }
}

fn is_on_edge(point: Position, tile: SeenTile) -> Bool {
  inset = point - tile.frame.corner
  [inset.x, inset.y, tile.frame.side - inset.x, tile.frame.side - inset.y].any(
    gap => gap < rounding
  )
}

fn ends(ink: [Segment]) -> List<Position> { ink.flat_map(segment => [segment.from, segment.to]) }

// Returns each group of joined lines that reaches the tile's edge.
fn cut_fragments(tile: SeenTile, is_joint: fn(Position) -> Bool) -> List<List<Segment>> {
  var groups = List<List<Segment>>()
  for segment in tile.ink {
    joints = ends([segment]).filter(end => is_joint(end))
    met = groups.filter(group => ends(group).any(end => joints.has(end)))
    groups.retain(group => not met.has(group))
    groups.push(met.flat_map(group => group) + [segment])
  }

  groups.filter(group => ends(group).any(end => is_on_edge(end, tile)))
}

// Where three lines meet, or two meet on the edge, print doesn't show which of them are joined.
fn tiny_fragment_in(tile: SeenTile) -> Verdict {
  shortest = tile.frame.side / 5.0
  if cut_fragments(tile, _ => true).any(ink => length(ink) < shortest - uncertainty(ink)) {
    return :flawed
  }

  all_ends = ends(tile.ink)
  surely_joined =
    cut_fragments(tile, at => not is_on_edge(at, tile) and all_ends.count(end => end == at) == 2)
  if surely_joined.any(ink => length(ink) < shortest + uncertainty(ink)) {
    :borderline
  } else {
    :fine
  }
}

fn labels_after(words: Str, warnings: [Text]) -> List<Text> {
  warnings.flat_map(warning => {
    listed = (warning.cut_text(words).1 else "").cut('.').0
    listed.words().map(label => "{label.trim_suffix(",")}")
  })
}

pub fn named_for_fragments(warnings: [Text]) -> List<Text> {
  labels_after("tiny fragments in ", warnings)
}

pub fn named_for_overload(warnings: [Text]) -> List<Text> { labels_after("overloads ", warnings) }

fn expect_named(named: [Text], seen: [SeenTile], judge: fn(SeenTile) -> Verdict) {
  flawed = seen.filter(tile => match judge(tile) {
    :flawed => true
    :borderline => named.has(tile.label)
    :fine => false
  })

  expect named.sorted() == flawed.map(tile => copy tile.label).sorted()
}

pub fn expect_warnings_match(svg: Str, warnings: [Text]) {
  seen = pupil.tiles_on(pupil.look_at(svg, "tiles"))
  expect_named(named_for_fragments(warnings), seen, tiny_fragment_in)
  expect_named(named_for_overload(warnings), seen, overload_in)

  expect warnings.filter(warning => warning.starts_with("neighbors"))
    == pupil.neighbors_side_by_side(svg).map(((first, second)) => {
      "neighbors {first} and {second} are side by side on the tile sheet"
    })
}

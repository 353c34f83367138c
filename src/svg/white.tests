// Tests that white never makes the puzzle differ from the drawing without a warning.
import ./drawing { Drawing }
import ./fixtures { drawing_of, white_line_warning, white_shape_warning }

const moon = "<circle r='2' fill='white'/>"

fn on_small_page(body: Str, root: Str = "") -> Drawing {
  drawing_of(body, "viewBox='-5 -5 10 10' {root}")
}

// What a declaration does to the page's color, or to the picture that lies over it.
type Effect = keeps | darkens | clears

table Background | css: Str                                       | color: Effect | picture: Effect {
  navy           | "background: Navy"                             | :darkens      | :clears
  white          | "background: rgb(255, 255, 255)"               | :clears       | :clears
  bare           | "background: none"                             | :clears       | :clears
  unset          | "background: unset"                            | :clears       | :clears
  spelled_out    | "background: none repeat 0% 0%/auto #fff"      | :clears       | :clears
  photo          | "background: white url(a/b.png)"               | :clears       | :darkens
  variable       | "background: var(--a)"                         | :darkens      | :darkens
  nonsense       | "background: white null"                       | :keeps        | :keeps
  gray_color     | "background-color: #eee"                       | :darkens      | :keeps
  pen_color      | "background-color: currentColor"               | :darkens      | :keeps
  light_color    | "background-color: light-dark(#fff, var(--a))" | :clears       | :keeps
  clear_color    | "background-color: transparent"                | :clears       | :keeps
  first_color    | "background-color: initial"                    | :clears       | :keeps
  no_color       | "background-color: none"                       | :keeps        | :keeps
  gradient       | "background-image: linear-gradient(red, tan)"  | :keeps        | :darkens
  no_picture     | "background-image: none"                       | :keeps        | :clears
}

fn ends_dark(effects: [Effect]) -> Bool {
  effects.last_where(effect => effect is not :keeps) == :darkens
}

test "a white shape is warned of just when CSS leaves the page darker than white" {
  (weaker, stronger) = (each(Background.all), each(Background.all))
  found = each(
    on_small_page(moon, "style='{weaker.css}; {stronger.css}'"),
    on_small_page("{moon}<style>svg\{{weaker.css}} svg\{{stronger.css}}</style>"),
    on_small_page("{moon}<style>svg\{{stronger.css} !important}</style>", "style='{weaker.css}'"),
  )

  is_dark =
    ends_dark([weaker.color, stronger.color]) or ends_dark([weaker.picture, stronger.picture])
  expect found.outlines.is_empty()
  expect found.warnings.join("\n") == if is_dark { white_shape_warning } else { "" }
}

test "a background needs no warning if it isn't painted, or has no white shape on it" {
  expect on_small_page("<g style='background: navy'>{moon}</g>", "background='navy'").warnings
    .is_empty()
  expect on_small_page("<g opacity='0'>{moon}</g>", "style='background: navy'").warnings.is_empty()
}

// No line of any of these is on the page, but a fill's edge also joins a path's ends.
table Ring  | path: Str                           | turns: Int {
  square    | "M-6-6H6V6H-6z"                     | 1
  backward  | "M-7-7V7H7V-7z"                     | -1
  circle    | "M-9 0A9 9 0 0 1 9 0A9 9 0 0 1-9 0" | 1
  open      | "M-8-8H8V8H-8"                      | 1
  beside    | "M20-9h9v18h-9z"                    | 0
  horseshoe | "M-9-9H9V-8H-8V8H9V9H-9z"           | 0
}

type Rings = List<Ring> where it.size <= 4

test "a white shape is warned of just when an earlier, darker fill covers the page" (rings: Rings) {
  turns = rings.sum(ring => ring.turns)
  (paint, covers) = each(
    ("fill='navy'", turns != 0),
    ("fill='navy' fill-rule='evenodd'", turns % 2 != 0),
    ("fill='url(#a)' stroke='red' transform='scale(-1e6 1)'", turns != 0),
    ("fill='navy' transform='translate(0 99)'", false),
    ("fill='navy' transform='scale(1 0)'", false),
    ("fill='navy' visibility='hidden'", false),
    ("fill='white' stroke='navy'", false),
  )

  sky = "<path d='{rings.map(ring => ring.path).join("")}' {paint}/>"
  root = each("", "transform='translate(500) rotate(30)'")
  expect on_small_page(sky + moon, root).warnings.has(white_shape_warning) == covers
  expect not on_small_page(moon + sky, root).warnings.has(white_shape_warning)
}

test "a fill that covers half of the page counts too, though its stroke is off it" {
  expect on_small_page("<path d='M-9 0V-9H9V-1' stroke='red'/>{moon}").warnings
    .has(white_shape_warning)
}

table Subpath | path: Str {
  dot         | "M1 1z"
  dash        | "M0 0 1 2"
  flat_curve  | "M0 0Q1 1 3 3z"
  corner      | "M0 0h3v3"
  far_dash    | "M90 0h3"
  far_corner  | "M90 0h3v3"
}

type Subpaths = List<Subpath> where 1 <= it.size <= 3

test "a white stroke is warned of just when it adds a line to the puzzle" (subpaths: Subpaths) {
  fill = each("", "fill='navy'", "fill='url(#a)'", "fill='white'", "fill='none'")
  cap = each("butt", "round")
  path = "path d='{subpaths.map(subpath => subpath.path).join("")}' {fill} stroke-linecap='{cap}'"
  found = on_small_page("<{path} stroke='white'/>")
  adds_line = found.outlines.size > on_small_page("<{path}/>").outlines.size
  expect found.warnings.has(white_line_warning) == adds_line
}

test "white eyes on a black face aren't lost without a warning" {
  expect drawing_of("<circle r='9'/><circle cx='3' r='1' fill='white'/>").warnings
    == [white_shape_warning]
}

test "a white line doesn't turn black without a warning" {
  expect drawing_of("<rect width='9' height='9' fill='white' stroke='white'/>").warnings
    == [white_line_warning]
}

type Shade = clear | white | black

fn Shade.paint(self) -> Str {
  if self is :clear { "none" } else { @name }
}

test "the teacher is warned just when white makes the puzzle differ from the drawing" (
  layers: List<(Shade, Shade)>,
) {
  var body = "", is_paper_inked = false, differs = false
  for (fill, stroke) in layers {
    shape = "<circle r='9' fill='{fill.paint()}' stroke='{stroke.paint()}'/>"
    body.add(shape)

    // White may show against earlier ink or rub it out, but it never shows as a black line does.
    is_outlined = not drawing_of(shape).outlines.is_empty()
    if fill is :black or stroke is :black {
      expect is_outlined
      is_paper_inked = true
    } else if is_outlined or (is_paper_inked and fill is :white) {
      differs = true
    }
  }

  expect drawing_of(body).warnings.is_empty() == not differs
}

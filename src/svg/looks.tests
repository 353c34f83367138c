import ./fixtures { drawing_of, starts }

test "a group's transform reaches its own children, and no further" {
  expect starts(
    "<g transform='translate(10)'><circle transform='scale(2)' r='1'/></g><circle r='1'/>"
  ) == "12,0 1,0"
}

test "what a viewer wouldn't show is left out" {
  expect starts("<g display='none'><circle r='9' display='inline'/><text>a</text></g>") == ""
  expect starts("<g style='opacity: 0'><circle r='9'/></g>") == ""
  expect starts("<g visibility='hidden'><circle r='9'/><circle r='1' visibility='visible'/></g>")
    == "1,0"
  expect starts("<g fill='none'><circle r='9'/><circle r='1' stroke='white'/></g>") == "1,0"
  expect starts("<circle r='9' fill='none' stroke='red' style='stroke:none'/>") == ""
}

test "paint that's wholly transparent isn't ink" {
  expect starts("<g fill-opacity='0'><circle r='9'/><circle r='1' fill-opacity='.5'/></g>") == "1,0"
  expect starts("<g fill='none' stroke-opacity='0'><circle r='9' stroke='red'/></g>") == ""
}

test "a stroke that doesn't show adds no line, however that's spelled" {
  hidden = each(
    "stroke='transparent'",
    "stroke='rgba(0, 0, 0, 0)'",
    "stroke='#f000'",
    "stroke='None'",
    "stroke-width='0'",
    "stroke-width='0.0px'",
    "opacity='0%'",
    "stroke-opacity='0%'",
    "style='DISPLAY: None'",
    "visibility='collapse'",
  )

  expect starts(
    "<g fill='none' stroke='red'><line x2='9' {hidden}/><g {hidden}><line x2='9'/></g></g>"
  ) == ""
}

test "a stroke that shows is never lost, however that's spelled" {
  shown = each(
    "stroke='currentColor'",
    "stroke='url(#a)'",
    "stroke='windowText'",
    "stroke='var(--pen)'",
    "stroke='#000 icc-color(a, 0)'",
    "stroke='rgba(0, 0, 0, 0.1)'",
    "style='STROKE: red'",
    "style='/* a; b: c */ stroke: red /* d */'",
    "stroke='red' stroke-width='0.01px'",
    "stroke='red' visibility='Visible'",
    "stroke='red' visibility='unset'",
    "stroke='red' visibility='initial'",
    "stroke='red' visibility=''",
  )

  expect starts("<line x2='9' fill='none' {shown}/>") == "0,0"
  expect starts("<g stroke-width='0'><line x2='9' fill='none' stroke='red' stroke-width='1'/></g>")
    == "0,0"
}

type Sketchy = List<(u8, u8)> where 2 <= it.size <= 4
type Command = line | arc | curve | move | close

fn is_bent(outline: Outline) -> Bool {
  start = outline[0].point_at(0.0)
  offsets = outline.flat_map(curve => [0.5, 1.0].map(t => curve.point_at(t) - start))
  offsets.any(a => offsets.any(b => a.cross(b) > 1e-6))
}

test "a fill is outlined all the way around, and a stroke just where it goes" (
  points: Sketchy,
  commands: [Command; 4],
) {
  var path = "M5 5", list = ""
  for i, (x, y) in points {
    list.add("{x},{y} ")
    path.add(match commands[i] {
      :line => "L{x} {y}"
      :arc => "A9 7 0 0 1 {x} {y}"
      :curve => "Q1 9 {x} {y}"
      :move => "M{x} {y}"
      :close => "Z"
    })
  }

  shape = each("path d='{path}'", "polyline points='{list}'") + " stroke-linecap='round'"
  stroked = drawing_of("<{shape} fill='none' stroke='red'/>").outlines
  expect drawing_of("<{shape} fill='blue' stroke='red'/>").outlines == stroked

  filled = drawing_of("<{shape} fill='blue'/>").outlines
  bent = stroked.filter(outline => is_bent(outline))
  expect filled.size == bent.size
  for i, outline in filled {
    expect outline[outline.size - 1].point_at(1.0) == outline[0].point_at(0.0)
    expect outline[..bent[i].size] == bent[i] and outline.size <= bent[i].size + 1
  }
}

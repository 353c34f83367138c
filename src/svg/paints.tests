import ./fixtures { drawing_of, starts }

test "a fill that's white or clear adds no line, however that's spelled" {
  fill = each("White", "#ffffffff", "rgb(100%, 100%, 100%)", "rgb(255 255 255)", "rgba(9,9,9,0)")
  expect starts("<circle r='9' fill='{fill}'/>") == ""
}

test "a background isn't framed for having a stroke that isn't a paint" {
  expect starts("<rect width='9' height='9' fill='#fff' stroke='{each("null", "unset", "")}'/>")
    == ""
}

test "currentColor is the color that's inherited" {
  expect starts(
    "<g color='white' fill='currentColor'><circle r='9'/><circle r='1' color='red'/></g>"
  ) == "1,0"
}

table Color  | css: Str {
  white      | "#FFF"
  also_white | "rgb(255, 255, 255)"
  dark       | "hsl(9 50% 20%)"
  clear      | "transparent"
}

test "light-dark() gives what its first color does, wherever it's used" (
  light: Color,
  dark: Color,
) {
  circle = each(
    "<circle r='9' fill='PAINT'/>",
    "<circle r='9' style='fill: none; stroke: PAINT'/>",
    "<g style='color: PAINT'><circle r='9' fill='light-dark(currentColor, red)'/></g>",
  )

  pair = each(
    "light-dark({light.css},{dark.css})",
    "Light-Dark( {light.css} , var(--dark, {dark.css}) )",
    "light-dark(light-dark({light.css}, red), {dark.css})",
  )

  plain = circle.replace("light-dark(currentColor, red)", "currentColor")
  expect drawing_of(circle.replace("PAINT", pair)) == drawing_of(plain.replace("PAINT", light.css))
}

import ./fixtures { drawing_of }

test "an opacity hides a shape just when it isn't above zero" (percent: i8) {
  value = each("{percent}%", "{F64(percent) / 100.0}", "{percent}e-2")
  (name, rest) =
    each(("opacity", ""), ("fill-opacity", ""), ("stroke-opacity", "fill='none' stroke='red'"))
  found = drawing_of(
    "<g {each("{name}='{value}'", "style='{name}: {value}'")}><circle r='9' {rest}/></g>"
  )
  expect found == drawing_of(if percent > 0 { "<circle r='9'/>" } else { "" })
}

const display_words = "block flex flow inline inline-block list-item none table-row visible calc(1)"

// These are all the ways to combine them that Chromium accepts, in any order.
const valid_displays = """
  block flex flow inline inline-block list-item none table-row block+flex block+flow block+list-item
  flex+inline flow+inline flow+list-item inline+list-item block+flow+list-item flow+inline+list-item
  """

test "a display overrules a weaker one just when it's valid" {
  choices = display_words.words().list() + [""]
  words = [0, 1, 2].map(_ => choices[each(0..choices.size)]).filter(word => not word.is_empty())
  shows = valid_displays.words().has(words.sorted().join("+")) and words != ["none"]
  circle = "<circle r='9' display='none' style='display: {words.join("  ").upper_ascii()}'/>"
  expect drawing_of(circle) == drawing_of(if shows { "<circle r='9'/>" } else { "" })
}

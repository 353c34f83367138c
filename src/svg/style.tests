import ./fixtures { drawing_of, starts }

test "an important stroke isn't lost to a later one" {
  expect starts("<line x2='9' style='fill: none; stroke: red !important; stroke: none'/>") == "0,0"
}

// Each property decides whether a shape shows, given the rest of these attributes.
table Switch     | property: Str    | on: Str   | off: Str | rest: Str {
  stroke         | "stroke"         | "red"     | "none"   | "fill='none'"
  fill           | "fill"           | "red"     | "white"  | ""
  color          | "color"          | "red"     | "white"  | "fill='currentColor'"
  stroke_width   | "stroke-width"   | "2px"     | "0"      | "fill='none' stroke='red'"
  stroke_opacity | "stroke-opacity" | ".5"      | "0"      | "fill='none' stroke='red'"
  fill_opacity   | "fill-opacity"   | "50%"     | "0"      | ""
  visibility     | "visibility"     | "visible" | "hidden" | ""
  opacity        | "opacity"        | "1"       | "0"      | ""
  display        | "display"        | "block"   | "none"   | ""
}

type Value = on | off | inherit | unset | empty | nonsense
type Declarations = List<(Value, Bool)> where it.size <= 3

fn Value.spelled(self, switch: Switch) -> Str {
  match self {
    :on => switch.on
    :off => switch.off
    :inherit | :unset => @name
    :empty => ""
    :nonsense => "null"
  }
}

test "the last valid value wins, unless an earlier one is more important" (
  is_parent_on: Bool,
  attribute: Value,
  declarations: Declarations,
) {
  var winner = Value.inherit, is_winner_important = false
  for (value, is_important) in [(attribute, false)] + declarations {
    if value is :empty | :nonsense or (is_winner_important and not is_important) { continue }
    winner = value
    is_winner_important = is_important
  }

  switch = each(Switch.all)
  style = declarations.map(((value, is_important)) => {
    "{switch.property}: {value.spelled(switch)}{if is_important { " ! Important" } else { "" }}"
  })

  parent = "{switch.rest} {switch.property}='{if is_parent_on { switch.on } else { switch.off }}'"
  circle =
    "<circle r='9' {switch.property}='{attribute.spelled(switch)}' style='{style.join(";")}'/>"
  can_overrule_parent = switch is not :opacity | :display
  shows = (winner is :on and can_overrule_parent) or (winner is not :off and is_parent_on)
  expect drawing_of("<g {parent}>{circle}</g>").outlines.size == if shows { 1 } else { 0 }
}

// These go from the weakest to the strongest, and the two classes are equal.
table Source   | selector: Str | rank: Int {
  element      | "circle"      | 1
  first_class  | ".a"          | 2
  second_class | ".b"          | 2
  id           | "#c"          | 3
  list         | "#c, circle"  | 3
  own_style    | ""            | 4
}

type Verdict = visible | hidden | inherit | nonsense
type Verdicts = List<(Source, Verdict, Bool)> where it.size <= 6

test "the strongest valid declaration wins, and the later of two equals" (
  attribute: Verdict,
  declarations: Verdicts,
) {
  var winner = attribute, best_rank = 0, sheets = "", own_style = ""
  for (source, verdict, is_important) in declarations {
    declaration = "visibility: {verdict.name}{if is_important { " !important" } else { "" }};"
    if source is :own_style {
      own_style.add(declaration)
    } else {
      sheets.add("<style>{source.selector} \{{declaration}}</style>")
    }

    rank = source.rank + (if is_important { 10 } else { 0 })
    if verdict is not :nonsense and rank >= best_rank {
      winner = verdict
      best_rank = rank
    }
  }

  parent = each(Verdict.visible, :hidden)
  circle = "<circle r='1' class='b\n a' id='c' visibility='{attribute.name}' style='{own_style}'/>"
  found = drawing_of("<g visibility='{parent.name}'>{circle}</g>{sheets}")
  shows = winner is :visible or (winner is not :hidden and parent is :visible)
  expect found.outlines.is_empty() == not shows and found.warnings.is_empty()
}

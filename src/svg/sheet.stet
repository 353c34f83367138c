// Reads the CSS in a drawing: the simple rules of its style sheets, and its `style` attributes.
import html { Tag }
import html/css_syntax { cut_outside, is_ident_byte, split_outside, strip_comments }

// How a value reaches an element, from the weakest way to the strongest.
type Reach = inheritance | attribute | name | class | id | own_style
type Selector = (Reach, Text)

pub type Declaration {
  pub value: Text,  // in lower case
  is_important: Bool,
  reach: Reach,
  rule_number: Int,
  position: Int,  // within its rule
}

// Of two values for a property, the one with the greater strength wins.
pub type Strength = (Bool, Int, Int, Int)

pub const inherited_strength: Strength = (false, Int(Reach.inheritance), 0, 0)
pub const attribute_strength: Strength = (false, Int(Reach.attribute), 0, 0)

pub fn Declaration.strength(self) -> Strength {
  (@is_important, Int(@reach), @rule_number, @position)
}

// All that one selector or one `style` attribute declares, by property, with the strongest last.
pub type Block = Map<Text, List<Declaration>>

// One declaration and its parts, all in lower case. `given` is all that follows the colon, if any.
data Parsed { whole: Str, property: Str, given: Str?, position: Int }

// Returns the value without any `!important`, and whether it had one.
fn Parsed.value(self) -> (Str, Bool)? {
  given = try @given
  (before_mark, mark) = given.cut_last('!')
  if mark?.trim() == "important" { (before_mark.trim(), true) } else { (given.trim(), false) }
}

fn each_declaration(css: Str, ends: AsciiSet, visit: fn(Parsed)) {
  lowered = css.lower_ascii()
  for position, whole in split_outside(lowered, ends) {
    (property, given) = whole.cut(':')
    visit(Parsed { whole, property: property.trim(), given, position })
  }
}

fn declare(edit block: Block, declarations: Str, reach: Reach, rule_number: Int) {
  each_declaration(declarations, ";", parsed => {
    (value, is_important) = parsed.value() else return
    edit rivals = block.get_or_insert(parsed.property, [])
    place = rivals.partition_point(rival => is_important or not rival.is_important)
    rivals.insert(place, Declaration {
      value,
      is_important,
      reach,
      rule_number,
      position: parsed.position,
    })
  })
}

// All of a drawing's style sheets, as one.
pub type Sheet {
  blocks: Map<Selector, Frozen<Block>> = Map(),
  rule_count: Int = 0,
  pub readonly has_ignored_rules: Bool = false,
}

// Returns the blocks that apply to an element, ending with that of its own `style`.
pub fn Sheet.blocks_for(self, name: Str, tag: Tag) -> List<Frozen<Block>> {
  var selectors: List<Selector> = [(:name, name)]
  for class in (tag.get("class") else "").words() { selectors.push((:class, class)) }
  if tag.get("id") is some(id) { selectors.push((:id, id)) }

  var own: Block = Map()
  if tag.get("style") is some(css) { declare(edit own, strip_comments(css), :own_style, 0) }
  selectors.filter_map(selector => @blocks.get(selector)) + [Frozen.of(own)]
}

fn is_identifier(word: Str) -> Bool {
  first = word.trim_prefix("-").get(0) else return false
  not first.is_digit() and word.bytes.all(byte => is_ident_byte(byte))
}

// Returns none unless it's one element name, one class or one id.
fn parse_selector(text: Str) -> Selector? {
  selector: Selector = match text.get(0) {
    some('.') => (:class, text[1..])
    some('#') => (:id, text[1..])
    // A selector's case matters, but tags are read in lower case. Only these two can show and have
    // capitals.
    else => (:name, if text is "foreignObject" | "flowRoot" { text.lower_ascii() } else { text })
  }

  if is_identifier(selector.1) { selector } else { none }
}

const quotes_and_bracket = ascii_set(`"'(`)

// Escapes aren't decoded, and `all` isn't obeyed, though either could make a shape show. An escape
// in a string, an address or a font's name can't.
fn Parsed.is_obscure(self) -> Bool {
  bare = @whole[..(@whole.find_in(quotes_and_bracket) else @whole.size)]
  @property == "all" or (bare.has('\\') and not @property.contains("font"))
}

// In a url() with no quotes, /* doesn't start a comment, but `strip_comments` takes it for one.
fn has_false_comment(css: Str) -> Bool {
  css.split_text("url(").list()[1..].any(address => {
    address.get(0) is not some('"' | '\'') and address.cut(')').0.contains("/*")
  })
}

fn Sheet.add_rule(edit self, selector_list: Str, declarations: Str) {
  parts = selector_list.split(',').list()
  selectors = parts.filter_map(part => parse_selector(part.trim()))
  has_nested_rule = cut_outside(declarations, "\{").1 is not none
  if selectors.size < parts.size or has_nested_rule {
    @has_ignored_rules = true
    return
  }

  each_declaration(declarations, ";", parsed => {
    if parsed.is_obscure() { @has_ignored_rules = true }
  })

  @rule_count += 1
  rule_number = @rule_count
  for selector in selectors {
    edit shared_block = @blocks.get_or_insert(selector, Frozen.of(Map()))
    shared_block.edit_value(block => declare(edit block, declarations, selector.0, rule_number))
  }
}

const at_rule_stops = ascii_set(";\{")

fn Sheet.add_rules(edit self, css: Str) {
  if has_false_comment(css) { @has_ignored_rules = true }

  rules = strip_comments(css)
  var rest = rules.trim()
  while not rest.is_empty() {
    // Between rules, CSS passes over the two ends of an XML comment.
    if (rest.strip_prefix("<!--") else rest.strip_prefix("-->")) is some(after) {
      rest = after.trim()
      continue
    }

    is_at_rule = rest.starts_with("@")
    if is_at_rule { @has_ignored_rules = true }

    stops: AsciiSet = if is_at_rule { at_rule_stops } else { "\{" }
    (head, some(after_head)) = cut_outside(rest, stops) else return
    if rest[head.size] == ';' {
      rest = after_head.trim()
      continue
    }

    (declarations, after_rule) = cut_outside(after_head, "}")
    @add_rule(head, declarations)
    rest = (after_rule else "").trim()
  }
}

// Returns the text of the element that has just been opened, without its comments and CDATA marks.
fn read_content(text: Str, name: Str, edit tokens: html.Tokenizer) -> Text {
  start = tokens.position
  var end = start
  while tokens.next() is some(token) and token != :end(name) { end = tokens.position }

  // HTML's rules only know CDATA in a plain <svg>, and not in an <svg:svg>.
  var content = ""
  for token in html.tokens("<svg>{text[start..end]}") {
    if token is :text(part) { content.add(part) }
  }

  content
}

// A viewer only applies a sheet if it's CSS, and suits the medium. Sheets with different titles are
// alternatives, of which it takes the first.
fn always_applies(style: Tag, first_title: Str) -> Bool {
  title = style.get("title") else ""
  style.get("media") is none
    and (style.get("type") else "").lower_ascii() is "" | "text/css"
    and (title.is_empty() or title == first_title)
}

fn links_to_sheet(tag: Tag) -> Bool {
  tag.name.split(':').last() == "link"
    and (tag.get("rel") else "").lower_ascii().words().has("stylesheet")
}

// Finds the sheets in an SVG file.
pub fn read(text: Str) -> Sheet {
  var sheet = Sheet {}, tokens = html.tokenizer(text), first_title = ""
  has_html = text.contains("http://www.w3.org/1999/xhtml")
  loop {
    offset = tokens.position
    match tokens.next() else return sheet {
      :start(tag) if tag.name is "style" | "svg:style" => {
        if first_title.is_empty() { first_title = tag.get("title") else "" }
        if not always_applies(tag, first_title) {
          sheet.has_ignored_rules = true
        } else if not tag.is_self_closing {
          sheet.add_rules(read_content(text, tag.name, edit tokens))
        }
      }
      :start(tag) if has_html and tag.name.ends_with(":style") => sheet.has_ignored_rules = true
      :start(tag) if links_to_sheet(tag) => sheet.has_ignored_rules = true
      :comment(_) if text[offset..].starts_with("<?xml-stylesheet") =>
        sheet.has_ignored_rules = true
      else => {}
    }
  }
}

const declaration_ends = ascii_set(";\{}")

// A value counts here whatever mark follows it, even one that isn't `!important`.
fn values_in(css: Str, property: Str) -> List<Text> {
  var values = List<Text>()
  each_declaration(strip_comments(css), declaration_ends, parsed => {
    if parsed.property != property and parsed.property != "all" { return }
    if parsed.value() is some((value, _)) { values.push(value.cut('!').0.trim()) }
  })

  values
}

// Returns every value that an SVG file gives a property, in lower case. That includes those of
// animations, and of rules that are ignored, lose or select nothing.
pub fn values_anywhere(text: Str, property: Str) -> List<Text> {
  var values = List<Text>(), tokens = html.tokenizer(text)
  while tokens.next() is some(token) {
    :start(tag) = token else continue
    is_animation = tag.get("attributename") == property
    for (name, value) in tag.attributes {
      if name == "style" {
        values.append(values_in(value, property))
      } else if name == property or (is_animation and name is "from" | "to" | "values") {
        for part in value.split(';') { values.push(part.trim().lower_ascii()) }
      }
    }

    if tag.name.split(':').last() == "style" and not tag.is_self_closing {
      values.append(values_in(read_content(text, tag.name, edit tokens), property))
    }
  }

  values
}

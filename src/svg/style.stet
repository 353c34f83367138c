// Picks the value that wins, of those that an element's attributes, its `style` and the style
// sheets give a property. What the values mean is in properties.stet and paints.stet.
import html { Tag }
import ./sheet { Block, Sheet, Strength, attribute_strength, inherited_strength }

pub type Style { pub readonly tag: read Tag, blocks: List<Frozen<Block>> }

pub fn Style.new(name: Str, tag: Tag, rules: Sheet) -> Style {
  from tag

  Style { tag, blocks: rules.blocks_for(name, tag) }
}

// Returns whether CSS gives the property a value, as opposed to an attribute.
pub fn Style.declares(self, name: Str) -> Bool { @blocks.any(block => block.value.has(name)) }

pub fn Style.declares_inline(self, name: Str) -> Bool { @blocks.last()?.value.has(name) == true }

pub fn is_inherited(value: Str) -> Bool { value is "inherit" | "unset" | "revert" }

// A viewer takes such a value as valid for any property, since it's only filled in later.
pub fn has_variable(value: Str) -> Bool {
  ["var(", "env(", "attr(", "if("].any(function => value.contains(function))
}

// The strongest of the values that a property has been given.
pub data Winner<T: Owned> {
  value: T? = none,  // none leaves the property to the element's parent
  strength: Strength = inherited_strength,
}

// Returns whether any value was valid, even if it's only `inherit`.
pub fn Winner.is_given(self) -> Bool { @strength > inherited_strength }

// Returns whether the value is valid. As in a viewer, one that isn't can't win.
fn Winner.offer(edit self, given: Str, strength: Strength, parse: fn(Str) -> T?) -> Bool {
  if given.is_empty() { return false }

  value = if is_inherited(given) { none } else { some(parse(given) else return false) }
  if strength > @strength {
    @value = value
    @strength = strength
  }

  true
}

pub fn do_nothing(_given: Str, _strength: Strength) {}

// Leaves out the attribute. Here and below, `parse` gets each value in lower case, and returns none
// if it isn't valid. `pass_over` is told of every such value that would have won, and maybe others.
pub fn Style.winner_in_css<T: Owned>(
  self,
  name: Str,
  parse: fn(Str) -> T?,
  pass_over: fn(Str, Strength) = do_nothing,
) -> Winner<T> {
  var winner = Winner<T> {}
  for block in @blocks {
    rivals = block.value.get(name) else continue
    for rival in reverse rivals {
      if winner.offer(rival.value, rival.strength(), parse) { break }
      pass_over(rival.value, rival.strength())
    }
  }

  winner
}

fn Style.winner<T: Owned>(
  self,
  name: Str,
  parse: fn(Str) -> T?,
  pass_over: fn(Str, Strength) = do_nothing,
) -> Winner<T> {
  var winner = @winner_in_css(name, parse, pass_over)
  if @tag.get(name) is some(attribute) and not winner.is_given() {
    given = attribute.trim().lower_ascii()
    if not winner.offer(given, attribute_strength, parse) { pass_over(given, attribute_strength) }
  }

  winner
}

// Returns none if the property is left to the element's parent.
pub fn Style.strongest<T: Owned>(self, name: Str, parse: fn(Str) -> T?) -> T? {
  @winner(name, parse).value
}

// What a property is taken to be. That's a guess if only a viewer could work out its value.
pub data Reading<T> { value: T, is_guess: Bool = false }

pub fn known<T>(take value: T) -> Reading<T> { Reading { value } }

pub fn guessed<T>(take value: T) -> Reading<T> { Reading { value, is_guess: true } }

// Reads a property that's on or off. The guess for a variable is that it changes nothing.
pub fn Style.switch(
  self,
  name: Str,
  inherited: Reading<Bool>,
  parse: fn(Str) -> Bool?,
) -> Reading<Bool> {
  var strongest_variable = inherited_strength
  winner = @winner(name, parse, (given, strength) => {
    if strength > strongest_variable and has_variable(given) { strongest_variable = strength }
  })

  reading = winner.value.map(value => known(value)) else inherited
  if strongest_variable > winner.strength { guessed(reading.value) } else { reading }
}

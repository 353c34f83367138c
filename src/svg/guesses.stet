// Tells whether a value that isn't worked out, such as var(), decides if a line is in the puzzle.
import ../curves { Outline }
import ./looks { Look }
import ./style { Reading, guessed, known }

// The guesses about one shape. `at_most` is how it looks if they all turn out to show ink.
pub type Guesses { at_most: Look }

fn true_if_guessed(reading: Reading<Bool>) -> Reading<Bool> {
  if reading.is_guess { guessed(true) } else { reading }
}

fn is_whole_shape_guessed(look: Look) -> Bool { look.may_be_hidden or look.is_visible.is_guess }

fn has_guess(look: Look) -> Bool {
  is_whole_shape_guessed(look)
    or look.shown_stroke().is_guess
    or look.shown_fill() == guessed(:ink)
    or look.has_cap.is_guess
}

// Returns none if no guess could matter, whatever the shape's outlines are.
pub fn Guesses.about(look: Look) -> Guesses? {
  // Every other guess is already that the ink shows.
  at_most = Look {
    ..look,
    is_visible: true_if_guessed(look.is_visible),
    has_cap: true_if_guessed(look.has_cap),
  }

  if has_guess(at_most) and at_most.shows_ink() { Guesses { at_most } } else { none }
}

fn is_paint_guessed(look: Look, outline: Outline) -> Bool {
  (stroke, fill) = (look.shown_stroke(), look.shown_fill())
  match curves.form_of(outline) {
    :dot => stroke.is_guess or look.has_cap.is_guess
    // A stroke that's plainly dark shows, whatever the fill is.
    :bent if fill == guessed(:ink) => stroke != known(:ink) or look.is_stroke_assumed
    // A dark fill shows anyway, but the stroke decides whether an open path gets its last side.
    :bent if fill == known(:ink) => stroke.is_guess and curves.closed(outline) != outline
    :bent | :straight => stroke.is_guess
  }
}

// Returns whether a guess decides if some subpath of the shape belongs in the puzzle.
pub fn Guesses.decide_any(self, outlines: [Outline]) -> Bool {
  outlines.any(outline => {
    is_guessed = is_whole_shape_guessed(@at_most) or is_paint_guessed(@at_most, outline)
    is_guessed and @at_most.mark(outline).is_seen()
  })
}

// The ways that the puzzle may differ from what a viewer shows, and what the teacher is told.

pub type Warning =
  | style_sheets
  | xml_entities
  | xml_defaults
  | ignored_element(name: Text)
  | ignored_property(name: Text)
  | ignored_prefix(Text)
  | geometry_in_style(name: Text)
  | guessed_values
  | white_lines
  | white_shapes
  | covered_lines
  | partly_off_page
  | wholly_off_page
  | unpainted_marks

pub fn Warning.message(self) -> Text {
  difference: Text = match self {
    :style_sheets => "style sheets are ignored"
    :xml_entities => "XML entities are ignored"
    :xml_defaults => "XML defaults are ignored"
    :ignored_element(name) => "<{name}> is ignored"
    :ignored_property(name) => "{name} is ignored"
    :ignored_prefix(prefix) => "whatever has the prefix {prefix}: is ignored"
    :geometry_in_style(name) => "{name} in a style is ignored"
    :guessed_values => "values such as var() and url() are taken to show ink"
    :white_lines => "white lines are drawn in black"
    :white_shapes => "white shapes on top of others are ignored"
    :covered_lines => "lines that a filled shape covers are kept"
    :partly_off_page => "ink that lies off the page is kept"
    :wholly_off_page => "ink that lies wholly off the page is left out"
    :unpainted_marks => "marks that a viewer doesn't paint are left out"
  }

  "{difference}, so check the answer page"
}

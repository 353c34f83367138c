// Everything that reads an element fails with the scanner's error, so that one place can report it.
import scan { ParseError }

// Returns that error for a mistake that no scanner found. Its position is never shown, since the
// teacher is told the element's line instead.
pub fn refusal(message: Str) -> ParseError { ParseError { message, offset: 0, line: 1, column: 1 } }

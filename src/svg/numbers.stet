// Numbers as SVG's attributes spell them.
import scan { Scanner }
import vectors { vec2 }
import ../curves { Vector }

pub const separators = ascii_set(" \t\r\n,")
pub const unit_letters = ascii_set_where(c => c is 'a'..='z' | '%')
const digits = ascii_set("0123456789")

// Skips spaces and commas, and returns whether anything is left.
pub fn has_more(edit scanner: Scanner) -> Bool {
  scanner.skip_while(separators)
  not scanner.is_at_end()
}

// A number ends as soon as it has to, so "1.5.5-2" is three of them.
pub fn read_number(edit scanner: Scanner) -> F64 {
  scanner.skip_while(separators)
  start = scanner.offset()
  _ = scanner.eat("-") or scanner.eat("+")
  scanner.skip_while(digits)
  if scanner.eat(".") { scanner.skip_while(digits) }
  if scanner.eat("e") or scanner.eat("E") {
    _ = scanner.eat("-") or scanner.eat("+")
    scanner.skip_while(digits)
  }

  scanner.text_since(start).to_float() else fail scanner.error("expected a number")
}

pub fn read_pair(edit scanner: Scanner) -> Vector {
  x = read_number(edit scanner)
  vec2(x, read_number(edit scanner))
}

// A flag is one digit, which may have the next number right behind it.
pub fn read_flag(edit scanner: Scanner) -> Bool {
  scanner.skip_while(separators)
  if scanner.eat("1") { return true }
  if scanner.eat("0") { return false }
  fail scanner.error("expected 0 or 1 for an arc's flag")
}

pub fn starts_with_number(text: Str) -> Bool { text.get(0) is some('0'..='9' | '.' | '+' | '-') }

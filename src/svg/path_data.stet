// Reads the `d` attribute of an SVG path (SVG 2, section 9.3).
import scan { Scanner }
import vectors { vec2 }
import ../curves { Curve, Outline, Vector }
import ./numbers { has_more, read_flag, read_number, read_pair }

// The last control point of the previous curve, which S and T mirror.
type Control = absent | cubic(Vector) | quadratic(Vector)

type Pen {
  at: Vector = vec2(0.0, 0.0),
  start: Vector = vec2(0.0, 0.0),  // where Z goes back to
  control: Control = :absent,
  unfinished: List<Curve> = [],
  outlines: List<Outline> = [],
}

fn Pen.lift(edit self) {
  if not @unfinished.is_empty() { @outlines.push(replace(edit @unfinished, [])) }
}

fn Pen.draw(edit self, take curve: Curve) {
  @at = curve.point_at(1.0)
  @unfinished.push(curve)
}

fn Pen.draw_cubic(edit self, first: Vector, second: Vector, to: Vector) {
  @draw(:bezier(@at, first, second, to))
  @control = :cubic(second)
}

fn Pen.draw_quadratic(edit self, control: Vector, to: Vector) {
  @draw(:bezier(@at, @at.mix(control, 2.0 / 3.0), to.mix(control, 2.0 / 3.0), to))
  @control = :quadratic(control)
}

// Reads one set of numbers for the command, and obeys it.
fn Pen.obey(edit self, command: Char, edit scanner: Scanner) {
  origin = if command is 'a'..='z' { @at } else { vec2(0.0, 0.0) }
  previous = replace(edit @control, :absent)
  match command.lower_ascii() {
    'm' => {
      @lift()
      @at = origin + read_pair(edit scanner)
      @start = @at
    }
    'z' => {
      @draw(:line(@at, @start))
      @lift()
    }
    'l' => @draw(:line(@at, origin + read_pair(edit scanner)))
    'h' => @draw(:line(@at, vec2(origin.x + read_number(edit scanner), @at.y)))
    'v' => @draw(:line(@at, vec2(@at.x, origin.y + read_number(edit scanner))))
    'a' => {
      radii = read_pair(edit scanner)
      tilt = read_number(edit scanner)
      is_large = read_flag(edit scanner)
      is_clockwise = read_flag(edit scanner)
      to = origin + read_pair(edit scanner)
      @draw(curves.arc_between(@at, to, radii, tilt, is_large, is_clockwise))
    }
    'c' => {
      first = origin + read_pair(edit scanner)
      second = origin + read_pair(edit scanner)
      @draw_cubic(first, second, origin + read_pair(edit scanner))
    }
    's' => {
      first = if previous is :cubic(control) { @at * 2.0 - control } else { @at }
      second = origin + read_pair(edit scanner)
      @draw_cubic(first, second, origin + read_pair(edit scanner))
    }
    'q' => {
      control = origin + read_pair(edit scanner)
      @draw_quadratic(control, origin + read_pair(edit scanner))
    }
    't' => {
      mirrored = if previous is :quadratic(control) { @at * 2.0 - control } else { @at }
      @draw_quadratic(mirrored, origin + read_pair(edit scanner))
    }
    else => fail scanner.error("{command} isn't a path command")
  }
}

fn eat_command(edit scanner: Scanner) -> Char? {
  next = try scanner.peek_byte()
  if not next.is_letter() { return none }
  _ = scanner.next()
  Char(next)
}

// Returns the command that's meant by more numbers with no letter before them.
table implied_after(command: Char) -> Char? {
  'M'        => 'L'
  'm'        => 'l'
  'Z' or 'z' => none
  else       => command
}

pub fn read(text: Str) -> List<Outline> {
  var scanner = scan.new(text), pen = Pen {}
  if has_more(edit scanner) and scanner.peek() is not some('M' | 'm') {
    fail scanner.error("a path has to start with M")
  }

  var implied: Char? = none
  while has_more(edit scanner) {
    command = eat_command(edit scanner) else implied else fail scanner.error("expected a command")
    pen.obey(command, edit scanner)
    implied = implied_after(command)
  }

  pen.lift()
  pen.outlines
}

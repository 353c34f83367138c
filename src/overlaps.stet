// Removes ink that lies on top of other ink. A pupil sees and copies it just once, so it mustn't be
// measured twice.
import ./grid { Point }
import ./tiles { Stroke }

// A straight line, whose `low` end is its left one, or its top if it's upright.
data Stretch { low: Point, high: Point, is_backward: Bool }

// The endless line that a stretch is part of.
data Course { across: Int, down: Int, offset: Int }

fn is_before(a: Point, b: Point) -> Bool { (a.x, a.y) < (b.x, b.y) }

fn stretch_between(from: Point, to: Point) -> Stretch {
  if is_before(to, from) {
    Stretch { low: to, high: from, is_backward: true }
  } else {
    Stretch { low: from, high: to, is_backward: false }
  }
}

// Returns none for a dot.
fn Stretch.course(self) -> Course? {
  steps = (@high.x - @low.x).gcd(@high.y - @low.y)
  if steps == 0 { return none }

  (across, down) = ((@high.x - @low.x) / steps, (@high.y - @low.y) / steps)
  Course { across, down, offset: @low.x * down - @low.y * across }
}

// Returns what's left of each stretch. Each course is followed from left to right, and a stretch
// keeps just the part that's beyond the ink so far.
fn trim(stretches: [Stretch]) -> List<Stretch?> {
  order = List.filled_by(stretches.size, i => i).sorted_by(i => {
    Stretch { low, high, .. } = stretches[i]
    (low.x, low.y, -high.x, -high.y)
  })

  var left: List<Stretch?> = List.filled(stretches.size, none), inked_to = Map<Course, Point>()
  for i in order {
    var stretch = stretches[i]
    if stretch.course() is some(course) {
      edit reach = inked_to.get_or_insert(course, stretch.low)
      if not is_before(reach, stretch.high) { continue }
      if is_before(stretch.low, reach) { stretch.low = reach }
      reach = stretch.high
    }

    left[i] = stretch
  }

  left
}

// The lines that are left keep their order and their direction.
pub fn remove(strokes: [Stroke]) -> List<Stroke> {
  stretches = strokes.flat_map(stroke => {
    List.filled_by(stroke.size - 1, i => stretch_between(stroke[i], stroke[i + 1]))
  })

  var joined = List<Stroke>()
  for left in trim(stretches) {
    Stretch { low, high, is_backward } = left else continue
    (from, to) = if is_backward { (high, low) } else { (low, high) }
    if joined.last()?.last() == from {
      joined[joined.size - 1].push(to)
    } else {
      joined.push([from, to])
    }
  }

  joined
}

// Lemmas for the proof that the cuts stay close to their line.
part of grid

proof fn product_bound(a: Int, limit: Int, factor: Int) {
  require a.abs() <= limit

  claim (a * factor).abs() <= limit * factor.abs()
}

proof fn weighted_mean(mean: Int, a: Int, b: Int, part: Int, whole: Int, limit: Int, slack: Int) {
  require 0 <= part < whole, a.abs() <= limit, b.abs() <= limit
  require (mean * whole - a * (whole - part) - b * part).abs() <= slack * whole

  claim mean.abs() <= limit + slack
}

// A cut that's exact but for its rounding is hardly further from a line than its two ends are.
proof fn cut_stays_close(
  cut: Point,
  a: Point,
  b: Point,
  part: Int,
  whole: Int,
  start: Point,
  to: Point,
) {
  spec x_error = (cut.x - a.x) * whole - (b.x - a.x) * part
  spec y_error = (cut.y - a.y) * whole - (b.y - a.y) * part
  spec slack = (if x_error == 0 { 0 } else { (to.y - start.y).abs() })
    + (if y_error == 0 { 0 } else { (to.x - start.x).abs() })
  spec limit = max(sideways(a, start, to).abs(), sideways(b, start, to).abs())

  require 0 <= part < whole, x_error.abs() < whole, y_error.abs() < whole

  claim sideways(cut, start, to).abs() <= limit + slack

  // But for the rounding, the cut's distance is a weighted mean of the two ends' distances.
  prove sideways(cut, start, to) * whole
      - sideways(a, start, to) * (whole - part)
      - sideways(b, start, to) * part
    == x_error * (to.y - start.y) - y_error * (to.x - start.x)
  product_bound(x_error, whole, to.y - start.y)
  product_bound(y_error, whole, to.x - start.x)
  weighted_mean(
    sideways(cut, start, to),
    sideways(a, start, to),
    sideways(b, start, to),
    part,
    whole,
    limit,
    slack,
  )
}

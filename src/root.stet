// Solves one equation in one unknown.

// After this many secant steps, the search only halves its range, which always ends it.
const secant_steps = 12

// Returns a point within `tolerance` of where `f` crosses zero, or as near as floats can get. `f`
// has to be falling, not negative at `low`, and not positive at `high`. A good guess saves calls.
// If `f` returns NaN, so does this.
pub fn find(low: F64, high: F64, guess: F64, tolerance: F64, f: fn(F64) -> F64) -> F64 {
  claim if low <= high { result.is_nan() or low <= result <= high }

  var left = low, right = high
  var next = guess, steps = 0
  var previous: (F64, F64)? = none
  while right - left > tolerance {
    invariant if low <= high { low <= left <= right <= high }

    x = if steps < secant_steps and left < next < right { next } else { (left + right) / 2.0 }
    if not (left < x < right) { break }

    y = f(x)
    if y.is_nan() { return y }
    if y == 0.0 { return x }
    if y > 0.0 { left = x } else { right = x }

    // A step of at least half the tolerance ends up past the root, and so closes the range.
    distance = if previous is some((x0, y0)) { (y * (x - x0) / (y - y0)).abs() } else { 0.0 }
    next = x + distance.max_ignoring_nan(tolerance / 2.0).copysign(y)
    previous = (x, y)
    steps += 1
  }

  left
}

test "finds the root from any guess" {
  guess = each(-5.0, 0.0, 1.0, 1.41421356, 9.9, 1e30, F64.nan())
  expect find(0.0, 10.0, guess, 1e-9, x => 2.0 - x * x).is_near(2.0.sqrt(), 1e-9)
}

test "a close guess takes few calls" {
  var calls = 0
  _ = find(0.0, 10.0, 1.414, 1e-9, x => {
    calls += 1
    2.0 - x * x
  })

  expect calls <= 6
}

test "a cliff, which gives a secant nothing to follow, is still found" {
  expect find(-1e6, 1e6, 0.0, 1e-9, x => if x < 3.0 { 1e-9 } else { -1e9 }).is_near(3.0, 1e-9)
}

test "a root at either end is found" {
  expect find(0.0, 1.0, 0.5, 1e-9, x => -x).is_near(0.0, 1e-9)
  expect find(0.0, 1.0, 0.5, 1e-9, x => 1.0 - x).is_near(1.0, 1e-9)
}

test "the search ends when the tolerance is finer than floats, or the function is broken" {
  expect find(0.0, 10.0, 1.0, 0.0, x => 2.0 - x * x).is_near(2.0.sqrt(), 1e-15)
  expect find(0.0, 10.0, 1.0, 1e-9, _ => F64.nan()).is_nan()
}

import math { pi }

// The share of its water that a sphere with a dry skin still holds (Crank, The Mathematics of
// Diffusion, equation 6.20).
fn exact_share_left(fourier: F64) -> F64 {
  var sum = 0.0
  for n in 1..=1000 {
    wave = (F64(n) * pi).powi(2)
    sum += 6.0 / wave * (-wave * fourier).exp()
  }

  sum
}

test "drying follows the exact solution for a sphere" {
  fourier = each(0.001, 0.01, 0.05, 0.1, 0.3)
  var shells = Shells.uniform(1.0)
  for _ in 0..2000 {
    _ = shells.step(fourier / 2000.0, skin => skin.greatest_loss())
  }

  expect shells.mean().is_near(exact_share_left(fourier), 0.001)
}

test "a sealed fruit evens out, and keeps its water" {
  var shells = Shells.uniform(1.0)
  loss = shells.step(0.05, skin => skin.greatest_loss())
  for _ in 0..100 { _ = shells.step(0.1, _ => 0.0) }
  expect shells.moisture.all(moisture => moisture.is_near(1.0 - loss, 1e-9))
}

type Exponent = Int where -12 <= it <= 12
type Percent = Int where 0 <= it <= 100

test "at any step length, just the chosen water leaves, and no shell goes below dry" (
  steps: List<(Exponent, Percent)>,
) {
  expect_sound_steps(steps)
}

test "rounding stays small over a long run of sealed steps" {
  expect_sound_steps(List.filled(2000, (Exponent(each(-11, -10, 8)), Percent(0))))
}

fn expect_sound_steps(steps: [(Exponent, Percent)]) {
  var shells = Shells.uniform(3.0)
  for done, (exponent, percent) in steps {
    before = shells.mean()
    loss = shells.step(10.0.powi(exponent), skin => skin.greatest_loss() * F64(percent) / 100.0)
    expect shells.mean().is_near(before - loss, 1e-13)

    // A step can round a shell up by about 4e-15, and that adds up.
    ceiling = 3.0 + max(1e-13, 1e-14 * F64(done + 1))
    expect shells.moisture.all(moisture => -1e-13 <= moisture <= ceiling)
  }
}

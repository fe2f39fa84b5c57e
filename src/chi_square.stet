// The chi-square distribution, for any number of repeats.

pub type Degrees = Int where it >= 1

// Returns the value that chance exceeds one time in twenty.
pub fn limit_at_5_percent(degrees: Degrees) -> F64 {
  // The limit lies above the mean, and less than three standard deviations from it.
  mean = F64(degrees)
  var low = mean, high = mean + 3.0 * (2.0 * mean).sqrt()
  for _ in 0..60 {
    middle = (low + high) / 2.0
    if chance_below(middle, degrees) < 0.95 { low = middle } else { high = middle }
  }

  high
}

// This is the power series of the regularized lower incomplete gamma function.
fn chance_below(value: F64, degrees: Degrees) -> F64 {
  shape = F64(degrees) / 2.0
  half = value / 2.0
  var term = 1.0, sum = 1.0, divisor = shape
  while term > sum * F64.epsilon() {
    divisor += 1.0
    term *= half / divisor
    sum += term
  }

  sum * (shape * half.ln() - half - (shape + 1.0).ln_gamma()).exp()
}

test "the limits match the published table" {
  (degrees, published) = each(
    (1, "3.841"),
    (2, "5.991"),
    (3, "7.815"),
    (4, "9.488"),
    (10, "18.307"),
    (30, "43.773"),
    (100, "124.342"),
    (1000, "1074.679"),
  )
  expect limit_at_5_percent(degrees).to_fixed(3) == published
}

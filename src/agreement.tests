import ./measurement { Age, Uncertainty }

fn repeats_of(values: [(Age, Uncertainty)]) -> List<Measurement> {
  values.map(((age, uncertainty)) => Measurement { code: "A", age, uncertainty })
}

fn Estimate.summary(self) -> Text { "{@age.to_fixed(1)} ± {@sigma.to_fixed(1)}" }

test "a single measurement stands as it is" {
  expect assess(repeats_of([(2450, 30)]), none) is :single(estimate)
    and estimate.summary() == "2450.0 ± 30.0"
}

// Damon et al. (1989) give 689 ± 16 and a chi-square of 6.4 for these three laboratories.
test "the Turin Shroud's three dates fail, as published" {
  shroud = repeats_of([(646, 31), (750, 30), (676, 24)])
  :failed(outcome) = assess(shroud, none) else panic("they didn't fail")
  expect outcome.statistic.to_fixed(1) == "6.4" and outcome.degrees == 2
  expect weighted_mean(shroud).summary() == "689.1 ± 16.0"
}

test "the more precise measurement counts for more" {
  repeats = repeats_of([(1000, 30), (1050, 40)])
  :passed(outcome, estimate) = assess(repeats, none) else panic("they didn't pass")
  expect estimate.summary() == "1018.0 ± 24.0" and outcome.statistic.to_fixed(2) == "1.00"
}

test "two measurements agree up to 1.96 times the uncertainty of their difference" {
  expect assess(repeats_of([(1000, 300), (1979, 400)]), none) is :passed(_, _)
  expect assess(repeats_of([(1000, 300), (1980, 400)]), none) is :failed(_)
}

test "an override widens the uncertainty to match the scatter" {
  agreement = assess(repeats_of([(1000, 10), (1200, 10)]), "asked")
  expect agreement is :overridden(_, estimate, "asked") and estimate.summary() == "1100.0 ± 100.0"
}

test "the statistic equals its pairwise form" (values: List<(Age, Uncertainty)>) {
  if values.size < 2 { return }
  var pairs = 0.0, total = 0.0
  for at, (age, sigma) in values {
    total += 1.0 / F64(sigma * sigma)
    for (other_age, other_sigma) in values[..at] {
      pairs += (F64(age - other_age) / F64(sigma * other_sigma)).powi(2)
    }
  }

  expected = pairs / total
  expect (test_repeats(repeats_of(values)).statistic - expected).abs() <= 1e-9 * (1.0 + expected)
}

test "a combined age lies among its measurements" (values: List<(Age, Uncertainty)>) {
  estimate = assess(repeats_of(values), "asked").estimate() else return
  expect values.any(((age, _)) => F64(age) <= estimate.age + 1e-6)
  expect values.any(((age, _)) => F64(age) >= estimate.age - 1e-6)
}

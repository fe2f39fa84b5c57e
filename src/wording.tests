import ./chi_square
import ./fixtures { straight }

test "a range is open at each end of the curve that it reaches" {
  (first, last, words) = each(
    (951, 1949, "cal AD 951–1949"),
    (950, 1949, "cal AD 950–1949 or earlier"),
    (951, 1950, "cal AD 951–1950 or later"),
    (950, 1950, "cal AD 950–1950 or beyond"),
  )
  expect range(Range { first, last }, straight()) == words
}

test "rounding calls no range impossible or certain" {
  (weight, small, large) = each((4, "<0.1%", ">99.9%"), (6, "0.1%", "99.9%"))
  distribution = Distribution.new(1, [weight, 10_000 - weight])
  expect chance(Range { first: 1, last: 1 }, distribution) == small
  expect chance(Range { first: 2, last: 2 }, distribution) == large
}

test "an incomplete result names the end that it runs off" {
  (may_be_older, may_be_younger, words) = each(
    (true, false, "The age is off the curve, older than AD 950, where the curve ends."),
    (false, true, "The age is off the curve, younger than AD 1950, where the curve ends."),
    (true, true, "The age is off the curve, beyond either end of the curve."),
  )
  expect overrun(Calibration { dates: none, may_be_older, may_be_younger }, straight()) == words
}

test "a statistic's line is true as it's printed, however close the test was" (degrees: u8) {
  limit = chi_square.limit_at_5_percent(1 + Int(degrees))
  value = limit + each(-1.0, 0.0, 1.0) * 0.1.powi(each(0..13))
  outcome = Test { statistic: value, limit, degrees: 1 + Int(degrees), deviations: [] }
  line = statistic(outcome)
  expect line.cut(',').0.words().list() is ["T", "=", left, relation, right]
    and (left.to_float(), right.to_float()) is (some(shown), some(shown_limit))
    and (shown - value).abs() <= 0.005
    and (shown_limit - limit).abs() <= 0.005
    and relation == (if shown > shown_limit { ">" } else { "≤" })
    and (shown > shown_limit) == (value > limit)
}

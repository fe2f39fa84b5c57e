// Ward and Wilson's (1978) test of whether repeats agree, and the one age that they combine into.
import ./chi_square
import ./measurement { Measurement }
import ./phrase { Phrase }

// A radiocarbon age and its standard deviation.
pub data Estimate { age: F64, sigma: F64 }

pub data Test {
  statistic: F64,
  limit: F64,
  degrees: Int,
  // How many of its own uncertainties each repeat lies above their mean.
  deviations: List<F64>,
}

pub type Agreement =
  | no_measurements
  | single(Estimate)
  | passed(Test, Estimate)
  | failed(Test)
  // They failed, and were averaged anyway for this reason.
  | overridden(Test, Estimate, Phrase)

pub fn Agreement.estimate(self) -> Estimate? {
  match self {
    :single(estimate) | :passed(_, estimate) | :overridden(_, estimate, _) => estimate
    :no_measurements | :failed(_) => none
  }
}

// Returns the test, if there were enough repeats for one.
pub fn Agreement.outcome(self) -> Test? {
  match self {
    :passed(outcome, _) | :failed(outcome) | :overridden(outcome, _, _) => outcome
    :no_measurements | :single(_) => none
  }
}

pub fn assess(repeats: [Measurement], override: Phrase?) -> Agreement {
  claim (result is :no_measurements) == (repeats.size == 0)
  claim (result is :single(_)) == (repeats.size == 1)
  claim if repeats.size >= 2 { (result is :passed(_, _)) == test_repeats(repeats).passes() }
  claim if result is :passed(outcome, _) { outcome.statistic <= outcome.limit }

  // Repeats that fail give an age only if there's a reason, and the result then carries it.
  claim if repeats.size >= 2 and not test_repeats(repeats).passes() {
    if override is some(given) {
      result is :overridden(_, _, reason) and reason == given
    } else {
      result.estimate() is none
    }
  }

  if repeats.is_empty() { return :no_measurements }
  mean = weighted_mean(repeats)
  if repeats.size == 1 { return :single(mean) }

  outcome = test_repeats(repeats)
  if outcome.passes() { return :passed(outcome, mean) }
  reason = override else return :failed(outcome)
  :overridden(outcome, Estimate { ..mean, sigma: mean.sigma * outcome.scatter() }, reason)
}

pub fn Test.passes(self) -> Bool { @statistic <= @limit }

// How many times wider the repeats are spread than their uncertainties predict: the Birge ratio.
pub fn Test.scatter(self) -> F64 { (@statistic / F64(@degrees)).sqrt() }

fn test_repeats(repeats: [Measurement]) -> Test {
  require repeats.size >= 2

  mean = weighted_mean(repeats)
  deviations = repeats.map(repeat => (F64(repeat.age) - mean.age) / F64(repeat.uncertainty))
  degrees = repeats.size - 1
  Test {
    statistic: deviations.sum(deviation => deviation * deviation),
    limit: chi_square.limit_at_5_percent(degrees),
    degrees,
    deviations,
  }
}

fn weighted_mean(repeats: [Measurement]) -> Estimate {
  require not repeats.is_empty()

  total = repeats.sum(repeat => weight(repeat))
  age = repeats.sum(repeat => F64(repeat.age) * weight(repeat)) / total
  Estimate { age, sigma: 1.0 / total.sqrt() }
}

fn weight(repeat: Measurement) -> F64 { 1.0 / F64(repeat.uncertainty).powi(2) }

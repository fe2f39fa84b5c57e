// The words for a result, which the screen and the certificate share.
import ./agreement { Agreement, Estimate, Test }
import ./calendar
import ./calibration { Calibration }
import ./curve { Curve }
import ./ranges { Distribution, Range }

pub fn age(estimate: Estimate) -> Text {
  "{one_place(estimate.age)} ± {one_place(estimate.sigma)} BP"
}

pub table verdict(found: Agreement) -> Str {
  :no_measurements     => "No measurements in use"
  :single(_)           => "One measurement, so agreement is untested"
  :passed(_, _)        => "The repeats agree"
  :failed(_)           => "FAILED: the repeats disagree, and are not averaged"
  :overridden(_, _, _) => "FAILED: the repeats disagree, but were averaged anyway"
}

pub fn statistic(outcome: Test) -> Text {
  relation = if outcome.passes() { "≤" } else { ">" }

  // A narrow failure gets as many places as it takes to show.
  for places in 2..=17 {
    (value, limit) = (outcome.statistic.to_fixed(places), outcome.limit.to_fixed(places))
    if outcome.passes() or value != limit {
      return "T = {value} {relation} {limit}, df {outcome.degrees}"
    }
  }

  panic("different floats above 1 differ within 17 places")
}

pub spec fn range_words(span: Range, reference: Curve) -> [u8] {
  years = calendar.span_words(span.first, span.last)
  reaches_oldest = span.first <= reference.first_year
  reaches_youngest = span.last - reference.first_year >= reference.points.size - 1
  if reaches_oldest and reaches_youngest { return years + " or beyond" }
  if reaches_oldest { return years + " or earlier" }
  if reaches_youngest { years + " or later" } else { years }
}

// A range that reaches an end of the curve may really go on past it.
pub fn range(span: Range, reference: Curve) -> Text {
  claim result == range_words(span, reference)

  open_end = match (span.first <= reference.first_year, span.last >= reference.last_year()) {
    (true, true) => " or beyond"
    (true, false) => " or earlier"
    (false, true) => " or later"
    (false, false) => ""
  }

  calendar.span_text(span.first, span.last) + open_end
}

// Nothing is called impossible or certain just because of rounding.
pub fn chance(span: Range, distribution: Distribution) -> Text {
  match (100.0 * distribution.probability(span)).to_fixed(1) {
    "0.0" => "<0.1%"
    "100.0" => ">99.9%"
    percent => "{percent}%"
  }
}

// Says why a result is incomplete, or returns none if it isn't.
pub fn overrun(found: Calibration, reference: Curve) -> Text? {
  claim (result is not none) == found.is_incomplete()

  first = calendar.year_text(reference.first_year)
  last = calendar.year_text(reference.last_year())
  lead = if found.dates is none { "The age is off the curve," } else { "The sample may be" }
  match (found.may_be_older, found.may_be_younger) {
    (true, true) => "{lead} beyond either end of the curve."
    (true, false) => "{lead} older than {first}, where the curve ends."
    (false, true) => "{lead} younger than {last}, where the curve ends."
    (false, false) => none
  }
}

// Rounding first keeps a small negative age from being written as -0.
fn one_place(years: F64) -> Text { years.round_to(1).to_fixed(1).trim_suffix(".0") }

// What a certificate has to say, line by line. This is only for claims. It repeats the code's words
// on purpose, so that one slip can't change both.
part of certificate

// Whether the form can be certified, and this page is its certificate.
pub spec fn is_for(page: [Text], filled: Form, issued: Date) -> Bool {
  opaque
  filled.sample is not none
    and filled.outcome.agreement.estimate() is not none
    and page == page_for(filled, issued)
}

spec fn page_for(filled: Form, issued: Date) -> [[u8]] {
  ["RADIOCARBON DATING CERTIFICATE", ""]
    + warning_rows(filled)
    + ["Sample: {filled.sample else ""}", "Issued: {issued} (UTC)"]
    + ["", "Calendar ranges"]
    + indented_rows(calendar_rows(filled))
    + ["", "Measurements used"]
    + indented_rows(used_rows(filled.measurements))
    + ["", "Measurements excluded"]
    + indented_rows(excluded_rows(filled.measurements))
    + ["", "Agreement (Ward and Wilson's test, at 5%)"]
    + indented_rows(agreement_rows(filled.outcome.agreement))
    + ["", "Curve"]
    + indented_rows(curve_rows(filled.curve.value))
}

spec fn indented_rows(rows: [[u8]]) -> [[u8]] { rows.map(row => "  " + row) }

spec fn row_if(is_wanted: Bool, row: [u8]) -> [[u8]] {
  if is_wanted { [row] } else { [] }
}

spec fn warning_rows(filled: Form) -> [[u8]] {
  is_incomplete =
    filled.outcome.calibration is some(found) and (found.may_be_older or found.may_be_younger)
  is_overridden = filled.outcome.agreement is :overridden(_, _, _)
  is_made_up = filled.curve.origin is :made_up
  row_if(is_incomplete, "*** INCOMPLETE: this result runs off the end of the curve ***")
    + row_if(is_overridden, "*** FAILED AGREEMENT TEST: the measurements were averaged anyway ***")
    + row_if(is_made_up, "*** MADE-UP CURVE: these are not real dates ***")
    + row_if(is_incomplete or is_overridden or is_made_up, "")
}

spec fn calendar_rows(filled: Form) -> [[u8]] {
  found = filled.outcome.calibration else return []
  why = wording.overrun(found, filled.curve.value)
  opening = row_if(why is not none, "INCOMPLETE. {why else ""}")
  dates = found.dates else return opening + ["No range can be given."]
  opening
    + row_if(why is not none, "The percentages count only the years on the curve.")
    + ["At least 95.4% probability:"]
    + indented_rows(range_rows(dates.two_sigma, dates.distribution, filled.curve.value))
    + ["At least 68.3% probability:"]
    + indented_rows(range_rows(dates.one_sigma, dates.distribution, filled.curve.value))
    + ["Ranges are rounded outward to {filled.step.years.with_noun("year", "years")}."]
}

spec fn range_rows(spans: [Range], distribution: Distribution, reference: Curve) -> [[u8]] {
  spans.map(
    span => wording.chance(span, distribution).pad_start(6)
      + "  "
      + wording.range_words(span, reference)
  )
}

spec fn used_rows(measurements: [Measurement]) -> [[u8]] {
  form.in_use(measurements).map(entry => "{entry.code}: {entry.age} ± {entry.uncertainty} BP")
}

spec fn excluded_rows(measurements: [Measurement]) -> [[u8]] {
  excluded = measurements.filter(entry => entry.exclusion is not none)
  if excluded.is_empty() { return ["None"] }
  excluded.map(entry => excluded_row(entry, entry.exclusion else ""))
}

spec fn excluded_row(entry: Measurement, reason: [u8]) -> [u8] {
  "{entry.code}: {entry.age} ± {entry.uncertainty} BP. Reason: " + reason
}

spec fn agreement_rows(found: Agreement) -> [[u8]] {
  match found {
    :single(estimate) => [
      "One measurement, so agreement is untested.",
      "Age calibrated: {wording.age(estimate)}",
    ]
    :passed(outcome, estimate) => [
      "The repeats agree.",
      wording.statistic(outcome),
      "Age calibrated: {wording.age(estimate)}",
    ]
    :overridden(outcome, estimate, reason) => [
      "FAILED: the repeats disagree, but were averaged anyway.",
      wording.statistic(outcome),
      "Reason: {reason}",
      "The uncertainty was multiplied by {outcome.scatter().to_fixed(2)} to match their scatter.",
      "Age calibrated: {wording.age(estimate)}",
    ]
    :no_measurements | :failed(_) => []
  }
}

spec fn curve_rows(reference: Curve) -> [[u8]] {
  title = if reference.origin is :made_up {
    "MADE-UP: {reference.name}"
  } else {
    "{reference.name}"
  }

  [title, "Covers {reference.span_text()}"] + reference.details
}

// The certificate for a form, as lines of plain text.
part certificate_contents

import time { Date }
import ./agreement { Agreement }
import ./calendar { Step }
import ./calibration { Dates }
import ./curve { Curve }
import ./form { Form }
import ./measurement { Measurement }
import ./ranges { Distribution, Level, Range }
import ./wording

const incomplete_warning = "*** INCOMPLETE: this result runs off the end of the curve ***"
const disagreement_warning = "*** FAILED AGREEMENT TEST: the measurements were averaged anyway ***"
const made_up_warning = "*** MADE-UP CURVE: these are not real dates ***"

pub const first_line = "RADIOCARBON DATING CERTIFICATE"
pub const no_range = "No range can be given."

pub table Refusal | message: Str {
  no_measurements | "There are no measurements in use."
  disagreement    | "Repeats that disagree can't be certified as they stand."
  unnamed         | "The sample needs a name."
}

pub fn refusal(filled: Form) -> Refusal? {
  claim (result is none)
    == (filled.outcome.agreement.estimate() is not none and filled.sample is not none)

  if filled.outcome.agreement is :failed(_) { return :disagreement }
  if filled.outcome.agreement is :no_measurements { return :no_measurements }
  if filled.sample is none { :unnamed } else { none }
}

pub fn lines(filled: Form, issued: Date) -> List<Text> {
  claim fails == (refusal(filled) is not none)

  // The whole page is the form's, with every warning, range, measurement and reason in its place.
  claim if succeeds { is_for(result, filled, issued) }

  if refusal(filled) is some(reason) { fail reason }
  name = filled.sample else panic("a sample without a name is refused")

  var page: List<Text> = [Text(first_line), ""]
  page.append(warnings(filled))
  page.append(["Sample: {name}", "Issued: {issued} (UTC)"])
  page.append(section("Calendar ranges", calendar_lines(filled)))
  page.append(section("Measurements used", used_lines(filled.measurements)))
  page.append(section("Measurements excluded", excluded_lines(filled.measurements)))
  page.append(
    section("Agreement (Ward and Wilson's test, at 5%)", agreement_lines(filled.outcome.agreement))
  )
  page.append(section("Curve", curve_lines(filled.curve.value)))
  page
}

fn warnings(filled: Form) -> List<Text> {
  claim result == warning_rows(filled)

  var found = List<Text>()
  if filled.is_incomplete() { found.push(incomplete_warning) }
  if filled.outcome.agreement is :overridden(_, _, _) { found.push(disagreement_warning) }
  if filled.curve.origin is :made_up { found.push(made_up_warning) }
  if not found.is_empty() { found.push("") }
  found
}

fn section(title: Str, body: [Text]) -> List<Text> { ["", Text(title)] + indented(body) }

fn indented(body: [Text]) -> List<Text> {
  claim result == indented_rows(body)

  body.map(line => "  {line}")
}

fn calendar_lines(filled: Form) -> List<Text> {
  claim result == calendar_rows(filled)

  found = filled.outcome.calibration else panic("a form without a result is refused")
  var body = List<Text>()
  if wording.overrun(found, filled.curve.value) is some(why) { body.push("INCOMPLETE. {why}") }
  dates = found.dates else return body + [Text(no_range)]

  if found.is_incomplete() {
    body.push("The percentages count only the years on the curve.")
  }

  for level in Level.all {
    body.push("At least {level.title} probability:")
    body.append(indented(range_lines(dates, level, filled.curve.value)))
  }

  body.push(rounding_line(filled.step))
  body
}

pub fn rounding_line(step: Step) -> Text {
  "Ranges are rounded outward to {step.years.with_noun("year", "years")}."
}

fn range_lines(dates: Dates, level: Level, reference: Curve) -> List<Text> {
  claim result == range_rows(dates.ranges(level), dates.distribution, reference)

  dates.ranges(level).map(span => {
    "{wording.chance(span, dates.distribution).pad_start(6)}  {wording.range(span, reference)}"
  })
}

fn used_lines(measurements: [Measurement]) -> List<Text> {
  claim result == used_rows(measurements)

  measurements.filter(entry => entry.exclusion is none).map(entry => measurement_text(entry))
}

fn excluded_lines(measurements: [Measurement]) -> List<Text> {
  claim result == excluded_rows(measurements)

  var body = List<Text>()
  for entry in measurements {
    if entry.exclusion is some(reason) { body.push("{measurement_text(entry)}. Reason: {reason}") }
  }

  if body.is_empty() { body.push("None") }
  body
}

fn measurement_text(entry: Measurement) -> Text {
  "{entry.code}: {entry.age} ± {entry.uncertainty} BP"
}

fn agreement_lines(found: Agreement) -> List<Text> {
  claim if found.estimate() is not none { result == agreement_rows(found) }

  var body: List<Text> = ["{wording.verdict(found)}."]
  if found.outcome() is some(outcome) { body.push(wording.statistic(outcome)) }
  if found is :overridden(outcome, _, reason) {
    body.push("Reason: {reason}")
    body.push(
      "The uncertainty was multiplied by {outcome.scatter().to_fixed(2)} to match their scatter."
    )
  }

  if found.estimate() is some(estimate) { body.push("Age calibrated: {wording.age(estimate)}") }
  body
}

fn curve_lines(reference: Curve) -> List<Text> {
  claim result == curve_rows(reference)

  [reference.title(), "Covers {reference.span_text()}"] + reference.details
}

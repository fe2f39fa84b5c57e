import ./curve_file
import ./fixtures { exclude, form_with }
import ./measurement { Age, Uncertainty }

test "repeats that disagree give no dates" {
  outcome = form_with([(2500, 20), (2900, 20)]).outcome
  expect outcome.agreement is :failed(_) and outcome.calibration is none
}

test "an excluded measurement has no effect" {
  var filled = form_with([(2500, 20), (2900, 20), (2510, 25)])
  exclude(edit filled, 1, "rootlets")
  expect filled.outcome.agreement is :passed(_, _)
  expect filled.outcome == form_with([(2500, 20), (2510, 25)]).outcome
}

test "excluding everything leaves no result" {
  var filled = form_with([(2500, 20)])
  exclude(edit filled, 0, "rootlets")
  expect filled.outcome.agreement is :no_measurements and filled.outcome.calibration is none
}

test "an override lapses when the measurements change" {
  var filled = form_with([(2500, 20), (2900, 20), (2700, 20)])
  filled.apply(:set_override("the client asked"))
  filled.apply(:round_to(:ten))
  expect filled.outcome.agreement is :overridden(_, _, _) and filled.outcome.calibration is not none

  entry = Measurement { code: "new", age: 2000, uncertainty: 20 }
  filled.apply(each(Change.add(entry), Change.correct(0, entry), Change.remove(0)))
  expect filled.outcome.agreement is :failed(_)
}

test "a code is found however it's capitalized" {
  filled = form_with([(2500, 20), (2510, 20)])
  expect filled.find_code("LAB-2") == 1 and filled.find_code("Lab-3") is none
}

fn calibrated(curve_text: Str, values: [(Age, Uncertainty)]) -> Calibration {
  var filled = Form.new(Frozen.of(curve_file.parse("line", curve_text)), :one)
  for (age, uncertainty) in values {
    filled.apply(:add(Measurement { code: "A", age, uncertainty }))
  }

  filled.outcome.calibration else panic("the repeats agree")
}

test "three standard deviations is within reach of an end, and a year more isn't" {
  // The age's 4 units and the curve's 3 make 5, so that three standard deviations are whole years.
  (unit, root, beyond) = (each(1..=50), each(1, 2), each(0, 1))
  line = "300,4000,{3 * unit}\n0,1000,{3 * unit}"
  (end, inward) = each((4000, -1), (1000, 1))
  offset = inward * (15 * unit + beyond)
  (count, sigma) = (root * root, Uncertainty(4 * unit * root))

  inside = calibrated(line, List.filled(count, (Age(end + offset), sigma)))
  outside = calibrated(line, List.filled(count, (Age(end - offset), sigma)))
  expect inside.is_incomplete() == (beyond == 0)
  expect outside.is_incomplete() and (outside.dates is not none) == (beyond == 0)
}

test "years that fit equally well are equally probable" (
  age: u16,
  rise: u8,
  run: u8,
  curve_sigma: u8,
  sigma: u8,
) {
  // Floats are spaced differently on the two sides of a power of two.
  middle = each(Int(age), 2048, 8192, 32_768)
  ends = "{10 + curve_sigma % 30}.3"
  line = "{100 + Int(run)},{middle + rise},{ends}\n0,{middle},10\n"
    + "{-100 - Int(run)},{middle - rise},{ends}"
  values = [-1, 1].map(error => (Age(middle + error), Uncertainty(1 + sigma % 60)))
  dates = calibrated(line, values).dates else panic("the age is on the curve")
  expect dates.distribution.weights == dates.distribution.weights.reversed()
}

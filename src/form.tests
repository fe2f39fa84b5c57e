import ./samples { exclude, form_with }

test "repeats that disagree give no dates" {
  outcome = form_with([(2500, 20), (2900, 20)]).outcome
  expect outcome.agreement is :failed(_) and outcome.calibration is none
}

test "an excluded measurement has no effect" {
  var filled = form_with([(2500, 20), (2900, 20), (2510, 25)])
  exclude(edit filled, 1, "rootlets")
  expect filled.outcome.agreement is :passed(_, _)
  expect filled.outcome == form_with([(2500, 20), (2510, 25)]).outcome
}

test "excluding everything leaves no result" {
  var filled = form_with([(2500, 20)])
  exclude(edit filled, 0, "rootlets")
  expect filled.outcome.agreement is :no_measurements and filled.outcome.calibration is none
}

test "an override lapses when the measurements change" {
  var filled = form_with([(2500, 20), (2900, 20), (2700, 20)])
  filled.apply(:set_override("the client asked"))
  filled.apply(:round_to(:ten))
  expect filled.outcome.agreement is :overridden(_, _, _) and filled.outcome.calibration is not none

  entry = Measurement { code: "new", age: 2000, uncertainty: 20 }
  filled.apply(each(Change.add(entry), Change.correct(0, entry), Change.remove(0)))
  expect filled.outcome.agreement is :failed(_)
}

test "a code is found however it's capitalized" {
  filled = form_with([(2500, 20), (2510, 20)])
  expect filled.find_code("LAB-2") == 1 and filled.find_code("Lab-3") is none
}

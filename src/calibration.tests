import ./calendar
import ./curve_file
import ./fixtures { straight }
import ./made_up { Recipe }
import ./measurement { Age, Uncertainty }

fn calibrate_age(age: Int, sigma: Int, curve: Curve, step: Step = :one) -> Calibration {
  calibrate(Estimate { age: F64(age), sigma: F64(sigma) }, curve, step)
}

fn Calibration.spans(self, level: Level) -> List<Text> {
  dates = @dates else return []
  dates.ranges(level).map(range => calendar.span_text(range.first, range.last))
}

fn Calibration.marks(self) -> (Bool, Bool) { (@may_be_older, @may_be_younger) }

test "a straight curve gives one and two standard deviations, of both uncertainties together" {
  found = calibrate_age(500, 40, straight())
  expect found.spans(:one_sigma) == ["cal AD 1400–1500"]
  expect found.spans(:two_sigma) == ["cal AD 1350–1550"]
  expect not found.is_incomplete()
}

test "a wiggle gives separate periods, and the gentler slope is the likelier" {
  zigzag = curve_file.parse("zigzag", "1000,1000,0\n600,600,0\n400,800,0\n200,400,0\n0,0,0")
  found = calibrate_age(700, 10, zigzag, :ten)
  expect found.spans(:two_sigma) == ["cal AD 1230–1270", "cal AD 1430–1470", "cal AD 1590–1610"]
  dates = found.dates else panic("it's on the curve")
  chances = dates.two_sigma.map(range => dates.distribution.probability(range).to_fixed(1))
  expect chances == ["0.4", "0.4", "0.2"]
}

test "a year where the curve is less certain is less probable" {
  flat = curve_file.parse("flat", "1,500,0\n0,500,40")
  dates = calibrate_age(500, 30, flat).dates else panic("it's on the curve")
  expect dates.distribution.probability(Range { first: 1949, last: 1949 }).to_fixed(3) == "0.625"
}

test "an age within three standard deviations of an end is incomplete" {
  expect calibrate_age(850, 40, straight()).marks() == (true, false)
  expect calibrate_age(849, 40, straight()).marks() == (false, false)
  expect calibrate_age(151, 40, straight()).marks() == (false, false)
  expect calibrate_age(150, 40, straight()).marks() == (false, true)
  expect calibrate_age(500, 400, straight()).marks() == (true, true)
}

test "an age that's wholly off the curve gets no dates" {
  expect calibrate_age(1150, 40, straight()).dates is not none
  older = calibrate_age(each(1151, 100_000), 40, straight())
  expect older.dates is none and older.marks() == (true, false)
  younger = calibrate_age(-151, 40, straight())
  expect younger.dates is none and younger.marks() == (false, true)
}

test "an age above the older end is incomplete, even if it fits a wiggle inside" {
  dipping = curve_file.parse("dipping", "1000,700,0\n800,900,0\n0,0,0")
  expect calibrate_age(850, 10, dipping).marks() == (true, false)
}

test "an age that the curve leaps past still gets the nearest years" {
  cliff = curve_file.parse("cliff", "100,90100,0\n51,90000,0\n50,50,0\n0,0,0")
  expect calibrate_age(45_025, 1, cliff).spans(:two_sigma) == ["cal AD 1899–1900"]
}

test "cutting a curve short either marks the result or leaves it much the same" (
  age: u8,
  sigma: u8,
  cut: u8,
) {
  // With these wiggles the curve hardly turns back. Nothing could foresee a deep one past the end.
  whole = Recipe { ..made_up.wiggly, first_year: -1500, wiggle_height: 30 }
  estimate = Estimate { age: 1400.0 + F64(age), sigma: 1.0 + F64(sigma) / 4.0 }
  short = Recipe { ..whole, first_year: 200 + Int(cut), last_year: 550 + Int(cut) }
  if calibrate(estimate, short.curve("short"), :one).is_incomplete() { return }

  dates = calibrate(estimate, whole.curve("whole"), :one).dates else panic("it's on the curve")
  kept = Range { first: short.first_year, last: short.last_year }
  expect dates.distribution.probability(kept) > 0.99
}

test "any measurement gets ranges or a mark" (age: Age, sigma: Uncertainty, step: Step) {
  found = calibrate_age(age, sigma, Recipe { ..made_up.wiggly, first_year: -500 }.curve("a"), step)
  expect found.is_incomplete() or not found.spans(:one_sigma).is_empty()
}

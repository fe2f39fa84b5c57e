import ./calendar { Step }
import ./fixtures { form_with }
import ./form { Form }
import ./measurement { Uncertainty }
import ./ranges { Distribution }

fn picture(filled: Form, size: (Int, Int)) -> Text {
  dates = filled.outcome.calibration?.dates else return ""
  var frame = Frame.new(size)
  draw(edit frame, dates, filled.curve.value, F64(filled.measurements[0].age))
  frame.text()
}

test "each period has a peak, with its ranges and years below it" {
  expect picture(form_with([(2500, 14)]), (60, 6)) == """
       1.07%        ▆█▆               ▅██▄             ▄█▄
                   ▃███▄             ▆████▅            ███
                  ▃█████▃▁        ▁▃▇██████▆▂▁       ▁▆███▆▁
       95.4%       ━━━━━━           ━━━━━━━━          ━━━━━
       68.3%        ━━━              ━━━━━━            ━━━
                       └700 BC    └600 BC    └500 BC    └400 BC
    """
}

test "the axis goes from BC to AD without a year zero" {
  axis = picture(form_with([(1950, 40)]), (80, 4)).lines()[3]
  expect axis.words().list().join(" ") == "└150 BC └100 BC └50 BC └AD 1 └AD 50 └AD 100"
}

test "years off the curve are shaded" {
  expect picture(form_with([(2990, 30)]), (60, 6)).contains("░")
}

test "a peak that's one year wide is drawn at its full height" {
  var weights = List.filled(1001, ranges.Weight(ranges.max_weight / 50))
  weights[333] = ranges.max_weight
  distribution = Distribution.new(1, weights)
  spans = distribution.ranges(:two_sigma, :one)
  var frame = Frame.new((40, 8))
  draw(
    edit frame,
    Dates { distribution, two_sigma: spans, one_sigma: spans },
    fixtures.zigzag().value,
    0.0,
  )
  expect frame.text().lines()[0].count("█") == 1
}

test "with a column for each year, a range's bar covers just its own years" {
  distribution = Distribution.new(101, [ranges.max_weight, ranges.max_weight, 0, ranges.max_weight])
  spans = distribution.ranges(:two_sigma, :one)

  // The window is these four years, and five more on each side.
  var frame = Frame.new((gutter + 14, 4))
  dates = Dates { distribution, two_sigma: spans, one_sigma: spans }
  draw(edit frame, dates, fixtures.zigzag().value, 0.0)
  expect frame.text().lines()[0].ends_with("%      ██ █")
  expect frame.text().lines()[1] == "   95.4%      ━━ ━"
}

test "at any size, no label is cut short or names a year zero" (
  age: u16,
  sigma: Uncertainty,
  step: Step,
  columns: u8,
  rows: u8,
) {
  var filled = form_with([(age % 3100, sigma)])
  filled.apply(:round_to(step))
  axis = picture(filled, (columns, rows % 40)).lines().last() else return
  for tick in axis.split_text("└").list()[1..] { expect calendar.parse_year(tick) is not none }
}

test "a tall plot has the curve, which crosses the age once above each peak" {
  rows = picture(form_with([(2500, 14)]), (60, 15)).lines().map(row => Text(row))
  age_row = rows.first_where(row => row.starts_with(" 2500 BP ┄")) else panic("the age is marked")
  expect age_row.trim_prefix(" 2500 BP ").split_text("┄").filter(part => not part.is_empty()).size
    == 3
}

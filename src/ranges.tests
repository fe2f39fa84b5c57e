fn Distribution.spans(self, level: Level, step: Step) -> List<Text> {
  @ranges(level, step).map(range => calendar.span_text(range.first, range.last))
}

const two_peaks =
  Distribution.new(1003, [1, 40, 20, 1, 0, 0, 0, 0, 0, 0, 0, 0, 0, 0, 0, 0, 0, 0, 0, 1, 30, 6, 1])

test "two peaks give two ranges" {
  expect two_peaks.spans(:two_sigma, :one) == ["cal AD 1004–1005", "cal AD 1023–1024"]
  expect two_peaks.spans(:one_sigma, :one) == ["cal AD 1004", "cal AD 1023"]
  expect two_peaks.probability(Range { first: 1004, last: 1005 }) == 0.6
}

test "ranges are rounded outward" {
  expect two_peaks.spans(:two_sigma, :five) == ["cal AD 1000–1005", "cal AD 1020–1025"]
  expect two_peaks.spans(:two_sigma, :ten) == ["cal AD 1000–1010", "cal AD 1020–1030"]
}

test "ranges that meet after rounding become one" {
  close = Distribution.new(-3, [5, 0, 0, 0, 0, 0, 5])
  expect close.spans(:two_sigma, :one) == ["4 cal BC", "cal AD 3"]
  expect close.spans(:two_sigma, :ten) == ["10 cal BC – cal AD 10"]
}

test "equally probable years are all included" {
  flat = Distribution.new(101, List.filled(100, Weight(7)))
  expect flat.spans(:one_sigma, :one) == ["cal AD 101–200"]
}

// The textbook method: take the years from the most probable down until there are enough, and then
// walk outward from each to the next round label, or to where year zero would be.
fn model_years(first_year: Int, weights: [Int], level: Level, step: Step) -> List<Int> {
  var taken = 0, least = 0
  for weight in weights.sorted().reversed() {
    if taken * 1000 >= level.per_mille * weights.sum() { break }
    taken += weight
    least = weight
  }

  var years = Set<Int>()
  for at, weight in weights {
    if weight < least { continue }
    for (direction, end_of_era) in [(-1, 1), (1, 0)] {
      var year = first_year + at
      years.add(year)
      while year != end_of_era and max(year, 1 - year) % step.years != 0 {
        year += direction
        years.add(year)
      }
    }
  }

  years.keys().sorted()
}

test "the ranges hold just the model's years" (
  start: i8,
  peaks: List<(u8, u8)>,
  level: Level,
  step: Step,
) {
  var weights: List<Weight> = [1]
  for (gap, weight) in peaks {
    weights.grow_by(gap % 25, 0)
    weights.push(weight)
  }

  var years = List<Int>()
  for range in Distribution.new(start, weights).ranges(level, step) {
    for year in range.first..=range.last { years.push(year) }
  }

  expect years == model_years(start, weights.map(weight => Int(weight)), level, step)
}

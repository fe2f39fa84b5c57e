// A slow, plain version of the whole calculation, written from README.md's method and NOTES.md. It
// calls none of the program's code, and reads a certificate or a screen only as text.

pub data Entry { code: Text, age: Int, sigma: Int, excluded_for: Text? = none }

// A row of a curve's file.
pub data Knot { cal_bp: Int, age: F64, sigma: F64 }

pub data Job {
  sample: Text,
  entries: List<Entry> = [],
  override: Text? = none,
  curve_name: Text,
  // The oldest comes first.
  knots: List<Knot>,
  step: Int = 5,
}

// The published table at 5%, from one degree of freedom.
const limits = [3.841459, 5.991465, 7.814728, 9.487729, 11.070498, 12.591587, 14.067140]
pub const max_entries = limits.size + 1

data Age { mean: F64, variance: F64 }
data Period { first: Int, last: Int, percent: F64 }

pub fn Job.curve_file(self) -> Text {
  @knots.map(knot => "{knot.cal_bp},{knot.age},{knot.sigma}\n").join("")
}

fn Job.used(self) -> List<Entry> { @entries.filter(entry => entry.excluded_for is none) }

fn Job.pooled(self) -> Age {
  variance = 1.0 / @used().sum(entry => 1.0 / F64(entry.sigma * entry.sigma))
  mean = variance * @used().sum(entry => F64(entry.age) / F64(entry.sigma * entry.sigma))
  Age { mean, variance }
}

fn Job.statistic(self) -> F64 {
  mean = @pooled().mean
  @used().sum(entry => (F64(entry.age) - mean).powi(2) / F64(entry.sigma * entry.sigma))
}

pub fn Job.disagrees(self) -> Bool {
  @used().size >= 2 and @statistic() > limits[@used().size - 2]
}

pub fn Job.has_result(self) -> Bool {
  not @used().is_empty() and (not @disagrees() or @override is not none)
}

fn Job.combined(self) -> Age {
  pooled = @pooled()
  if not @disagrees() { return pooled }
  Age { ..pooled, variance: pooled.variance * @statistic() / F64(@used().size - 1) }
}

// Years are astronomical here: 0 is 1 BC.
fn Job.first_year(self) -> Int { 1950 - @knots[0].cal_bp }

fn Job.last_year(self) -> Int { 1950 - @knots[@knots.size - 1].cal_bp }

// For each year, how far the age lies above the curve, and the variance of that.
fn Job.differences(self) -> List<Age> {
  combined = @combined()
  var found = List<Age>()
  for year in @first_year()..=@last_year() {
    at = @knots[1..].find_where(knot => knot.cal_bp <= 1950 - year) else panic("it's on the curve")
    (older, younger) = (@knots[at], @knots[at + 1])
    run = F64(older.cal_bp - younger.cal_bp)
    back = F64(1950 - year - younger.cal_bp)
    age = younger.age + back * (older.age - younger.age) / run
    sigma = younger.sigma + back * (older.sigma - younger.sigma) / run
    found.push(Age { mean: combined.mean - age, variance: combined.variance + sigma * sigma })
  }

  found
}

fn Job.periods(self, level: F64) -> List<Period> {
  logs = @differences().map(gap => -0.5 * (gap.mean * gap.mean / gap.variance + gap.variance.ln()))
  best = logs.max_by(log => log) else panic("a curve has years")
  densities = logs.map(log => (log - best).exp())
  total = densities.sum()

  // Take years from the most probable down, until there are enough.
  var taken = 0.0, least = 0.0
  for density in densities.sorted_by(density => -density) {
    if taken >= level * total { break }
    (taken, least) = (taken + density, density)
  }

  // Take any that tie with the last, too. From each, walk out to a round label or the era's end.
  var years = Set<Int>()
  for at, density in densities {
    if density < least - 1e-11 { continue }
    for (direction, end_of_era) in [(-1, 1), (1, 0)] {
      var year = @first_year() + at
      years.add(year)
      while year != end_of_era and max(year, 1 - year) % @step != 0 {
        year += direction
        years.add(year)
      }
    }
  }

  var found = List<Period>()
  for year in years.keys().sorted() {
    if not years.has(year - 1) { found.push(Period { first: year, last: year, percent: 0.0 }) }
    edit period = found[found.size - 1]
    period.last = year
    period.percent += 100.0 * (densities.get(year - @first_year()) else 0.0) / total
  }

  found
}

fn Job.words(self, period: Period) -> Text {
  (first, last) = (period.first, period.last)
  var words = if last <= 0 {
    if first == last { "{1 - first} cal BC" } else { "{1 - first}–{1 - last} cal BC" }
  } else if first >= 1 {
    if first == last { "cal AD {first}" } else { "cal AD {first}–{last}" }
  } else {
    "{1 - first} cal BC – cal AD {last}"
  }

  if first <= @first_year() and last >= @last_year() { return "{words} or beyond" }
  if first <= @first_year() { words.add(" or earlier") }
  if last >= @last_year() { words.add(" or later") }
  words
}

// Returns the lines that are indented below the one that starts with this title.
fn lines_under(page: [Str], title: Str) -> List<Text> {
  at = page.find_where(line => line.starts_with(title)) else return []
  indent = " ".repeat(title.size - title.trim_start().size + 2)
  below = page[at + 1..]
  count = below.find_where(line => not line.starts_with(indent)) else below.size
  below[..count].map(line => Text(line.trim()))
}

// Whether a number that's printed to one decimal place is this one.
fn is_shown_as(number: F64, printed: Str) -> Bool {
  match printed {
    "<0.1" => number < 0.0501
    ">99.9" => number > 99.9499
    else => printed.to_float() is some(shown) and (shown - number).abs() < 0.0501
  }
}

pub fn Job.expect_certificate(self, text: Str) {
  page = text.lines()
  expect @has_result() and page.has("Sample: {@sample}")
  expect lines_under(page, "Curve")[0] == @curve_name

  expect lines_under(page, "Measurements used")
    == @used().map(entry => "{entry.code}: {entry.age} ± {entry.sigma} BP")
  var excluded = @entries.filter_map(entry => {
    "{entry.code}: {entry.age} ± {entry.sigma} BP. Reason: {try entry.excluded_for}"
  })

  if excluded.is_empty() { excluded.push("None") }
  expect lines_under(page, "Measurements excluded") == excluded

  agreement = lines_under(page, "Agreement")
  expect text.contains("*** FAILED") == @disagrees()
  expect agreement.has("Reason: {@override else ""}") == @disagrees()
  ["Age", "calibrated:", mean, "±", sigma, "BP"] =
    agreement[agreement.size - 1].words().list() else panic("the age comes last")
  expect is_shown_as(@combined().mean, mean) and is_shown_as(@combined().variance.sqrt(), sigma)

  @expect_dates(page)
}

// How many standard deviations the age lies above each year of the curve.
fn Job.misfits(self) -> List<F64> { @differences().map(gap => gap.mean / gap.variance.sqrt()) }

fn Job.reported(self, level: F64) -> List<Period> {
  if not @has_result() { return [] }
  misfits = @misfits()
  is_off_curve = misfits.all(above => above > 3.0) or misfits.all(above => above < -3.0)
  if is_off_curve { [] } else { @periods(level) }
}

fn Job.is_incomplete(self) -> Bool {
  if not @has_result() { return false }
  misfits = @misfits()
  misfits[0] >= -3.0
    or misfits[misfits.size - 1] <= 3.0
    or @reported(0.954).any(period => period.first <= @first_year() or period.last >= @last_year())
}

fn Job.expect_dates(self, page: [Str]) {
  expect page.any(line => line.starts_with("*** INCOMPLETE")) == @is_incomplete()
  for (level, title) in [(0.954, "  At least 95.4%"), (0.683, "  At least 68.3%")] {
    periods = @reported(level)
    printed = lines_under(page, title)
    expect printed.map(line => Text((line.cut('%').1 else "").trim()))
      == periods.map(period => @words(period))
    for at, period in periods { expect is_shown_as(period.percent, printed[at].cut('%').0) }
  }
}

// The screen has to have room for all the ranges.
pub fn Job.expect_screen(self, screen: Str) {
  expect screen.contains("FAILED") == @disagrees()
  expect screen.contains("INCOMPLETE") == @is_incomplete()
  expect screen.contains(@curve_name)

  cells = screen.split_text("│").map(cell => cell.words().list().join(" "))
  for entry in @entries {
    start = "{entry.code} {entry.age} {entry.sigma}"
    expect cells.first_where(cell => "{cell} ".starts_with("{start} ")) is some(row)
      and row.ends_with("excluded") == (entry.excluded_for is not none)
  }

  rows = screen.split_text("│").filter(cell => cell.contains("%)"))
  var at = 0
  for (level, title) in [(0.954, "95.4%"), (0.683, "68.3%")] {
    for period in @reported(level) {
      start = "{title}  {@words(period)} ("
      expect rows.get(at)?.strip_prefix(start) is some(rest)
        and is_shown_as(period.percent, rest.cut('%').0)
      at += 1
    }
  }

  expect rows.size == at
}

pub fn Job.change_rounding(edit self) {
  @step = match @step {
    1 => 5
    5 => 10
    else => 1
  }
}

pub fn Job.has_same_entries(self, other: Job) -> Bool { self == Job { ..other, step: @step } }

// One with no ranges has nothing to round.
pub fn Job.has_same_certificate(self, other: Job) -> Bool {
  @has_same_entries(other) and (@step == other.step or @reported(0.954).is_empty())
}

pub fn Job.state(self, is_certified: Bool, is_changed: Bool) -> Text {
  if @used().is_empty() { return "EMPTY" }
  if not @has_result() { return "DISAGREE" }
  if is_changed { return "CHECK" }
  if is_certified { return "CERTIFIED" }
  if @is_incomplete() or @override is not none { "CHECK" } else { "READY" }
}

// Its row in the list of samples, with one space between words.
pub fn Job.listed(self, is_certified: Bool, is_changed: Bool) -> Text {
  marks = [
    ("INCOMPLETE", @is_incomplete()),
    ("FAILED TEST", @disagrees()),
    ("MADE-UP CURVE", @curve_name.starts_with("MADE-UP")),
    ("CHANGED", is_changed),
  ]

  shown = marks.filter(mark => mark.1).map(mark => " {mark.0}").join(",")
  "{@sample} {@used().size} {@state(is_certified, is_changed)}{shown}"
}

// Draws the probability of each year, with the reported ranges and a calendar axis below it.
// If there's room, the curve and the measured age go above, to show where each peak comes from.
import extra/tui { Frame }
import ./calendar { Year }
import ./calibration { Dates }
import ./curve { Curve }
import ./ranges { Level, Range }
import ./styles

// The columns at the left that label each part.
const gutter = 9
const label_width = 10
const eighths = [" ", "▁", "▂", "▃", "▄", "▅", "▆", "▇", "█"]

// A braille character has two columns of four dots, and these are their bits.
const blank_braille = 0x2800
const braille_dots = [[0x01, 0x02, 0x04, 0x40], [0x08, 0x10, 0x20, 0x80]]

// How the years in view are spread over the columns.
type Scale { window: Range, columns: Int } where columns >= 1

pub fn draw(edit frame: Frame, dates: Dates, reference: Curve, age: F64) {
  // Each level has a row, and so does the axis.
  chart_rows = frame.rows - Level.all.size - 1
  if chart_rows < 1 or frame.columns <= gutter {
    return frame.put(0, 0, "No room to plot", styles.muted)
  }

  scale = Scale { window: window(dates), columns: frame.columns - gutter }
  curve_rows = if chart_rows >= 10 { chart_rows / 2 } else { 0 }
  if curve_rows > 0 { draw_curve(edit frame, reference, age, scale, curve_rows) }
  draw_bars(edit frame, dates, reference, scale, curve_rows, chart_rows - curve_rows)
  for at, level in Level.all {
    draw_ranges(edit frame, dates, level, scale, chart_rows + at)
  }

  draw_axis(edit frame, scale, frame.rows - 1)
}

// Takes in every range, and every year that's at least a hundredth as probable as the best.
fn window(dates: Dates) -> Range {
  var first: Int = dates.two_sigma[0].first
  var last: Int = dates.two_sigma[dates.two_sigma.size - 1].last
  for at, weight in dates.distribution.weights {
    if weight * 100 < ranges.max_weight { continue }
    first = min(first, dates.distribution.first_year + at)
    last = max(last, dates.distribution.first_year + at)
  }

  margin = (last - first) / 10 + 5
  Range { first: max(first - margin, calendar.earliest), last: min(last + margin, calendar.latest) }
}

fn Scale.year_count(self) -> Int { @window.last - @window.first + 1 }

// A column has at least one year, so a year is several columns wide if there are few.
fn Scale.years_at(self, column: Int) -> Range {
  first = @window.first + column * @year_count() / @columns
  next = @window.first + (column + 1) * @year_count() / @columns
  Range { first, last: max(first, next - 1) }
}

// Returns the first column that shows this year.
fn Scale.column_of(self, year: Year) -> Int? {
  for column in 0..@columns {
    if @years_at(column).has(year) { return column }
  }

  none
}

fn draw_curve(edit frame: Frame, reference: Curve, age: F64, scale: Scale, rows: Int) {
  dot_scale = Scale { ..scale, columns: 2 * scale.columns }
  spans = List.filled_by(dot_scale.columns, dot => age_span(reference, dot_scale.years_at(dot)))
  var lowest = age - 1.0, highest = age + 1.0
  for span in spans {
    if span is some((low, high)) { (lowest, highest) = (min(lowest, low), max(highest, high)) }
  }

  var cells = List.filled(rows, List.filled(scale.columns, 0))
  for dot, span in spans {
    (low, high) = span else continue
    for down in dot_row(high, lowest, highest, rows)..=dot_row(low, lowest, highest, rows) {
      cells[down / 4][dot / 2] |= braille_dots[dot % 2][down % 4]
    }
  }

  age_row = dot_row(age, lowest, highest, rows) / 4
  put_label(edit frame, age_row, "{age.round_to(0).to_fixed(0)} BP")
  frame.put(gutter, age_row, "┄".repeat(scale.columns), styles.caution)
  for row, line in cells {
    for column, bits in line {
      glyph = Char.of(u32(blank_braille + bits)) else panic("that's a braille character")
      if bits != 0 { frame.put(gutter + column, row, "{glyph}", styles.good) }
    }
  }
}

// Returns the curve's lowest and highest age in these years and the next, which joins up the line.
fn age_span(reference: Curve, years: Range) -> (F64, F64)? {
  var span: (F64, F64)? = none
  for year in years.first..=years.last + 1 {
    point = reference.point(year) else continue
    (low, high) = span else (point.age, point.age)
    span = (min(low, point.age), max(high, point.age))
  }

  span
}

fn dot_row(age: F64, lowest: F64, highest: F64, rows: Int) -> Int {
  last = 4 * rows - 1
  ((highest - age) / (highest - lowest) * F64(last)).round().to_int_clamped(0, last)
}

fn draw_bars(edit frame: Frame, dates: Dates, reference: Curve, scale: Scale, top: Int, rows: Int) {
  peak = 100.0 * F64(ranges.max_weight) / F64(dates.distribution.total)
  put_label(edit frame, top, "{peak.to_fixed(if peak < 0.1 { 4 } else { 2 })}%")

  for column in 0..scale.columns {
    years = scale.years_at(column)

    // Years off the curve are shaded, since their probability is unknown and not zero.
    if years.last < reference.first_year or years.first > reference.last_year() {
      for row in 0..rows { frame.put(gutter + column, top + row, "░", styles.muted) }
      continue
    }

    // A column shows its best year, since an average would flatten a narrow peak.
    var best = 0
    for year in years.first..=years.last { best = max(best, dates.distribution.weight(year)) }
    height = (best * rows * 8 + ranges.max_weight / 2) / ranges.max_weight
    level = Level.all.last_where(level => is_reported(dates, level, years))
    style = if level is some(narrowest) { styles.for_level(narrowest) } else { styles.muted }
    for row in 0..rows {
      frame.put(
        gutter + column,
        top + rows - 1 - row,
        eighths[(height - row * 8).clamp(0, 8)],
        style,
      )
    }
  }
}

fn is_reported(dates: Dates, level: Level, years: Range) -> Bool {
  dates.ranges(level).any(range => range.first <= years.last and years.first <= range.last)
}

fn draw_ranges(edit frame: Frame, dates: Dates, level: Level, scale: Scale, row: Int) {
  put_label(edit frame, row, level.title)
  for column in 0..scale.columns {
    if is_reported(dates, level, scale.years_at(column)) {
      frame.put(gutter + column, row, "━", styles.for_level(level))
    }
  }
}

fn draw_axis(edit frame: Frame, scale: Scale, row: Int) {
  var free_from = 0
  for year in ticks(scale) {
    column = scale.column_of(year) else panic("a tick is in the window")
    text = "└{calendar.year_text(year)}"

    // A label that was cut short would read as another year.
    if column < free_from or column + text.char_count() > scale.columns { continue }
    frame.put(gutter + column, row, text, styles.plain)
    free_from = column + text.char_count() + 1
  }
}

// The years whose labels are round numbers, with AD 1 in place of year zero.
fn ticks(scale: Scale) -> List<Year> {
  spacing = round_spacing((scale.year_count() * label_width).ceil_div(scale.columns))
  var years = List<Year>()
  for year in scale.window.first..=scale.window.last {
    if year == 1 or calendar.label(year).number() % spacing == 0 { years.push(year) }
  }

  years
}

// Returns the first of 1, 2, 5, 10, 20, 50 and so on that's at least this large.
fn round_spacing(least: Int) -> Int {
  var power = 1
  while 5 * power < least { power *= 10 }
  if power >= least { power } else if 2 * power >= least { 2 * power } else { 5 * power }
}

fn put_label(edit frame: Frame, row: Int, text: Str) {
  frame.put(0, row, text.pad_start(gutter - 1), styles.muted)
}

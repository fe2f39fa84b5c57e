// Draws the probability of each year, with the reported ranges and a calendar axis below it.
import extra/tui { Frame }
import ./calendar { Year }
import ./calibration { Dates }
import ./curve { Curve }
import ./ranges { Level, Range }
import ./styles

// The columns at the left that label each part.
const gutter = 9
const label_width = 10
const eighths = [" ", "▁", "▂", "▃", "▄", "▅", "▆", "▇", "█"]

// How the years in view are spread over the columns.
type Scale { window: Range, columns: Int } where columns >= 1

pub fn draw(edit frame: Frame, dates: Dates, reference: Curve) {
  // Each level has a row, and so does the axis.
  bar_rows = frame.rows - Level.all.size - 1
  if bar_rows < 1 or frame.columns <= gutter {
    return frame.put(0, 0, "No room to plot", styles.muted)
  }

  scale = Scale { window: window(dates), columns: frame.columns - gutter }
  draw_bars(edit frame, dates, reference, scale, 0, bar_rows)
  for at, level in Level.all { draw_ranges(edit frame, dates, level, scale, bar_rows + at) }
  draw_axis(edit frame, scale, frame.rows - 1)
}

// Takes in every range, and every year that's at least a hundredth as probable as the best.
fn window(dates: Dates) -> Range {
  var first: Int = dates.two_sigma[0].first
  var last: Int = dates.two_sigma[dates.two_sigma.size - 1].last
  for at, weight in dates.distribution.weights {
    if weight * 100 < ranges.max_weight { continue }
    first = min(first, dates.distribution.first_year + at)
    last = max(last, dates.distribution.first_year + at)
  }

  margin = (last - first) / 10 + 5
  Range { first: max(first - margin, calendar.earliest), last: min(last + margin, calendar.latest) }
}

fn Scale.year_count(self) -> Int { @window.last - @window.first + 1 }

// A column has at least one year, so a year is several columns wide if there are few.
fn Scale.years_at(self, column: Int) -> Range {
  first = @window.first + column * @year_count() / @columns
  next = @window.first + (column + 1) * @year_count() / @columns
  Range { first, last: max(first, next - 1) }
}

// Returns the first column that shows this year.
fn Scale.column_of(self, year: Year) -> Int? {
  for column in 0..@columns {
    if @years_at(column).has(year) { return column }
  }

  none
}

fn draw_bars(edit frame: Frame, dates: Dates, reference: Curve, scale: Scale, top: Int, rows: Int) {
  peak = 100.0 * F64(ranges.max_weight) / F64(dates.distribution.total())
  put_label(edit frame, top, "{peak.to_fixed(if peak < 0.1 { 4 } else { 2 })}%")

  for column in 0..scale.columns {
    years = scale.years_at(column)

    // Years off the curve are shaded, since their probability is unknown and not zero.
    if years.last < reference.first_year or years.first > reference.last_year() {
      for row in 0..rows { frame.put(gutter + column, top + row, "░", styles.muted) }
      continue
    }

    // A column shows its best year, since an average would flatten a narrow peak.
    var best = 0
    for year in years.first..=years.last { best = max(best, dates.distribution.weight(year)) }
    height = (best * rows * 8 + ranges.max_weight / 2) / ranges.max_weight
    level = Level.all.last_where(level => is_reported(dates, level, years))
    style = if level is some(narrowest) { styles.for_level(narrowest) } else { styles.muted }
    for row in 0..rows {
      frame.put(
        gutter + column,
        top + rows - 1 - row,
        eighths[(height - row * 8).clamp(0, 8)],
        style,
      )
    }
  }
}

fn is_reported(dates: Dates, level: Level, years: Range) -> Bool {
  dates.ranges(level).any(range => range.first <= years.last and years.first <= range.last)
}

fn draw_ranges(edit frame: Frame, dates: Dates, level: Level, scale: Scale, row: Int) {
  put_label(edit frame, row, level.title)
  for column in 0..scale.columns {
    if is_reported(dates, level, scale.years_at(column)) {
      frame.put(gutter + column, row, "━", styles.for_level(level))
    }
  }
}

fn draw_axis(edit frame: Frame, scale: Scale, row: Int) {
  var free_from = 0
  for year in ticks(scale) {
    column = scale.column_of(year) else panic("a tick is in the window")
    text = "└{calendar.year_text(year)}"

    // A label that was cut short would read as another year.
    if column < free_from or column + text.char_count() > scale.columns { continue }
    frame.put(gutter + column, row, text, styles.plain)
    free_from = column + text.char_count() + 1
  }
}

// The years whose labels are round numbers, with AD 1 in place of year zero.
fn ticks(scale: Scale) -> List<Year> {
  spacing = round_spacing((scale.year_count() * label_width).ceil_div(scale.columns))
  var years = List<Year>()
  for year in scale.window.first..=scale.window.last {
    if year == 1 or calendar.label(year).number() % spacing == 0 { years.push(year) }
  }

  years
}

// Returns the first of 1, 2, 5, 10, 20, 50 and so on that's at least this large.
fn round_spacing(least: Int) -> Int {
  var power = 1
  while 5 * power < least { power *= 10 }
  if power >= least { power } else if 2 * power >= least { 2 * power } else { 5 * power }
}

fn put_label(edit frame: Frame, row: Int, text: Str) {
  frame.put(0, row, text.pad_start(gutter - 1), styles.muted)
}

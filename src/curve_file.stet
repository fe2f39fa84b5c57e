// Reads a supplied curve in the .14c format that IntCal publishes. Lines that begin with # are
// comments. Each other line has a year in cal BP, a radiocarbon age and its uncertainty, and any
// further columns are ignored.
import codec
import sha256
import ./calendar { Year }
import ./curve { Curve, Point }
import ./phrase

pub table Problem | message: LogLine {
  too_few_columns | "expected a year in cal BP, a radiocarbon age and an uncertainty"
  bad_year        | "the year must be a whole number of cal BP, within 100000 BC to AD 100000"
  bad_age         | "the age must be a number from -100000 to 100000"
  bad_uncertainty | "the uncertainty must be a number from 0 to 100000"
  uneven_columns  | "every row must have as many columns as the first"
  out_of_order    | "the years must all rise or all fall, with none repeated"
}

pub type Error = line(number: Int, Problem) | too_short

pub Error is Shown {
  fn text(self) -> LogLine {
    match self {
      :line(number, problem) => "line {number}: {problem.message}"
      :too_short => "a curve needs at least two years"
    }
  }
}

type Row { year: Year, point: Point, columns: Size }

pub fn parse(name: Str, contents: [u8]) -> Curve {
  text = contents.utf8_lossy()
  lines = text.trim_prefix("\u{feff}").lines().map(line => line.trim())
  rows = parse_rows(lines)
  if rows.size < 2 { fail Error.too_short }

  var details = List<Text>()
  if heading(lines) is some(words) { details.push("Its heading: {words}") }
  details.push("SHA-256 {codec.hex(sha256.sha256(contents))}")
  Curve { name, origin: :supplied, details, first_year: rows[0].year, points: interpolate(rows) }
}

// A published curve begins with a comment that cites its source.
fn heading(lines: [Str]) -> Text? {
  comment = try (try lines.first()).strip_prefix("#")
  phrase.parse(comment.trim_chars("#"))
}

// Returns the rows with the oldest first. They aren't sorted, since a year that's out of place is
// probably a typing mistake.
fn parse_rows(lines: [Str]) -> List<Row> {
  var rows = List<Row>()
  for index, line in lines {
    if line.is_empty() or line.starts_with("#") { continue }
    row = parse_row(line) catch problem { fail Error.line(index + 1, problem) }

    // A cell that's missing or split in two would put another number in its place.
    if rows.first() is some(first) and row.columns != first.columns {
      fail Error.line(index + 1, :uneven_columns)
    }

    if not can_follow(rows, row.year) { fail Error.line(index + 1, :out_of_order) }
    rows.push(row)
  }

  if rows.size >= 2 and rows[0].year > rows[1].year { rows.reverse() }
  rows
}

fn can_follow(rows: [Row], year: Year) -> Bool {
  previous = rows.last() else return true
  if rows.size == 1 { return year != previous.year }
  (year - previous.year).sign() == (rows[1].year - rows[0].year).sign()
}

fn parse_row(line: Str) -> Row {
  cells = if line.has(',') { line.split(',').list() } else { line.words().list() }
  [year_cell, age_cell, sigma_cell, ..] = cells else fail Problem.too_few_columns
  year = parse_cal_bp(year_cell) else fail Problem.bad_year
  age = parse_between(age_cell, -100_000.0, 100_000.0) else fail Problem.bad_age
  sigma = parse_between(sigma_cell, 0.0, 100_000.0) else fail Problem.bad_uncertainty
  Row { year, point: Point { age, sigma }, columns: cells.size }
}

fn parse_cal_bp(cell: Str) -> Year? {
  years_ago = try cell.trim().to_float()
  if years_ago != years_ago.floor() { return none }
  Year.of(try (F64(calendar.present) - years_ago).to_int())
}

fn parse_between(cell: Str, low: F64, high: F64) -> F64? {
  number = try cell.trim().to_float()
  if low <= number <= high { number } else { none }
}

// Fills in the years between the rows along straight lines.
fn interpolate(rows: [Row]) -> List<Point> {
  var points: List<Point> = [rows[0].point]
  for at in 1..rows.size {
    (from, to) = (rows[at - 1].point, rows[at].point)
    years = rows[at].year - rows[at - 1].year

    // Written this way, a flat stretch is exactly flat, so that its years are equally probable.
    for passed in 1..years {
      share = F64(passed) / F64(years)
      points.push(Point {
        age: from.age + (to.age - from.age) * share,
        sigma: from.sigma + (to.sigma - from.sigma) * share,
      })
    }

    points.push(to)
  }

  points
}

// Reads a run's sheet: a CSV file with a header, and a row for each measurement.
import csv
import ./curve { Curve }
import ./form { Form }
import ./measurement { Measurement }
import ./phrase { Phrase }

pub table Column | is_required: Bool {
  sample         | true
  code           | true
  age            | true
  uncertainty    | true
  excluded       | false
  curve          | false
}

pub type Problem =
  | not_csv(csv.ErrorKind)
  | ditto_mark
  | missing_column(Column)
  | repeated_column(Column)
  | nearly_excluded(heading: Text)
  | cell_count(found: Size, wanted: Size)
  | blank(Column)
  | bad_age
  | bad_uncertainty
  | not_a_reason(Text)
  | repeated_code(code: Text, first_line: Size)
  | unknown_curve(name: Text)
  | ambiguous_curve(name: Text)
  | second_curve(first_line: Size)
  | no_measurements

fn Problem.message(self) -> LogLine {
  match self {
    :not_csv(kind) => "{kind.message()}"
    :ditto_mark =>
      "a quote isn't closed on its line, and looks like a ditto mark: write the cell out"
    :missing_column(column) => "the header has no {column.name} column"
    :repeated_column(column) => "the header has more than one {column.name} column"
    :nearly_excluded(heading) => "the heading {heading} would be ignored: use excluded"
    :cell_count(found, wanted) => "the header has {wanted} cells, but this row has {found}"
    :blank(column) => "the {column.name} can't be blank"
    :bad_age => "the age must be whole years, from -100000 to 100000"
    :bad_uncertainty => "the uncertainty must be whole years, from 1 to 100000"
    :not_a_reason(cell) => "excluded can't be just {cell}: leave it blank or give a reason"
    :repeated_code(code, first_line) => "the code {code} is already on line {first_line}"
    :unknown_curve(name) => "no curve on offer is named {name}"
    :ambiguous_curve(name) => "more than one curve on offer is named {name}"
    :second_curve(first_line) => "this sample has a different curve on line {first_line}"
    :no_measurements => "the sheet has no measurements"
  }
}

pub data Error { line: Size, problem: Problem }

pub Error is Shown {
  fn text(self) -> LogLine { "line {@line}: {@problem.message()}" }
}

// The curve is a position among those on offer, or none if the row doesn't name one.
pub data Row { sample: Phrase, entry: Measurement, curve: Size? }

pub data Sheet {
  rows: List<Row>,
  // The headings of the columns that weren't read.
  ignored: List<Text>,
}

type Header { width: Size, positions: Map<Column, Size>, ignored: List<Text> }

// Each code so far, and each sample's curve, by visible key.
type Seen { code_lines: Map<Text, Size> = Map(), curves: Map<Text, NamedCurve> = Map() }
type NamedCurve { curve: Size, line: Size }

// Fails with the first faulty line.
pub fn parse(contents: [u8], curve_names: [Text]) -> Sheet {
  text = contents.utf8_lossy()
  invalid_at = contents.find_invalid_utf8() else return parse_text(text, curve_names)

  // An earlier line may have a mistake of its own.
  line = contents[..invalid_at].count(byte => byte == '\n') + 1
  _ = parse_text(text, curve_names) catch e {
    if e.line < line { fail e }
  }

  fail Error { line, problem: :not_csv(:invalid_utf8) }
}

spec fn key_of(row: Row) -> [u8] { phrase.visible_key(row.sample) }

spec fn is_named_by(filled: Form, row: Row) -> Bool {
  filled.sample is some(name) and phrase.visible_key(name) == key_of(row)
}

// The form has these rows and no others, under their first spelling, and on their curve.
spec fn holds_just(filled: Form, rows: [Row], curves: [Frozen<Curve>]) -> Bool {
  named = rows.first_where(row => row.curve is not none)?.curve else 0
  rows.size > 0
    and filled.sample == rows[0].sample
    and filled.measurements == rows.map(row => row.entry)
    and filled.override is none
    and named < curves.size
    and identical(filled.curve, curves[named])
}

// Returns a form for each sample, in order of first appearance. The starting curve comes first.
pub fn Sheet.forms(self, curves: [Frozen<Curve>]) -> List<Form> {
  claim every filled in result {
    holds_just(filled, @rows.filter(row => is_named_by(filled, row)), curves)
  }

  // No row is lost, or given to two samples.
  claim every row in @rows {
    any filled in result { is_named_by(filled, row) }
  }

  claim every row in @rows {
    every at, filled in result {
      every earlier in 0..at {
        not (is_named_by(filled, row) and is_named_by(result[earlier], row))
      }
    }
  }

  groups = @rows.group_by(row => phrase.visible_key(row.sample)).values()
  var forms = List<Form>()
  for at, rows in groups {
    invariant forms.size == at
      and every done, filled in forms { holds_just(filled, groups[done], curves) }

    forms.push(form_for(rows, curves))
  }

  forms
}

fn form_for(rows: [Row], curves: [Frozen<Curve>]) -> Form {
  claim holds_just(result, rows, curves)

  named = rows.first_where(row => row.curve is not none)?.curve
  var filled = Form.new(curves[named else 0])
  filled.apply(:name_sample(rows[0].sample))
  filled.apply(:add_all(rows.map(row => row.entry)))
  filled
}

fn parse_text(text: Str, curve_names: [Text]) -> Sheet {
  var reader = csv.reader(text, ',')
  if not next_filled_row(edit reader, text) { fail Error { line: 1, problem: :no_measurements } }
  header_line = reader.line
  header = Header.parse(reader.row) catch problem { fail Error { line: header_line, problem } }

  var rows = List<Row>(), seen = Seen {}
  while next_filled_row(edit reader, text) {
    line = reader.line
    row = header.parse_row(reader.row, curve_names) catch problem { fail Error { line, problem } }
    seen.add(row, line) catch problem { fail Error { line, problem } }
    rows.push(row)
  }

  if rows.is_empty() { fail Error { line: header_line, problem: :no_measurements } }
  Sheet { rows, ignored: header.ignored }
}

fn next_filled_row(edit reader: csv.Reader, text: Str) -> Bool {
  loop {
    has_row = reader.next() catch e {
      // A quote that's left open is only noticed at the next one, so `e.line` can be too late.
      is_ditto = leaves_ditto_open(text.lines()[reader.line - 1])
      fail Error {
        line: reader.line,
        problem: if is_ditto { :ditto_mark } else { :not_csv(e.kind) },
      }
    }

    if not has_row { return false }
    if reader.row.any(is_opened_by_ditto) { fail Error { line: reader.line, problem: :ditto_mark } }
    if reader.row.any(cell => not phrase.looks_blank(cell)) { return true }
  }
}

// To CSV, a quote that's typed alone in a cell opens one that takes in the rows below.
fn is_opened_by_ditto(cell: Str) -> Bool {
  (first_line, some(_)) = cell.cut('\n') else return false
  phrase.looks_blank(first_line.cut(',').0)
}

// This is for the first line of a row that isn't valid CSV, as when a ditto mark has no partner.
fn leaves_ditto_open(line: Str) -> Bool {
  closed = csv.rows("{line}\n\"", ',') catch _ { return false }
  closed[0].any(is_opened_by_ditto)
}

fn Header.parse(cells: [Text]) -> Header {
  var positions = Map<Column, Size>(), ignored = List<Text>()
  for at, cell in cells {
    heading = phrase.parse(cell) else "column {at + 1}"
    if Column.from_name(phrase.visible_key(heading)) is some(column) {
      if positions.has(column) { fail Problem.repeated_column(column) }
      positions[column] = at
    } else {
      ignored.push(heading)
    }
  }

  for column in Column.all {
    if column.is_required and not positions.has(column) { fail Problem.missing_column(column) }
  }

  // Ignoring such a column would average in the very rows that it marks.
  if not positions.has(:excluded)
      and ignored.first_where(other => phrase.visible_key(other).contains("exclu")) is some(near) {
    fail Problem.nearly_excluded(near)
  }

  Header { width: cells.size, positions, ignored }
}

// A column that the sheet doesn't have is blank in every row.
fn Header.cell(self, cells: [Text], column: Column) -> Text {
  if @positions.get(column) is some(at) { cells[at] } else { "" }
}

fn Header.parse_row(self, cells: [Text], curve_names: [Text]) -> Row {
  if cells.size != @width { fail Problem.cell_count(cells.size, @width) }

  sample = phrase.parse(@cell(cells, :sample)) else fail Problem.blank(:sample)
  code = phrase.parse(@cell(cells, :code)) else fail Problem.blank(:code)
  age = measurement.parse_age(@cell(cells, :age)) else fail Problem.bad_age
  uncertainty =
    measurement.parse_uncertainty(@cell(cells, :uncertainty)) else fail Problem.bad_uncertainty
  exclusion = parse_exclusion(@cell(cells, :excluded))
  curve = find_curve(@cell(cells, :curve), curve_names)
  Row { sample, entry: Measurement { code, age, uncertainty, exclusion }, curve }
}

// These mean that the row isn't excluded, so taking one as a reason would do the opposite.
const denials = ["no", "n", "none", "n/a", "false", "0", "-"]

fn parse_exclusion(cell: Str) -> Phrase? {
  reason = try phrase.parse(cell)
  if denials.has(phrase.visible_key(reason)) { fail Problem.not_a_reason(reason) }
  reason
}

fn find_curve(cell: Str, curve_names: [Text]) -> Size? {
  name = try phrase.parse(cell)
  at = curve_names.find(name) else fail Problem.unknown_curve(name)
  if curve_names[at + 1..].has(name) { fail Problem.ambiguous_curve(name) }
  at
}

// Fails if the row clashes with an earlier one.
fn Seen.add(edit self, row: Row, line: Size) {
  code_key = phrase.visible_key(row.entry.code)
  if @code_lines.get(code_key) is some(first) { fail Problem.repeated_code(row.entry.code, first) }
  @code_lines[code_key] = line

  curve = row.curve else return
  first = @curves.get_or_insert(phrase.visible_key(row.sample), NamedCurve { curve, line })
  if first.curve != curve { fail Problem.second_curve(first.line) }
}

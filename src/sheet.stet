// Reads a run's sheet: a CSV file with a header, and a row for each measurement. Its parts take
// that in three steps: splitting the text, checking the rows, and grouping them into forms.
part sheet_csv, sheet_rows, sheet_forms

import csv
import ./curve { Curve }
import ./form { Form }
import ./measurement { Measurement }
import ./phrase { Phrase }

pub table Column | is_required: Bool {
  sample         | true
  code           | true
  age            | true
  uncertainty    | true
  excluded       | false
  curve          | false
}

pub type Problem =
  | not_csv(csv.ErrorKind)
  | ditto_mark
  | missing_column(Column)
  | repeated_column(Column)
  | nearly_excluded(heading: Text)
  | cell_count(found: Size, wanted: Size)
  | blank(Column)
  | bad_age
  | bad_uncertainty
  | not_a_reason(Text)
  | repeated_code(code: Text, first_line: Size)
  | unknown_curve(name: Text)
  | ambiguous_curve(name: Text)
  | second_curve(first_line: Size)
  | no_measurements

fn Problem.message(self) -> LogLine {
  match self {
    :not_csv(kind) => "{kind.message()}"
    :ditto_mark =>
      "a quote isn't closed on its line, and looks like a ditto mark: write the cell out"
    :missing_column(column) => "the header has no {column.name} column"
    :repeated_column(column) => "the header has more than one {column.name} column"
    :nearly_excluded(heading) => "the heading {heading} would be ignored: use excluded"
    :cell_count(found, wanted) => "the header has {wanted} cells, but this row has {found}"
    :blank(column) => "the {column.name} can't be blank"
    :bad_age => "the age must be whole years, from -100000 to 100000"
    :bad_uncertainty => "the uncertainty must be whole years, from 1 to 100000"
    :not_a_reason(cell) => "excluded can't be just {cell}: leave it blank or give a reason"
    :repeated_code(code, first_line) => "the code {code} is already on line {first_line}"
    :unknown_curve(name) => "no curve on offer is named {name}"
    :ambiguous_curve(name) => "more than one curve on offer is named {name}"
    :second_curve(first_line) => "this sample has a different curve on line {first_line}"
    :no_measurements => "the sheet has no measurements"
  }
}

pub data Error { line: Size, problem: Problem }

pub Error is Shown {
  fn text(self) -> LogLine { "line {@line}: {@problem.message()}" }
}

// The curve is a position among those on offer, or none if the row doesn't name one.
pub data Row { sample: Phrase, entry: Measurement, curve: Size? }

pub data Sheet {
  rows: List<Row>,
  // The headings of the columns that weren't read.
  ignored: List<Text>,
}

// Fails with the first faulty line.
pub fn parse(contents: [u8], curve_names: [Text]) -> Sheet {
  text = contents.utf8_lossy()
  invalid_at = contents.find_invalid_utf8() else return parse_text(text, curve_names)

  // An earlier line may have a mistake of its own.
  line = contents[..invalid_at].count(byte => byte == '\n') + 1
  _ = parse_text(text, curve_names) catch e {
    if e.line < line { fail e }
  }

  fail Error { line, problem: :not_csv(:invalid_utf8) }
}

fn parse_text(text: Str, curve_names: [Text]) -> Sheet {
  var reader = csv.reader(text, ',')
  if not next_filled_row(edit reader, text) { fail Error { line: 1, problem: :no_measurements } }
  header_line = reader.line
  header = Header.parse(reader.row) catch problem { fail Error { line: header_line, problem } }

  var rows = List<Row>(), seen = Seen {}
  while next_filled_row(edit reader, text) {
    line = reader.line
    row = header.parse_row(reader.row, curve_names) catch problem { fail Error { line, problem } }
    seen.add(row, line) catch problem { fail Error { line, problem } }
    rows.push(row)
  }

  if rows.is_empty() { fail Error { line: header_line, problem: :no_measurements } }
  Sheet { rows, ignored: header.ignored }
}

// Checks a sheet's header and each of its rows. Of several mistakes on one line, the first that's
// checked here is the one that's reported.
part of sheet

type Header { width: Size, positions: Map<Column, Size>, ignored: List<Text> }

// Each code so far, and each sample's curve, by visible key.
type Seen { code_lines: Map<Text, Size> = Map(), curves: Map<Text, NamedCurve> = Map() }
type NamedCurve { curve: Size, line: Size }

// These mean that the row isn't excluded, so taking one as a reason would do the opposite.
const denials = ["no", "n", "none", "n/a", "false", "0", "-"]

fn Header.parse(cells: [Text]) -> Header {
  var positions = Map<Column, Size>(), ignored = List<Text>()
  for at, cell in cells {
    heading = phrase.parse(cell) else "column {at + 1}"
    if Column.from_name(phrase.visible_key(heading)) is some(column) {
      if positions.has(column) { fail Problem.repeated_column(column) }
      positions[column] = at
    } else {
      ignored.push(heading)
    }
  }

  for column in Column.all {
    if column.is_required and not positions.has(column) { fail Problem.missing_column(column) }
  }

  // Ignoring such a column would average in the very rows that it marks.
  if not positions.has(:excluded)
      and ignored.first_where(other => phrase.visible_key(other).contains("exclu")) is some(near) {
    fail Problem.nearly_excluded(near)
  }

  Header { width: cells.size, positions, ignored }
}

// A column that the sheet doesn't have is blank in every row.
fn Header.cell(self, cells: [Text], column: Column) -> Text {
  if @positions.get(column) is some(at) { cells[at] } else { "" }
}

fn Header.parse_row(self, cells: [Text], curve_names: [Text]) -> Row {
  if cells.size != @width { fail Problem.cell_count(cells.size, @width) }

  sample = phrase.parse(@cell(cells, :sample)) else fail Problem.blank(:sample)
  code = phrase.parse(@cell(cells, :code)) else fail Problem.blank(:code)
  age = measurement.parse_age(@cell(cells, :age)) else fail Problem.bad_age
  uncertainty =
    measurement.parse_uncertainty(@cell(cells, :uncertainty)) else fail Problem.bad_uncertainty
  exclusion = parse_exclusion(@cell(cells, :excluded))
  curve = find_curve(@cell(cells, :curve), curve_names)
  Row { sample, entry: Measurement { code, age, uncertainty, exclusion }, curve }
}

fn parse_exclusion(cell: Str) -> Phrase? {
  reason = try phrase.parse(cell)
  if denials.has(phrase.visible_key(reason)) { fail Problem.not_a_reason(reason) }
  reason
}

fn find_curve(cell: Str, curve_names: [Text]) -> Size? {
  name = try phrase.parse(cell)
  at = curve_names.find(name) else fail Problem.unknown_curve(name)
  if curve_names[at + 1..].has(name) { fail Problem.ambiguous_curve(name) }
  at
}

// Fails if the row clashes with an earlier one.
fn Seen.add(edit self, row: Row, line: Size) {
  code_key = phrase.visible_key(row.entry.code)
  if @code_lines.get(code_key) is some(first) { fail Problem.repeated_code(row.entry.code, first) }
  @code_lines[code_key] = line

  curve = row.curve else return
  first = @curves.get_or_insert(phrase.visible_key(row.sample), NamedCurve { curve, line })
  if first.curve != curve { fail Problem.second_curve(first.line) }
}

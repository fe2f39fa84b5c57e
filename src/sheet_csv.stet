// Splits a sheet's text into rows of cells, and catches the ditto marks that would swallow rows.
part of sheet

// Moves the reader on to the next row that isn't blank, and returns false if there's none.
fn next_filled_row(edit reader: csv.Reader, text: Str) -> Bool {
  loop {
    has_row = reader.next() catch e {
      // A quote that's left open is only noticed at the next one, so `e.line` can be too late.
      is_ditto = leaves_ditto_open(text.lines()[reader.line - 1])
      fail Error {
        line: reader.line,
        problem: if is_ditto { :ditto_mark } else { :not_csv(e.kind) },
      }
    }

    if not has_row { return false }
    if reader.row.any(is_opened_by_ditto) { fail Error { line: reader.line, problem: :ditto_mark } }
    if reader.row.any(cell => not phrase.looks_blank(cell)) { return true }
  }
}

// To CSV, a quote that's typed alone in a cell opens one that takes in the rows below.
fn is_opened_by_ditto(cell: Str) -> Bool {
  (first_line, some(_)) = cell.cut('\n') else return false
  phrase.looks_blank(first_line.cut(',').0)
}

// This is for the first line of a row that isn't valid CSV, as when a ditto mark has no partner.
// The reader gives no cells for such a row, so the line is read again by itself, with a line break
// and a quote added. If it left a quote open, that closes the cell as a partner on the next line
// would, and the cell can be judged as usual. If it didn't, the added quote is left open, and
// reading fails.
fn leaves_ditto_open(line: Str) -> Bool {
  closed = csv.rows("{line}\n\"", ',') catch _ { return false }
  closed[0].any(is_opened_by_ditto)
}

const published_style = """
  ## Test data, laid out like IntCal's
  # CAL BP, 14C age,Sigma,Delta 14C,Sigma
  1954,2040,20,-12.0,2.5
  1950,2000,10,-11.5,1.2

  1949,2005,12,-11.0,1.5
  """

test "a file's rows become one point for each year" {
  loaded = parse("test.14c", published_style)
  expect loaded.span_text() == "5 BC to AD 1" and loaded.title() == "test.14c"
  expect loaded.points.map(point => point.age) == [2040.0, 2030.0, 2020.0, 2010.0, 2000.0, 2005.0]
  expect loaded.points.map(point => point.sigma) == [20.0, 17.5, 15.0, 12.5, 10.0, 12.0]
  expect loaded.details[0] == "Its heading: Test data, laid out like IntCal's"
}

test "a flat stretch is exactly flat, from its first row to its last" (age: u16, years: u8) {
  loaded = parse("a", "{10 + Int(years)},70000.1,3\n{1 + Int(years)},{age}.3,12.7\n0,{age}.3,12.7")
  expect loaded.points[9..].all(point => point == loaded.points[9])
}

test "the checksum is of the file's bytes" {
  expect parse("a", "1,1,1\n0,0,1\n").details
    == ["SHA-256 4fbd3d581dbf19aacb048361eee69d3474d2dfc6f23fa2a2034f3d2a09bb0a16"]
}

test "rows may run either way, with commas or spaces" {
  text = each("0,5,1\n2,9,1", "2, 9, 1\r\n0, 5, 1\r\n", "\u{feff}2.0\t9  1\n 0 5 1")
  loaded = parse("a", text)
  expect loaded.first_year == 1948 and loaded.points.map(point => point.age) == [9.0, 7.0, 5.0]
}

test "a bad row is refused, with its line number" {
  (row, problem) = each(
    ("10,20", Problem.too_few_columns),
    ("ten,20,5", Problem.bad_year),
    ("10.5,20,5", Problem.bad_year),
    ("1e300,20,5", Problem.bad_year),
    ("10,,20,5", Problem.bad_age),
    ("10,NaN,5", Problem.bad_age),
    ("10,20,-1", Problem.bad_uncertainty),
    ("10,20,inf", Problem.bad_uncertainty),
    ("20,20,5", Problem.out_of_order),
    ("25,20,5", Problem.out_of_order),
  )
  expect parse("a", "# comment\n30,30,5\n20,20,5\n{row}") fails Error.line(4, found)
    and found == problem
}

test "one year isn't a curve" {
  expect parse("a", each("", "# only a comment", "10,20,5")) fails Error.too_short
  expect parse("a", "10,20,5\n10,30,5") fails Error.line(2, :out_of_order)
}

test "damage to a file is refused, or leaves finite points" (at: u8, byte: u8) {
  var contents = copy published_style.bytes
  contents[at % contents.size] = byte
  loaded = parse("a", contents) catch _ { return }
  expect loaded.points.all(point => point.age.is_finite() and point.sigma.is_finite())
}

test "a blank cell between tabs doesn't move the uncertainty into the age's place" {
  text = "3000\t3000\t10\t12.0\t1.5\n2600\t\t10\t14.1\t1.5\n2400\t2400\t10\t3.0\t1.5\n"
  expect parse("a", text) fails Error.line(2, _)
}

type Slip = blank_cell | lost_cell | split_cell | joined_cells | cut_off

test "a slip in one row's cells is refused, or changes no year that's read" {
  separator = each(",", ", ", "\t", "   ")
  var rows = ["4 2040 20 12 25", "2 2000 10 11 12", "0 2005 12 10 15"].map(row => {
    row.words().map(cell => Text(cell))
  })

  whole = parse("a", rows.map(row => row.join(separator)).join("\n"))

  (at, column) = (each(0..3), each(0..4))
  cell = copy rows[at][column]
  match each(Slip.all) {
    :blank_cell => rows[at][column] = ""
    :lost_cell => _ = rows[at].remove(column)
    :split_cell => rows[at][column] = "{cell[..1]}{separator}0{cell[1..]}"
    :joined_cells => rows[at][column] = cell + rows[at].remove(column + 1)
    :cut_off => {
      rows.truncate(at + 1)
      rows[at].truncate(column + 1)
      rows[at][column].truncate(1)
    }
  }

  loaded = parse("a", rows.map(row => row.join(separator)).join("\n")) catch _ { return }
  for offset, point in loaded.points { expect whole.point(loaded.first_year + offset) == point }
}

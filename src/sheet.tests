import system { FakeDisk }
import ./fixtures { mixed_sheet }
import ./keyboard { down, listed, opened }

with Fs, Disk, FileInfo, FileControl = FakeDisk.new()

const on_offer: List<Text> = ["line.14c", "Wiggles", "Plateaus", "twin.14c", "twin.14c"]
const top = "sample,code,age,uncertainty,excluded,curve\n"

test "each row is read by its headings, and the other columns are named" {
  found = parse(mixed_sheet, on_offer)
  expect found.ignored == ["d13C"] and found.rows.size == 8
  expect found.rows[1].sample == "Hearth, east" and found.rows[1].curve is none
  expect found.rows[7] == Row {
    sample: "Post",
    entry: Measurement { code: "L-8", age: 3000, uncertainty: 30, exclusion: "low yield" },
    curve: 1,
  }
}

test "a byte-order mark, CRLF and blank rows make no difference" {
  saved = each(
    "\u{feff}{mixed_sheet.replace("\n", "\r\n")}\r\n,,,,,,\r\n",
    "\u{feff}{mixed_sheet.replace("Sample", `"Sample"`)}",
    "\n,,\n{mixed_sheet.replace("\n", "\n \n\"\", ,\u{a0}\n")}",
  )
  expect parse(saved, on_offer) == parse(mixed_sheet, on_offer)
}

test "columns come in any order or case, and those that are ignored may repeat or be unnamed" {
  found = parse("Note, AGE ,,UNCERTAINTY,note,Code,sample\nx,-5,y,7,z,A,Pit", on_offer)
  expect found.ignored == ["Note", "column 3", "note"]
  entry = Measurement { code: "A", age: -5, uncertainty: 7 }
  expect found.rows == [Row { sample: "Pit", entry, curve: none }]
}

test "cells are tidied as typed entries are" {
  found = parse("{top}\" Pit\n \"\"A\"\"\", L  1 , 20 ,+5,\u{200b}, Wiggles ", on_offer)
  entry = Measurement { code: "L 1", age: 20, uncertainty: 5 }
  expect found.rows == [Row { sample: `Pit "A"`, entry, curve: 1 }]
}

test "a mistake refuses the sheet at its own line, whatever comes later" {
  (row, problem) = each(
    ("Pit,B,1,1,", Problem.cell_count(5, 6)),
    ("Pit,B,1,1,,,", Problem.cell_count(7, 6)),
    (" ,B,1,1,,", Problem.blank(:sample)),
    ("Pit,\u{ad},1,1,,", Problem.blank(:code)),
    ("Pit,B,,1,lost,", Problem.bad_age),
    ("Pit,B,1.5,1,,", Problem.bad_age),
    ("Pit,B,100001,1,,", Problem.bad_age),
    ("Pit,B,1,0,,", Problem.bad_uncertainty),
    ("Pit,B,1,1,No,", Problem.not_a_reason("No")),
    ("Bog,a\u{ad},1,1,old,", Problem.repeated_code("a\u{ad}", 2)),
    ("Bog,B,1,1,,wiggles", Problem.unknown_curve("wiggles")),
    ("Bog,B,1,1,,twin.14c", Problem.ambiguous_curve("twin.14c")),
    ("PIT,B,1,1,,line.14c", Problem.second_curve(2)),
    ("\"Pit,B,1,1,,", Problem.not_csv(:unclosed_quote)),
    ("Pit,B,1,1,,\"", Problem.ditto_mark),
    ("Pit,B,1,1,\" ,\nPit,C,1,1,\" ,", Problem.ditto_mark),
    ("Pit,B,1,1,\",\nPit,C,1,1,,\"", Problem.ditto_mark),
    ("\"\n\",,,,,", Problem.ditto_mark),
    ("Pit 6\",B,1,1,,", Problem.not_csv(:bare_quote)),
  )

  // Both the line break in a cell and the blank line count.
  text = "{top}Pit,A,1,1,\"two\nlines\",Wiggles\n\n{row}\nshort\n"
  expect parse(concat([text, [0xff]]), on_offer) fails Error { line: 5, problem: found }
    and found == problem
}

test "a cell that only denies an exclusion is a mistake, however it's written" {
  word = each("no", "n", "none", "n/a", "false", "0", "-")
  cell = each(Text(word), word.upper_ascii(), " {word}\u{a0}", "\u{200b}{word}")
  expect parse("{top}Pit,A,1,1,{cell},", on_offer) fails Error {
    line: 2,
    problem: :not_a_reason(_),
  }
}

test "anything else under excluded is a reason" {
  reason = each("no collagen", "no.", "nope", "na", "00", "--", "yes")
  expect parse("{top}Pit,A,1,1,{reason},", on_offer).rows[0].entry.exclusion == Text(reason)
}

test "a reason in a sheet can start with no, and a typed one can be just that" {
  var desk = opened(fixtures.shared_stem_sheet.replace("2600,30,", "2600,30,no collagen"))
  expect listed(desk.press(""))[0] == "Pit 1 READY"
  expect desk.press("\rxno\r").contains("Excluded: no ")
}

test "a column of the six can't be repeated, and only two can be missing" {
  column = each(Column.all)
  doubled = "{column.name.upper_ascii()},{top}"
  expect parse(doubled, on_offer) fails Error { line: 1, problem: :repeated_column(repeated) }
    and repeated == column

  renamed = "{top.replace(column.name, "other")}Pit,A,1,1,,"
  if column is :excluded | :curve {
    expect parse(renamed, on_offer).rows.size == 1
  } else {
    expect parse(renamed, on_offer) fails Error { line: 1, problem: :missing_column(missing) }
      and missing == column
  }
}

test "a row isn't blank if an ignored cell is filled" {
  expect parse("{mixed_sheet}\n,,-25.0,,,,", on_offer) fails Error { line: 10, .. }
}

test "a sheet needs a measurement" {
  text = each(Text(""), top, "{top},,,,,\n")
  expect parse(text, on_offer) fails Error { line: 1, problem: :no_measurements }
}

test "a sheet in another encoding is refused, since different names could read alike" {
  contents = concat(["{top}Pit,A,1,1,,\nG", [0xf6], "l,B,1,1,,\nshort"])
  expect parse(contents, on_offer) fails Error { line: 3, problem: :not_csv(:invalid_utf8) }
}

test "a damaged sheet is never refused at a line before the damage" (at: u16, byte: u8) {
  var contents = copy mixed_sheet.bytes
  position = at % contents.size
  contents[position] = each(byte, '"', ',', '\n', '\r')
  _ = parse(contents, on_offer) catch e {
    expect e.line > contents[..position].count(earlier => earlier == '\n')
  }
}

test "a quote that's left open is put down to its own line, though a later cell is quoted" {
  expect parse(mixed_sheet.replace(`east",L-2`, "east,L-2"), on_offer) fails Error { line: 3, .. }
}

test "a direction mark doesn't split a sample" {
  mark = each(fixtures.direction_marks)
  var desk =
    opened("Sample,Code,Age,Uncertainty,Excluded\nPit/2,L-1,2650,30,\nPit{mark}/2,L-2,2900,30,")
  expect listed(desk.press("")) == ["Pit/2 2 DISAGREE FAILED TEST"]
  expect desk.press("w").contains("nothing to write")
}

test "no invisible character, wherever it is, makes a second sample or a second code" {
  curves = [fixtures.zigzag()]
  for hidden in fixtures.invisible_characters() {
    for at in 0..=4 {
      marked = "{"Pi 2"[..at]}{hidden}{"Pi 2"[at..]}"

      // The ages are off the curve, which is quick to work out.
      forms = parse("{top}Pi 2,A,9000,1,,\n{marked},B,9000,1,,", on_offer).forms(curves)
      expect forms.map(filled => filled.measurements.size) == [2]
      expect parse("{top}A,{marked},1,1,,\nB,Pi 2,1,1,,", on_offer) fails Error {
        line: 3,
        problem: :repeated_code(_, 2),
      }
    }
  }
}

test "a row that's marked under any heading about excluding is never put to use" (
  before: Text,
  after: Text,
  place: u8,
) {
  word = each("exclu", "EXCLUDE", "Excluded", "eXcLuSiOn", "Ex\u{ad}c\u{200e}lude")
  var headings: List<Text> = ["sample", "code", "age", "uncertainty"]
  var cells: List<Text> = ["Pit", "A", "1", "1"]
  heading = "{before}{word} {after}"
  headings.insert(place % 5, `"` + heading.replace(`"`, `""`) + `"`)
  cells.insert(place % 5, "rootlets")

  found = parse("{headings.join(",")}\n{cells.join(",")}", on_offer) catch e {
    expect e.line == 1
    return
  }

  expect found.rows[0].entry.exclusion == "rootlets"
}

test "any other heading is still ignored, as is a near one beside Excluded" {
  (sheet, heading) = each(
    (fixtures.plain_sheet.replace("Excluded", "Omit"), "Omit"),
    (
      "{fixtures.plain_sheet}\n".replace(",\n", ",,\n").replace("Excluded", "Excluded,Excluded by"),
      "Excluded by",
    ),
  )
  var desk = opened(sheet)
  screen = desk.press("")
  expect listed(screen) == ["Pit 2 READY", "Ditch 1 READY"]
  expect screen.contains("Columns ignored: {heading}\n")
}

test "wherever ditto marks are typed, a sheet that opens has every row" (marks: List<(u8, u8)>) {
  ending = each("\n", "\r\n")
  var rows: List<List<Text>> = [
    ["site", "sample", "code", "age", "uncertainty", "excluded", "note"],
  ]
  for number in 1..=4 {
    rows.push(["Tell", "Pit", "L-{number}", "1", "1", "", "oak"])
  }

  // They come in pairs in one column, since a quote that's never closed is refused anyway.
  spellings = [`"`, `"`, `" `, "\"\t", "\"\u{200e}"]
  for (place, choice) in marks.first_items(2) {
    (row, column) = (1 + place % 3, place / 3 % 7)
    rows[row][column] = spellings[choice % spellings.size]
    rows[row + 1 + choice / 8 % (4 - row)][column] = `"`
  }

  found = parse(rows.map(cells => cells.join(",") + ending).join(""), on_offer) catch e {
    expect rows[e.line - 1].any(cell => cell.has('"'))
    return
  }

  expect found.rows.map(row => row.entry.code) == ["L-1", "L-2", "L-3", "L-4"]
}

test "a ditto mark that a spreadsheet saved, or a note of two lines, loses no row" {
  (second, third) = each((`""""`, `""""`), ("\"oak,\nash\"", ""))
  start = "Sample,Code,Age,Uncertainty,Notes\nPit,L-1,2650,30,charcoal\n"
  var desk = opened("{start}Pit,L-2,2600,30,{second}\nPit,L-3,2900,30,{third}\n")
  expect listed(desk.press("")) == ["Pit 3 DISAGREE FAILED TEST"]
}

test "any other quoted cell is read as it stands" {
  (cell, reason) = each(
    (`", oak"`, ", oak"),
    ("\" oak\n, ash\"", "oak , ash"),
    ("\"\"\",\nash\"", `", ash`),
    ("\"oak \"\",\"\"\nash\"", `oak "," ash`),
  )
  expect parse("{top}Pit,A,1,1,{cell},", on_offer).rows[0].entry.exclusion == Text(reason)
}

test "a ditto mark in the header is a mistake too" {
  text = "sample,code,age,uncertainty,\"\nPit,A,1,1,\"\nPit,B,1,1,"
  expect parse(text, on_offer) fails Error { line: 1, problem: :ditto_mark }
}

test "any jumble of quotes and line endings is refused at a line that it has" (choices: List<u8>) {
  pieces = [`"`, ",", "\n", "\r", " ", "a", "\u{feff}"]
  jumble = choices.first_items(8).map(choice => pieces[choice % pieces.size]).join("")
  text = each(Text(""), top) + jumble
  expect parse(text, on_offer) fails Error { line, .. } and 1 <= line <= text.count("\n") + 1
}

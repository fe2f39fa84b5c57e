import system { FakeDisk }
import ./fixtures { mixed_rows }
import ./keyboard { Desk, down, escape, listed, opened, opening, pit_and_bog, up }

with Fs, Disk, FileInfo, FileControl = FakeDisk.new()

test "without a sheet, the form is a run of one" {
  var desk = Desk.new(supplied: [])
  expect desk.press("").contains("Curve (c)  MADE-UP: Wiggles")
  expect listed(desk.press("a\r2650\r30\rs")) == ["not named yet 1 UNNAMED MADE-UP CURVE"]
  expect desk.press("q").contains("1 sample has uncertified measurements")
}

test "a row has the first state that applies" {
  run_as_written()
  var desk = Desk.new()
  expect listed(desk.press("s")) == ["not named yet 0 EMPTY"]
  for (typed, row) in [
    ("a\r1000\r10\ra\r1200\r10\r", "not named yet 2 DISAGREE FAILED TEST"),
    ("owhy\r", "not named yet 2 UNNAMED FAILED TEST"),
    ("nPit\r", "Pit 2 CHECK FAILED TEST"),
    ("w\r", "Pit 2 CERTIFIED FAILED TEST"),
    ("xodd\r", "Pit 1 READY"),
    ("dydya\r2990\r30\r", "Pit 1 CHECK INCOMPLETE"),
    ("w\r", "Pit 1 CERTIFIED INCOMPLETE"),
    ("xodd\r", "Pit 0 EMPTY"),
  ] {
    expect listed(desk.press("\r{typed}s")) == [row]
  }
}

test "a long name gives way to the state and the warnings" {
  (columns, rows) = each((120, 12), (80, 24), (60, 14), (40, 8))
  var desk = Desk.new((columns, rows), [])
  screen = desk.press("a\r5\r10\ra\r200\r10\rowhy\rnPit {"遺跡 deep ".repeat(20)}\rs")
  for wanted in ["Pit", "2 CHECK", "INCOMPLETE", "FAILED TEST", "MADE-UP CURVE"] {
    expect listed(screen).any(row => row.contains(wanted))
  }

  if columns >= 80 { expect listed(screen).size == 1 }
}

test "n opens a new sample on the starting curve, with the run's rounding" {
  var desk = Desk.new()
  screen = desk.press("nPit\rc{down}\rrpsnDitch\r")
  expect ["Ditch", "zigzag.14c", "10 years", "Press a to add"].all(words => screen.contains(words))
  expect listed(desk.press("snPost{escape}")) == ["Pit 0 EMPTY MADE-UP CURVE", "Ditch 0 EMPTY"]
}

test "the arrows select a sample, and Enter opens it on its first row" {
  var desk = Desk.new()
  expect desk.press("{pit_and_bog}aL-3\r1500\r20\rs{up}\r").contains("1000 ± 20 BP")
  expect desk.press("d").contains("Delete L-1?")
  expect desk.press("{escape}s{down}\r").contains("1500 ± 14.1 BP")
  expect desk.press("q").contains("2 samples have uncertified measurements")
}

test "a sheet's samples are listed in order of first appearance, under their first spelling" {
  saved = "\u{feff}{fixtures.mixed_sheet}\n,,,,,,\n".replace("\n", "\r\n")
  var desk = opened(each(Text(fixtures.mixed_sheet), saved))
  screen = desk.press("")
  expect listed(screen) == mixed_rows and screen.contains("Columns ignored: d13C\n")
}

test "hundreds of ignored columns don't hide the samples" {
  var desk = opened("{fixtures.mixed_sheet}\n".replace("\n", "{",".repeat(500)}\n"))
  screen = desk.press("")
  expect listed(screen) == mixed_rows and screen.contains("Columns ignored: d13C, column 8, ")
}

test "a row far down a long list has its whole state and all its warnings" {
  run_as_written()
  name = "Tell Abu Hureyra trench E level 325 charred rye grain from beside the hearth"
  var sheet = "sample,code,age,uncertainty,excluded,curve\n"
  for number in 1..=60 { sheet.add("{name} {number},L-{number},1000,20,lost,\n") }
  var desk = opened("{sheet}{name},A,5,10,,Wiggles\n{name},B,200,10,,")
  expect not desk.press("").contains("FAILED")

  screen = desk.press("{opening(60)}owhy\rw\rs")
  expect screen.contains("2 CERTIFIED INCOMPLETE, FAILED TEST, MADE-UP CURVE")
}

import system { FakeDisk }
import ./keyboard { Desk, listed }

with Fs, Disk, FileInfo, FileControl = FakeDisk.new()

test "without a sheet, the form is a run of one" {
  var desk = Desk.new(supplied: [])
  expect desk.press("").contains("Curve (c)  MADE-UP: Wiggles")
  expect listed(desk.press("a\r2650\r30\rs")) == ["not named yet 1 UNNAMED MADE-UP CURVE"]
  expect desk.press("q").contains("1 sample has uncertified measurements")
}

test "a row has the first state that applies" {
  run_as_written()
  var desk = Desk.new()
  expect listed(desk.press("s")) == ["not named yet 0 EMPTY"]
  for (typed, row) in [
    ("a\r1000\r10\ra\r1200\r10\r", "not named yet 2 DISAGREE FAILED TEST"),
    ("owhy\r", "not named yet 2 UNNAMED FAILED TEST"),
    ("nPit\r", "Pit 2 CHECK FAILED TEST"),
    ("w\r", "Pit 2 CERTIFIED FAILED TEST"),
    ("xodd\r", "Pit 1 READY"),
    ("dydya\r2990\r30\r", "Pit 1 CHECK INCOMPLETE"),
    ("w\r", "Pit 1 CERTIFIED INCOMPLETE"),
    ("xodd\r", "Pit 0 EMPTY"),
  ] {
    expect listed(desk.press("\r{typed}s")) == [row]
  }
}

test "a long name gives way to the state and the warnings" {
  (columns, rows) = each((120, 12), (80, 24), (60, 14), (40, 8))
  var desk = Desk.new((columns, rows), [])
  screen = desk.press("a\r5\r10\ra\r200\r10\rowhy\rnPit {"遺跡 deep ".repeat(20)}\rs")
  for wanted in ["Pit", "2 CHECK", "INCOMPLETE", "FAILED TEST", "MADE-UP CURVE"] {
    expect listed(screen).any(row => row.contains(wanted))
  }

  if columns >= 80 { expect listed(screen).size == 1 }
}

import system { FakeDisk }
import ./fixtures
import ./folder { expect_file, file_names }
import ./keyboard { Desk, clear_field, down, escape, listed, opened, opening, up }

with Fs, Disk, FileInfo, FileControl = FakeDisk.new()

test "without a sheet, the form is a run of one" {
  var desk = Desk.new(supplied: [])
  expect desk.press("").contains("Curve (c)  MADE-UP: Wiggles")
  expect listed(desk.press("a\r2650\r30\rs")) == ["not named yet 1 UNNAMED MADE-UP CURVE"]
  expect desk.press("q").contains("1 sample has uncertified measurements")
}

test "a row has the first state that applies" {
  run_as_written()
  var desk = Desk.new()
  expect listed(desk.press("s")) == ["not named yet 0 EMPTY"]
  for (typed, row) in [
    ("a\r1000\r10\ra\r1200\r10\r", "not named yet 2 DISAGREE FAILED TEST"),
    ("owhy\r", "not named yet 2 UNNAMED FAILED TEST"),
    ("nPit\r", "Pit 2 CHECK FAILED TEST"),
    ("w\r", "Pit 2 CERTIFIED FAILED TEST"),
    ("xodd\r", "Pit 1 READY"),
    ("dydya\r2990\r30\r", "Pit 1 CHECK INCOMPLETE"),
    ("w\r", "Pit 1 CERTIFIED INCOMPLETE"),
    ("xodd\r", "Pit 0 EMPTY"),
  ] {
    expect listed(desk.press("\r{typed}s")) == [row]
  }
}

test "a long name gives way to the state and the warnings" {
  (columns, rows) = each((120, 12), (80, 24), (60, 14), (40, 8))
  var desk = Desk.new((columns, rows), [])
  screen = desk.press("a\r5\r10\ra\r200\r10\rowhy\rnPit {"遺跡 deep ".repeat(20)}\rs")
  for wanted in ["Pit", "2 CHECK", "INCOMPLETE", "FAILED TEST", "MADE-UP CURVE"] {
    expect listed(screen).any(row => row.contains(wanted))
  }

  if columns >= 80 { expect listed(screen).size == 1 }
}

const pit_and_bog = "nPit\raL-1\r1000\r20\rsnBog\raL-2\r1500\r20\r"

test "n opens a new sample on the starting curve, with the run's rounding" {
  var desk = Desk.new()
  screen = desk.press("nPit\rc{down}\rrpsnDitch\r")
  expect ["Ditch", "zigzag.14c", "10 years", "Press a to add"].all(words => screen.contains(words))
  expect listed(desk.press("snPost{escape}")) == ["Pit 0 EMPTY MADE-UP CURVE", "Ditch 0 EMPTY"]
}

test "the arrows select a sample, and Enter opens it on its first row" {
  var desk = Desk.new()
  expect desk.press("{pit_and_bog}aL-3\r1500\r20\rs{up}\r").contains("1000 ± 20 BP")
  expect desk.press("d").contains("Delete L-1?")
  expect desk.press("{escape}s{down}\r").contains("1500 ± 14.1 BP")
  expect desk.press("q").contains("2 samples have uncertified measurements")
}

test "another sample's code or name can't be typed" {
  (typed, refusal) = each(
    (Text("al-1\r1500\r20\r"), "l-1 is already in the run, under Pit."),
    ("e{clear_field}L\u{ad}-1\r\r\r", "is already in the run, under Pit."),
    ("n{clear_field}PIT\r", "PIT is already in the run."),
    ("sn pit \r", "pit is already in the run."),
    ("snbog\r", "bog is already in the run."),
  )
  var desk = Desk.new()
  earlier = desk.press("{pit_and_bog}s")
  expect desk.press("\r{typed}").contains(refusal)
  expect desk.press("{escape}s") == earlier
}

test "a name that's asked for by w can't be another sample's" {
  var desk = Desk.new()
  expect desk.press("a\r1000\r20\rsnBog\rs{up}\rwbog\r").contains("bog is already in the run.")
}

test "a name can change its case, and a name or a code that's given up is free again" {
  var desk = Desk.new()
  _ = desk.press("{pit_and_bog}n{clear_field}BOG\rn 2\rdysnBog\raL-2\r1500\r20\r")
  expect listed(desk.press("s")) == ["Pit 1 READY", "BOG 2 0 EMPTY", "Bog 1 READY"]
}

test "a blank code is refused once there's a second sample, even beside an empty, unnamed one" {
  var desk = Desk.new()
  _ = desk.press(each("snBog\r", "a\r1000\r20\ram3\r1000\r20\rxodd\rsnBog\r"))
  expect not desk.press("a").contains("Lab code       M")
  expect desk.press("\r1500\r20\r").contains("A code can't be blank")
  expect desk.state.form().measurements.is_empty()

  // The cursor has gone back to the code.
  _ = desk.press("L-1\r\r\r")
  expect desk.state.form().measurements.map(entry => entry.code) == ["L-1"]
}

test "a run of one gets spare codes, whether or not it's from a sheet" {
  var desk = each(Desk.new(supplied: []), opened("sample,code,age,uncertainty\nPit,A,2600,30"))
  spare = "M{desk.state.form().measurements.size + 1}"
  expect desk.press("s\ra").contains("Lab code       {spare}")
  _ = desk.press("\r2650\r30\r")
  expect desk.state.form().measurements.last()?.code == spare
}

test "w counts, Esc cancels, and Enter writes for the READY samples" {
  run_as_written()
  var desk = Desk.new()
  expect desk.press("{pit_and_bog}snDitch\rsw")
    .contains("Write 2 certificates, and leave 1 uncertified sample?")
  _ = desk.press(escape)
  expect Fs.files.is_empty()

  screen = desk.press("w\r")
  expect listed(screen) == ["Pit 1 CERTIFIED", "Bog 1 CERTIFIED", "Ditch 0 EMPTY"]
  expect screen.contains("2 certificates written to certificates/")
  expect not desk.press("\rs").contains("written")

  // Ditch has no measurements to lose.
  _ = desk.press("q")
  expect desk.session.has_quit()
}

test "w has nothing to write for an unnamed sample" {
  var desk = Desk.new(supplied: [])
  expect desk.press("a\r2650\r30\rsw").contains("nothing to write. That leaves 1 uncertified")
  expect not desk.press("\r").contains("writ") and Fs.files.is_empty()
}

const first_rows: List<Text> = [
  "Pit 2 READY",
  "Hearth, east 2 DISAGREE FAILED TEST",
  "Pit 2 1 READY",
  "Bog 1 CHECK INCOMPLETE",
  "Post 0 EMPTY MADE-UP CURVE",
]

test "a sheet's samples are listed in order of first appearance, under their first spelling" {
  saved = "\u{feff}{fixtures.mixed_sheet}\n,,,,,,\n".replace("\n", "\r\n")
  var desk = opened(each(Text(fixtures.mixed_sheet), saved))
  screen = desk.press("")
  expect listed(screen) == first_rows and screen.contains("Columns ignored: d13C\n")
}

test "a reason in a sheet can start with no, and a typed one can be just that" {
  var desk = opened(fixtures.shared_stem_sheet.replace("2600,30,", "2600,30,no collagen"))
  expect listed(desk.press(""))[0] == "Pit 1 READY"
  expect desk.press("\rxno\r").contains("Excluded: no ")
}

test "any other heading is still ignored, as is a near one beside Excluded" {
  (sheet, heading) = each(
    (fixtures.plain_sheet.replace("Excluded", "Omit"), "Omit"),
    (
      "{fixtures.plain_sheet}\n".replace(",\n", ",,\n").replace("Excluded", "Excluded,Excluded by"),
      "Excluded by",
    ),
  )
  var desk = opened(sheet)
  screen = desk.press("")
  expect listed(screen) == ["Pit 2 READY", "Ditch 1 READY"]
  expect screen.contains("Columns ignored: {heading}\n")
}

test "a ditto mark that a spreadsheet saved, or a note of two lines, loses no row" {
  (second, third) = each((`""""`, `""""`), ("\"oak,\nash\"", ""))
  top = "Sample,Code,Age,Uncertainty,Notes\nPit,L-1,2650,30,charcoal\n"
  var desk = opened("{top}Pit,L-2,2600,30,{second}\nPit,L-3,2900,30,{third}\n")
  expect listed(desk.press("")) == ["Pit 3 DISAGREE FAILED TEST"]
}

test "hundreds of ignored columns don't hide the samples" {
  var desk = opened("{fixtures.mixed_sheet}\n".replace("\n", "{",".repeat(500)}\n"))
  screen = desk.press("")
  expect listed(screen) == first_rows and screen.contains("Columns ignored: d13C, column 8, ")
}

test "certifying together writes just the READY samples, and only once" {
  run_as_written()
  var desk = opened(fixtures.mixed_sheet)
  expect desk.press("w").contains("Write 2 certificates, and leave 3 uncertified samples?")
  expect listed(desk.press(escape)) == first_rows and Fs.files.is_empty()

  rows = listed(desk.press("w\r"))
  expect rows[0] == "Pit 2 CERTIFIED" and rows[2] == "Pit 2 1 CERTIFIED"
  expect_file("Pit.txt", [
    "2625 ± 21.2 BP",
    "96.9%  725–625 cal BC",
    "L-5: 2900 ± 30 BP. Reason: rootlets",
  ])
  expect_file("Pit-2.txt", ["96.6%  50 cal BC – cal AD 45", "Measurements excluded\n  None"])

  expect listed(desk.press("{opening(0)}s{opening(2)}s")) == rows
  expect desk.press("w").contains("nothing to write")
  expect desk.press("\r{opening(0)}q").contains("3 samples have uncertified measurements")
  expect file_names() == ["Pit.txt", "Pit-2.txt"]
}

test "an override outlasts work on another sample, and is certified only from its own preview" {
  run_as_written()
  var desk = opened(fixtures.mixed_sheet)
  screen = desk.press("{opening(1)}oone twig\rs{opening(2)}aL-9\r1960\r20\rsw\r")
  expect listed(screen)[1..3] == ["Hearth, east 2 CHECK FAILED TEST", "Pit 2 2 CERTIFIED"]
  expect file_names() == ["Pit.txt", "Pit-2.txt"]

  expect listed(desk.press("{opening(1)}w\rs"))[1] == "Hearth, east 2 CERTIFIED FAILED TEST"
  expect_file("Hearth-east.txt", ["Reason: one twig", "*** FAILED", "96.2%  655–515 cal BC"])
}

test "after a change of rounding, new certificates go beside the first" {
  run_as_written()
  var desk = opened(fixtures.mixed_sheet)
  expect listed(desk.press("w\r{opening(3)}rs")) == first_rows
  earlier = copy Fs.files

  _ = desk.press("w\r")
  expect file_names() == ["Pit.txt", "Pit-2.txt", "Pit.2.txt", "Pit-2.2.txt"]
  expect_file("Pit.2.txt", ["98.2%  730–620 cal BC"])
  expect_file("Pit-2.2.txt", ["97.5%  50 cal BC – cal AD 50"])
  for path, contents in earlier { expect Fs.files[path] == contents }
}

test "the sheet's codes and names can't be typed again, and a new sample comes last" {
  var desk = opened(fixtures.mixed_sheet)
  bog = desk.press(opening(3))
  for typed in [Text("al-1\r4990\r30\r"), "al-5\r4990\r30\r", "n{clear_field}PIT\r"] {
    expect desk.press(typed).contains("is already in the run") and desk.press(escape) == bog
  }

  expect desk.press("s{down}npit 2\r").contains("pit 2 is already in the run.")
  screen = desk.press("{clear_field}Ditch\r")
  expect ["(n) Ditch", "(c)  line.14c", "Press a to add"].all(words => screen.contains(words))
  expect listed(desk.press("s")) == first_rows + [Text("Ditch 0 EMPTY")]
}

test "a direction mark doesn't split a sample" {
  mark = each(fixtures.direction_marks)
  var desk =
    opened("Sample,Code,Age,Uncertainty,Excluded\nPit/2,L-1,2650,30,\nPit{mark}/2,L-2,2900,30,")
  expect listed(desk.press("")) == ["Pit/2 2 DISAGREE FAILED TEST"]
  expect desk.press("w").contains("nothing to write")
}

test "a code can't be typed or pasted again with a direction mark in it" {
  code = "L-{each(fixtures.direction_marks)}1"
  entered = each(code, "\x1b[200~{code}\x1b[201~")
  var desk = opened(fixtures.plain_sheet)
  expect desk.press("{opening(1)}a{entered}\r1500\r25\r")
    .contains("L-1 is already in the run, under Pit.")
}

test "nor can it be pasted again with a control character in it" {
  code = "L-{each("\x00", "\x01", "\x1f", "\x7f", "\u{9f}")}1"
  var desk = opened(fixtures.plain_sheet)
  expect desk.press("{opening(1)}a\x1b[200~{code}\x1b[201~\r1500\r25\r").contains("L-1 is already")
}

test "among a sheet's samples, a code can't be left blank or be blanked" {
  var desk = opened(fixtures.shared_stem_sheet)
  pit = desk.press(opening(0))
  typed = each(Text("a\r2630\r30\r"), "a \u{ad}\r2630\r30\r", "e{clear_field}\r\r\r")
  expect desk.press(typed).contains("A code can't be blank in a run of several samples.")
  expect desk.press(escape) == pit
}

test "if the first write fails, it says which and why, and nothing is certified" {
  run_as_written()
  var desk = opened(fixtures.mixed_sheet)
  Fs.files["certificates"] = []
  screen = desk.press("w\r")
  expect screen.contains(`Pit wasn't written: "certificates": it isn't a folder`)
  expect listed(screen) == first_rows
}

test "if a later write fails, trying again writes only the rest" {
  run_as_written()
  var desk = opened(fixtures.mixed_sheet)
  Fs.free_bytes = 800  // There's room for one certificate.
  screen = desk.press("w\r")
  expect screen.contains("Pit 2 wasn't written") and screen.contains("1 certificate written")
  expect listed(screen) == [Text("Pit 2 CERTIFIED")] + first_rows[1..]

  Fs.free_bytes = 1 << 20
  expect not desk.press("w\r").contains("wasn't written")
  expect file_names() == ["Pit.txt", "Pit-2.txt"]
}

test "a row far down a long list has its whole state and all its warnings" {
  run_as_written()
  name = "Tell Abu Hureyra trench E level 325 charred rye grain from beside the hearth"
  var sheet = "sample,code,age,uncertainty,excluded,curve\n"
  for number in 1..=60 { sheet.add("{name} {number},L-{number},1000,20,lost,\n") }
  var desk = opened("{sheet}{name},A,5,10,,Wiggles\n{name},B,200,10,,")
  expect not desk.press("").contains("FAILED")

  screen = desk.press("{opening(60)}owhy\rw\rs")
  expect screen.contains("2 CERTIFIED INCOMPLETE, FAILED TEST, MADE-UP CURVE")
}

test "CHANGED is shown beside every other warning, whatever the screen's size" {
  run_as_written()
  size = each((120, 12), (80, 24), (78, 24), (70, 14), (40, 8))
  name = "Pit {"遺跡 deep ".repeat(each(0, 200))}"
  sheet = "sample,code,age,uncertainty\n{name},A,5,10\n{name},B,200,10"
  var desk = Desk.with_sheet(sheet, [], size)
  _ = desk.press("\rowhy\rw\r")

  desk = Desk.with_sheet(sheet, [], size)
  for keys in ["\rowhy\r", "w", "{escape}s"] {
    screen = desk.press(keys)
    for wanted in ["Pit", "INCOMPLETE", "FAILED", "MADE-UP", "CHANGED"] {
      expect screen.contains(wanted)
    }
  }
}

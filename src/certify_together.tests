// Pressing w in the list of samples.
import system { FakeDisk }
import ./fixtures { mixed_rows }
import ./folder { expect_file, file_names }
import ./keyboard { Desk, escape, listed, opened, opening, pit_and_bog }

with Fs, Disk, FileInfo, FileControl = FakeDisk.new()

test "w counts, Esc cancels, and Enter writes for the READY samples" {
  run_as_written()
  var desk = Desk.new()
  expect desk.press("{pit_and_bog}snDitch\rsw")
    .contains("Write 2 certificates, and leave 1 uncertified sample?")
  _ = desk.press(escape)
  expect Fs.files.is_empty()

  screen = desk.press("w\r")
  expect listed(screen) == ["Pit 1 CERTIFIED", "Bog 1 CERTIFIED", "Ditch 0 EMPTY"]
  expect screen.contains("2 certificates written to certificates/")
  expect not desk.press("\rs").contains("written")

  // Ditch has no measurements to lose.
  _ = desk.press("q")
  expect desk.session.has_quit()
}

test "w has nothing to write for an unnamed sample" {
  var desk = Desk.new(supplied: [])
  expect desk.press("a\r2650\r30\rsw").contains("nothing to write. That leaves 1 uncertified")
  expect not desk.press("\r").contains("writ") and Fs.files.is_empty()
}

test "certifying together writes just the READY samples, and only once" {
  run_as_written()
  var desk = opened(fixtures.mixed_sheet)
  expect desk.press("w").contains("Write 2 certificates, and leave 3 uncertified samples?")
  expect listed(desk.press(escape)) == mixed_rows and Fs.files.is_empty()

  rows = listed(desk.press("w\r"))
  expect rows[0] == "Pit 2 CERTIFIED" and rows[2] == "Pit 2 1 CERTIFIED"
  expect_file("Pit.txt", [
    "2625 ± 21.2 BP",
    "96.9%  725–625 cal BC",
    "L-5: 2900 ± 30 BP. Reason: rootlets",
  ])
  expect_file("Pit-2.txt", ["96.6%  50 cal BC – cal AD 45", "Measurements excluded\n  None"])

  expect listed(desk.press("{opening(0)}s{opening(2)}s")) == rows
  expect desk.press("w").contains("nothing to write")
  expect desk.press("\r{opening(0)}q").contains("3 samples have uncertified measurements")
  expect file_names() == ["Pit.txt", "Pit-2.txt"]
}

test "an override outlasts work on another sample, and is certified only from its own preview" {
  run_as_written()
  var desk = opened(fixtures.mixed_sheet)
  screen = desk.press("{opening(1)}oone twig\rs{opening(2)}aL-9\r1960\r20\rsw\r")
  expect listed(screen)[1..3] == ["Hearth, east 2 CHECK FAILED TEST", "Pit 2 2 CERTIFIED"]
  expect file_names() == ["Pit.txt", "Pit-2.txt"]

  expect listed(desk.press("{opening(1)}w\rs"))[1] == "Hearth, east 2 CERTIFIED FAILED TEST"
  expect_file("Hearth-east.txt", ["Reason: one twig", "*** FAILED", "96.2%  655–515 cal BC"])
}

test "after a change of rounding, new certificates go beside the first" {
  run_as_written()
  var desk = opened(fixtures.mixed_sheet)
  expect listed(desk.press("w\r{opening(3)}rs")) == mixed_rows
  earlier = copy Fs.files

  _ = desk.press("w\r")
  expect file_names() == ["Pit.txt", "Pit-2.txt", "Pit.2.txt", "Pit-2.2.txt"]
  expect_file("Pit.2.txt", ["98.2%  730–620 cal BC"])
  expect_file("Pit-2.2.txt", ["97.5%  50 cal BC – cal AD 50"])
  for path, contents in earlier { expect Fs.files[path] == contents }
}

test "if the first write fails, it says which and why, and nothing is certified" {
  run_as_written()
  var desk = opened(fixtures.mixed_sheet)
  Fs.files["certificates"] = []
  screen = desk.press("w\r")
  expect screen.contains(`Pit wasn't written: "certificates": it isn't a folder`)
  expect listed(screen) == mixed_rows
}

test "if a later write fails, trying again writes only the rest" {
  run_as_written()
  var desk = opened(fixtures.mixed_sheet)
  Fs.free_bytes = 800  // There's room for one certificate.
  screen = desk.press("w\r")
  expect screen.contains("Pit 2 wasn't written") and screen.contains("1 certificate written")
  expect listed(screen) == [Text("Pit 2 CERTIFIED")] + mixed_rows[1..]

  Fs.free_bytes = 1 << 20
  expect not desk.press("w\r").contains("wasn't written")
  expect file_names() == ["Pit.txt", "Pit-2.txt"]
}

import system { FakeDisk }
import ./fixtures
import ./keyboard { Desk, down, escape, listed, opened, page_down, screen_after, two_repeats, up }
import ./measurement { Measurement }

with Fs, Disk, FileInfo, FileControl = FakeDisk.new()

const actions = [
  "a\r2490\r20\r",
  "a\r2510\r20\r",
  "a\r2990\r30\r",
  "a\r5\r30\r",
  "a\r9000\r1\r",
  "c{down}\r",
  "xodd\r",
  "owhy\r",
  "dy",
  "e",
  "c",
  "m",
  "n",
  "r",
  "p",
  "w",
  "wPit\r",
  "\r",
  "\t",
  up,
  down,
  page_down,
  "wPit\r{page_down}",
  escape,
]

// Two that are six standard deviations apart fail the test, among up to twenty repeats.
fn are_far_apart(one: Measurement, other: Measurement) -> Bool {
  (one.age - other.age).pow(2) > 36 * (one.uncertainty.pow(2) + other.uncertainty.pow(2))
}

// Opens the plain sheet with Pit certified, and since changed so that it fails the test.
fn failed_and_changed(columns: Int) -> Desk {
  run_as_written()
  var earlier = opened(fixtures.plain_sheet)
  _ = earlier.press("w\r")
  Desk.with_sheet(fixtures.plain_sheet.replace("2600", "2900"), [fixtures.line()], (columns, 24))
}

test "a result at the end of the curve is marked" {
  expect screen_after("a\r2990\r30\r").contains("INCOMPLETE  The sample may be older than 1051 BC")
  expect screen_after("a\r9000\r30\r").contains("INCOMPLETE  The age is off the curve")
  expect not screen_after(two_repeats).contains("INCOMPLETE")
}

test "a narrow screen still says that the curve is made up" {
  var desk = Desk.new((40, 8))
  expect desk.press("c{down}\rr").contains("MADE-UP")
}

test "the preview is still marked when its warnings have scrolled away" {
  var desk = Desk.new(supplied: [])
  screen = desk.press("a\r100\r40\rwPit\r{down.repeat(10)}")
  expect screen.contains("67.2%  cal AD 1800–1945") and not screen.contains("***")
  expect screen.contains("INCOMPLETE") and screen.contains("MADE-UP")
}

test "no dialog hides a warning" {
  var desk = Desk.new(each((80, 24), (120, 12), (40, 8)))

  // With eight curves their list is at its tallest. The last one is made up, and in use.
  for number in 1..=4 { _ = desk.press("cm{number}\r\r\r\r\r\r") }
  _ = desk.press("a\r5\r10\ra\r200\r10\rowhy\rnPit\r")
  keys = each(Text("a"), "e", "x", "d", "n", "c", "cm", "q", "w", "w{page_down}{page_down}")
  screen = desk.press(keys)
  expect desk.state.dialog is not none
  expect ["INCOMPLETE", "FAILED", "MADE-UP"].all(warning => screen.contains(warning))
}

test "a dialog has no warnings if the result has none" {
  screen = screen_after("{two_repeats}{each(Text("a"), "wPit\r")}")
  expect not ["INCOMPLETE", "FAILED", "MADE-UP"].any(warning => screen.contains(warning))
}

test "whatever is typed, dates are never on screen without their warnings" (
  choices: List<u8>,
  columns: u8,
  rows: u8,
) {
  run_as_written()
  var desk = Desk.new((40 + columns % 80, 8 + rows % 30))
  for choice in choices.first_items(20) {
    screen = desk.press(actions[choice % actions.size])
    if desk.state.form().is_incomplete() { expect screen.contains("INCOMPLETE") }
    if desk.state.form().curve.origin is :made_up { expect screen.contains("MADE-UP") }

    // These are worked out from the entries, and not taken from the form's result.
    used = desk.state.form().measurements.filter(entry => entry.exclusion is none)
    ages = used.map(entry => entry.age)
    is_scattered = used.any(one => used.any(other => are_far_apart(one, other)))
    if is_scattered { expect screen.contains("FAILED") }
    if is_scattered and desk.state.form().override is none { expect not screen.contains(" cal ") }
    if used.size > 0 and ages.all(age => age == 5) { expect screen.contains("INCOMPLETE") }
    if screen.contains("or earlier") or screen.contains("or later") {
      expect screen.contains("INCOMPLETE")
    }
  }
}

test "CHANGED is shown beside every other warning, whatever the screen's size" {
  run_as_written()
  size = each((120, 12), (80, 24), (78, 24), (70, 14), (40, 8))
  name = "Pit {"遺跡 deep ".repeat(each(0, 200))}"
  sheet = "sample,code,age,uncertainty\n{name},A,5,10\n{name},B,200,10"
  var desk = Desk.with_sheet(sheet, [], size)
  _ = desk.press("\rowhy\rw\r")

  desk = Desk.with_sheet(sheet, [], size)
  for keys in ["\rowhy\r", "w", "{escape}s"] {
    screen = desk.press(keys)
    for wanted in ["Pit", "INCOMPLETE", "FAILED", "MADE-UP", "CHANGED"] {
      expect screen.contains(wanted)
    }
  }
}

test "a CHANGED row's warnings share a line from 79 columns" {
  (columns, separator) = each((79, ", "), (78, "\n"))
  var desk = failed_and_changed(columns)
  expect listed(desk.press("")).join("\n")
    == "Pit 2 DISAGREE FAILED TEST{separator}CHANGED\nDitch 1 CERTIFIED"
}

test "any other row's warnings share a line from 70 columns" {
  (columns, separator) = each((70, ", "), (69, "\n"))
  var desk = Desk.new((columns, 24), [])
  expect listed(desk.press("nPit\ra\r1000\r10\ra\r1200\r10\rs")).join("\n")
    == "Pit 2 DISAGREE FAILED TEST{separator}MADE-UP CURVE"
}

test "under a dialog, CHANGED keeps its own line, and isn't repeated on the last row" {
  var desk = failed_and_changed(79)
  rows = desk.press("\ra").lines().map(row => Text(row.trim()))
  expect rows[22..]
    == ["CHANGED  certificates/Pit.txt differs from what the sheet gives", "FAILED TEST"]
}

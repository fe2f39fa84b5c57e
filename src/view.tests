import system { FakeDisk }
import ./calendar
import ./keyboard { Desk, clear_field, down, escape, page_down, up }
import ./made_up { Recipe }
import ./measurement { Measurement }

with Fs, Disk, FileInfo, FileControl = FakeDisk.new()

// Two measurements that agree, and fit the zigzag curve in three places.
const two_repeats = "a\r2490\r20\ra\r2510\r20\r"

fn screen_after(typed: Str) -> Text {
  var desk = Desk.new()
  desk.press(typed)
}

test "repeats that agree are combined into separate ranges" {
  screen = screen_after(two_repeats)
  expect screen.contains("The repeats agree (T = 0.50 ≤ 3.84, df 1)  2500 ± 14.1 BP")
  expect screen.contains("95.4%  740–695 cal BC (29.3%)")
    and screen.contains("420–380 cal BC (22.6%)")
  expect screen.contains("68.3%  730–705 cal BC (22.8%)")
}

test "repeats that disagree show neither an average nor dates" {
  screen = screen_after("a\r2400\r20\ra\r2600\r20\r")
  expect screen.contains("FAILED: the repeats disagree, and are not averaged")
  expect not screen.contains("2500") and not screen.contains("cal BC")
}

test "a mistake is explained, and the cursor goes to it" {
  var desk = Desk.new()
  expect desk.press("a\r24x\r20\r").contains("Enter whole years, from -100000")
  expect desk.press("\x7f50\r\r").contains("2450 ± 20 BP")
  expect desk.press("a\r2450\r0\r").contains("Enter whole years, from 1 to")
  expect not desk.press(escape).contains("Add a measurement")
  expect desk.state.form().measurements.size == 1
}

test "a lab code can't be entered twice" {
  expect screen_after("aOxA-1\r2450\r20\raoxa-1\r2450\r20\r")
    .contains("oxa-1 is already on the form.")
}

test "a measurement can be corrected" {
  screen = screen_after("{two_repeats}{up}e\r{clear_field}2510\r\r")
  expect screen.contains("T = 0.00") and screen.contains("2510 ± 14.1 BP")
}

test "deleting asks first, and a spare code is never one that's in use" {
  var desk = Desk.new()
  expect desk.press("{two_repeats}{up}d").contains("Delete M1?")
  expect desk.press(escape).contains("The repeats agree")
  expect desk.press("dy").contains("2510 ± 20 BP")
  _ = desk.press(two_repeats)
  expect desk.state.form().measurements.map(entry => entry.code) == ["M2", "M3", "M4"]
  expect desk.press("dydydyed").contains("Press a to add a measurement.")
}

test "r changes the rounding" {
  expect screen_after("{two_repeats}r").contains("740–690 cal BC")
  expect screen_after("{two_repeats}rr").contains("Rounding (r) 1 year")
}

test "a result at the end of the curve is marked" {
  expect screen_after("a\r2990\r30\r").contains("INCOMPLETE  The sample may be older than 1051 BC")
  expect screen_after("a\r9000\r30\r").contains("INCOMPLETE  The age is off the curve")
  expect not screen_after(two_repeats).contains("INCOMPLETE")
}

test "an outlier stands out, and can be excluded for a reason" {
  var desk = Desk.new()
  expect desk.press("a\r2800\r20\r{two_repeats}").contains("+10.0σ")
  expect desk.press("{up}{up}x \r").contains("This can't be blank.")

  screen = desk.press("rootlets\r")
  expect screen.contains("2500 ± 14.1 BP") and screen.contains("Excluded: rootlets")
  expect screen.contains("-0.5σ") and screen.contains("+0.5σ")

  // Correcting it doesn't bring it back, but x does.
  expect desk.press("e\r\r5\r").contains("Excluded: rootlets")
  expect desk.press("x").contains("+1.5σ")
}

test "an override needs a reason, is shown as a failure, and can be undone" {
  var desk = Desk.new()
  expect not desk.press("a\r1000\r10\roa\r1200\r10\ro\r").contains("cal AD")

  screen = desk.press("the client asked\r")
  expect screen.contains("FAILED: the repeats disagree, but were averaged anyway")
  expect screen.contains("cal AD")
  expect not desk.press("o").contains("cal AD")
}

test "p gives the plot the whole screen, and keeps its warnings" {
  screen = screen_after("a\r2990\r30\rpd")
  expect screen.contains("2990 BP ┄") and screen.contains("INCOMPLETE")
  expect not screen.contains("Measurements") and not screen.contains("Delete")
  expect screen_after("a\r2990\r30\rpp").contains("Measurements")
}

test "choosing another curve recalculates the dates" {
  var desk = Desk.new()
  expect desk.press("{two_repeats}c").contains("1051 BC to AD 1950")
  screen = desk.press("{down}{down}{down}\r")
  expect screen.contains("Curve (c)  MADE-UP: Straight line") and screen.contains("590–510 cal BC")
  expect desk.press("c{up}{escape}") == screen
  expect desk.press("c\r") == screen and desk.state.curves.size == 4
}

test "a narrow screen still says that the curve is made up" {
  var desk = Desk.new((40, 8))
  expect desk.press("c{down}\rr").contains("MADE-UP")
}

test "a curve can be made up, and stays on offer" {
  var desk = Desk.new()
  _ = desk.press("{two_repeats}cm\r{clear_field}560 BC\r\r{clear_field}0\r\r")
  screen = desk.press("\r")
  expect screen.contains("Curve (c)  MADE-UP: My curve") and screen.contains("older than 560 BC")
  expect desk.press("c").contains("560 BC to AD 1950")
}

test "a made-up curve can't start in year zero, or run backward" {
  expect screen_after("cm\r{clear_field}AD 0\r\r\r\r\r").contains("Enter a year from")
  expect screen_after("cm\r{clear_field}AD 1950\r\r\r\r\r").contains("must come after the oldest")
}

test "w asks for a name, shows the certificate, and writes it at Enter" {
  run_as_written()
  var desk = Desk.new()
  expect desk.press("{two_repeats}w").contains("Name the sample")
  expect desk.press("Hearth 3\r").contains("RADIOCARBON DATING CERTIFICATE") and Fs.files.is_empty()
  expect desk.press("\r").contains("Certificate written to certificates/Hearth-3.txt")
  expect Fs.files["certificates/Hearth-3.txt"].contains("29.3%  740–695 cal BC")

  // After a change, that file is no longer this form's certificate.
  expect not desk.press("r").contains("Certificate written")
  expect desk.press("w\r").contains("Hearth-3.2.txt")
  expect Fs.files["certificates/Hearth-3.2.txt"].contains("740–690 cal BC")
}

test "after any change, on any curve, the form is no longer certified" {
  run_as_written()
  var desk = Desk.new()
  curve_keys = each(Text(""), "c{down}\r")
  expect desk.press("{curve_keys}{two_repeats}wPit\r\r").contains("Certificate written")

  // Looking changes nothing.
  expect desk.press("ppw{escape}e{escape}c{escape}").contains("Certificate written")

  change = each(Text("a\r2500\r20\r"), "e\r\r5\r", "xodd\r", "dy", "n2\r", "r", "c{down}\r")
  expect not desk.press(change).contains("Certificate written")
  expect desk.press("q").contains("Quit without a certificate?")
}

test "accepting the same name, curve or figures leaves the form certified" {
  run_as_written()
  accepted = each("n\r", "c\r", "e\r\r\r")
  expect screen_after("{two_repeats}wPit\r\r{accepted}").contains("Certificate written")
}

test "accepting the same figures is a change if an override lapses" {
  run_as_written()
  var desk = Desk.new()
  expect desk.press("a\r1000\r10\ra\r1200\r10\rowhy\rwPit\r\r").contains("Certificate written")
  expect not desk.press("e\r\r\r").contains("Certificate written")
}

test "the preview is still marked when its warnings have scrolled away" {
  var desk = Desk.new(supplied: [])
  screen = desk.press("a\r100\r40\rwPit\r{down.repeat(10)}")
  expect screen.contains("67.2%  cal AD 1800–1945") and not screen.contains("***")
  expect screen.contains("INCOMPLETE") and screen.contains("MADE-UP")
}

test "no dialog hides a warning" {
  var desk = Desk.new(each((80, 24), (120, 12), (40, 8)))

  // With eight curves their list is at its tallest. The last one is made up, and in use.
  for number in 1..=4 { _ = desk.press("cm{number}\r\r\r\r\r\r") }
  _ = desk.press("a\r5\r10\ra\r200\r10\rowhy\rnPit\r")
  opening = each(Text("a"), "e", "x", "d", "n", "c", "cm", "q", "w", "w{page_down}{page_down}")
  screen = desk.press(opening)
  expect desk.state.dialog is not none
  expect ["INCOMPLETE", "FAILED", "MADE-UP"].all(warning => screen.contains(warning))
}

test "a dialog has no warnings if the result has none" {
  screen = screen_after("{two_repeats}{each(Text("a"), "wPit\r")}")
  expect not ["INCOMPLETE", "FAILED", "MADE-UP"].any(warning => screen.contains(warning))
}

test "w explains why there's no certificate" {
  expect screen_after("w").contains("There are no measurements in use.")
  expect screen_after("nPit\ra\r1000\r10\ra\r1200\r10\rw").contains("Repeats that disagree can't")
}

test "a certificate that can't be written says so, and can be tried again" {
  run_as_written()
  var desk = Desk.new()
  Fs.free_bytes = 0
  expect desk.press("{two_repeats}wPit\r\r").contains("Not written")
  expect desk.state.sample().has_uncertified_work()
  Fs.free_bytes = 1 << 20
  expect desk.press("\r").contains("Certificate written to certificates/Pit.txt")
}

test "quitting asks first, unless there's nothing to lose" {
  run_as_written()
  (typed, has_quit) = each(
    (Text("q"), true),
    ("{two_repeats}q", false),
    ("{two_repeats}qn", false),
    ("{two_repeats}qy", true),
    ("{two_repeats}wPit\r\rq", true),
    ("{two_repeats}wPit\r\rrq", false),
  )
  var desk = Desk.new()
  _ = desk.press(typed)
  expect desk.session.has_quit() == has_quit
}

test "the keys fit on one line of a standard terminal" {
  help = screen_after("a\r1000\r10\ra\r1200\r10\rowhy\r").lines()[23]
  expect help.starts_with("a add") and help.ends_with("q quit")
}

const actions = [
  "a\r2490\r20\r",
  "a\r2510\r20\r",
  "a\r2990\r30\r",
  "a\r5\r30\r",
  "a\r9000\r1\r",
  "c{down}\r",
  "xodd\r",
  "owhy\r",
  "dy",
  "e",
  "c",
  "m",
  "n",
  "r",
  "p",
  "w",
  "wPit\r",
  "\r",
  "\t",
  up,
  down,
  page_down,
  "wPit\r{page_down}",
  escape,
]

// Two that are six standard deviations apart fail the test, among up to twenty repeats.
fn are_far_apart(one: Measurement, other: Measurement) -> Bool {
  (one.age - other.age).pow(2) > 36 * (one.uncertainty.pow(2) + other.uncertainty.pow(2))
}

test "repeats that are centuries apart agree if one is vague enough" {
  expect screen_after("a\r2490\r20\ra\r55\r3030\r").contains("The repeats agree")
}

test "whatever is typed, dates are never on screen without their warnings" (
  choices: List<u8>,
  columns: u8,
  rows: u8,
) {
  run_as_written()
  var desk = Desk.new((40 + columns % 80, 8 + rows % 30))
  for choice in choices.first_items(20) {
    screen = desk.press(actions[choice % actions.size])
    if desk.state.form().is_incomplete() { expect screen.contains("INCOMPLETE") }
    if desk.state.form().curve.origin is :made_up { expect screen.contains("MADE-UP") }

    // These are worked out from the entries, and not taken from the form's result.
    used = desk.state.form().measurements.filter(entry => entry.exclusion is none)
    ages = used.map(entry => entry.age)
    is_scattered = used.any(one => used.any(other => are_far_apart(one, other)))
    if is_scattered { expect screen.contains("FAILED") }
    if is_scattered and desk.state.form().override is none { expect not screen.contains(" cal ") }
    if used.size > 0 and ages.all(age => age == 5) { expect screen.contains("INCOMPLETE") }
    if screen.contains("or earlier") or screen.contains("or later") {
      expect screen.contains("INCOMPLETE")
    }
  }
}

test "ranges that are scrolled to their end still have their level, and say that there are more" {
  many_ranges = "cm\r\r\r{clear_field}300\r{clear_field}100\r\ra\r2625\r21\r"
  screen = screen_after("{many_ranges}\t{page_down.repeat(5)}")
  expect screen.contains("68.3%  470–465 cal BC") and screen.contains("for more")
}

test "wherever the ranges are scrolled, each has its level, and the title says if any are hidden" (
  height: u8,
  length: u8,
  rows: u8,
) {
  recipe = Recipe {
    first_year: -1100,
    last_year: 0,
    wiggle_height: height,
    wiggle_length: 30 + length / 2,
    uncertainty: 12,
  }

  var desk = Desk.new((80, 24 + rows % 20), [recipe.curve("Drawn")])
  var screen = desk.press("{two_repeats}\t")
  dates = copy desk.state.form().outcome.calibration?.dates else panic("the age is on the curve")
  count = dates.two_sigma.size + dates.one_sigma.size
  for _ in 0..count by 3 {
    shown = screen.split_text("│").filter(cell => cell.contains(" cal "))
    for row in shown {
      expect Level.all.first_where(level => row.starts_with(level.title)) is some(level)
        and dates.ranges(level).any(span => row.contains(calendar.span_text(span.first, span.last)))
    }

    expect screen.contains("for more") == (shown.size < count)
    screen = desk.press(down.repeat(3))
  }
}

test "a lab code can't be entered twice by pasting it with a zero-width space" {
  expect screen_after("aOxA-1\r2450\r20\raOxA-1\u{200b}\r2450\r20\r")
    .contains("is already on the form.")
}

test "a soft hyphen isn't a reason to average repeats that disagree" {
  expect screen_after("a\r1000\r10\ra\r1200\r10\ro\u{ad}\r").contains("This can't be blank.")
}

test "repeats that only just fail show a statistic above its limit" {
  expect screen_after("a\r1000\r300\ra\r1980\r400\r").contains("T = 3.842 > 3.841")
}

test "an age just below zero is shown without a sign" {
  screen = screen_after("a\r0\r10\ra\r-1\r100\rp")
  expect screen.contains(" 0 ± 10 BP") and screen.contains(" 0 BP ┄")
}

test "a second certificate's number is shown, though the sample's name is long" {
  run_as_written()
  name = "Tell Abu Hureyra trench E level 325 charred rye grain"
  expect screen_after("{two_repeats}w{name}\r\rrw\r").contains("rye-grain.2.txt")
}

test "a file is named with the sample's words, and its whole path is shown" (choices: List<u8>) {
  run_as_written()
  vocabulary = ["Hearth", "12", "Göbekli", "C\u{327}atal", "काठ", "ถ่าน", "٣", "遺跡", "Ⅳ"]
  words = ["Pit"] + choices.first_items(7).map(choice => vocabulary[choice % vocabulary.size])
  path = "certificates/{words.join("-")}.txt"

  var desk = Desk.new(each((80, 24), (50, 24)))
  screen = desk.press("a\r9000\r20\rw{words.join(" ")}\r\r")
  expect Fs.files.has(path)
  expect screen.replace("\n", "").contains(path)
}

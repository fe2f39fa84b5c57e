import system { FakeDisk }
import ./calendar
import ./keyboard { Desk, clear_field, down, escape, page_down, screen_after, two_repeats, up }
import ./made_up { Recipe }

with Fs, Disk, FileInfo, FileControl = FakeDisk.new()

// The measurements.

test "a mistake is explained, and the cursor goes to it" {
  var desk = Desk.new()
  expect desk.press("a\r24x\r20\r").contains("Enter whole years, from -100000")
  expect desk.press("\x7f50\r\r").contains("2450 ± 20 BP")
  expect desk.press("a\r2450\r0\r").contains("Enter whole years, from 1 to")
  expect not desk.press(escape).contains("Add a measurement")
  expect desk.state.form().measurements.size == 1
}

test "a measurement can be corrected" {
  screen = screen_after("{two_repeats}{up}e\r{clear_field}2510\r\r")
  expect screen.contains("T = 0.00") and screen.contains("2510 ± 14.1 BP")
}

test "deleting asks first, and a spare code is never one that's in use" {
  var desk = Desk.new()
  expect desk.press("{two_repeats}{up}d").contains("Delete M1?")
  expect desk.press(escape).contains("The repeats agree")
  expect desk.press("dy").contains("2510 ± 20 BP")
  _ = desk.press(two_repeats)
  expect desk.state.form().measurements.map(entry => entry.code) == ["M2", "M3", "M4"]
  expect desk.press("dydydyed").contains("Press a to add a measurement.")
}

test "an outlier stands out, and can be excluded for a reason" {
  var desk = Desk.new()
  expect desk.press("a\r2800\r20\r{two_repeats}").contains("+10.0σ")
  expect desk.press("{up}{up}x \r").contains("This can't be blank.")

  screen = desk.press("rootlets\r")
  expect screen.contains("2500 ± 14.1 BP") and screen.contains("Excluded: rootlets")
  expect screen.contains("-0.5σ") and screen.contains("+0.5σ")

  // Correcting it doesn't bring it back, but x does.
  expect desk.press("e\r\r5\r").contains("Excluded: rootlets")
  expect desk.press("x").contains("+1.5σ")
}

// The agreement test.

test "repeats that agree are combined into separate ranges" {
  screen = screen_after(two_repeats)
  expect screen.contains("The repeats agree (T = 0.50 ≤ 3.84, df 1)  2500 ± 14.1 BP")
  expect screen.contains("95.4%  740–695 cal BC (29.3%)")
    and screen.contains("420–380 cal BC (22.6%)")
  expect screen.contains("68.3%  730–705 cal BC (22.8%)")
}

test "repeats that disagree show neither an average nor dates" {
  screen = screen_after("a\r2400\r20\ra\r2600\r20\r")
  expect screen.contains("FAILED: the repeats disagree, and are not averaged")
  expect not screen.contains("2500") and not screen.contains("cal BC")
}

test "repeats that are centuries apart agree if one is vague enough" {
  expect screen_after("a\r2490\r20\ra\r55\r3030\r").contains("The repeats agree")
}

test "repeats that only just fail show a statistic above its limit" {
  expect screen_after("a\r1000\r300\ra\r1980\r400\r").contains("T = 3.842 > 3.841")
}

test "an age just below zero is shown without a sign" {
  screen = screen_after("a\r0\r10\ra\r-1\r100\rp")
  expect screen.contains(" 0 ± 10 BP") and screen.contains(" 0 BP ┄")
}

test "an override needs a reason, is shown as a failure, and can be undone" {
  var desk = Desk.new()
  expect not desk.press("a\r1000\r10\roa\r1200\r10\ro\r").contains("cal AD")

  screen = desk.press("the client asked\r")
  expect screen.contains("FAILED: the repeats disagree, but were averaged anyway")
  expect screen.contains("cal AD")
  expect not desk.press("o").contains("cal AD")
}

test "a soft hyphen isn't a reason to average repeats that disagree" {
  expect screen_after("a\r1000\r10\ra\r1200\r10\ro\u{ad}\r").contains("This can't be blank.")
}

// The ranges, the plot and the keys.

test "r changes the rounding" {
  expect screen_after("{two_repeats}r").contains("740–690 cal BC")
  expect screen_after("{two_repeats}rr").contains("Rounding (r) 1 year")
}

test "ranges that are scrolled to their end still have their level, and say that there are more" {
  many_ranges = "cm\r\r\r{clear_field}300\r{clear_field}100\r\ra\r2625\r21\r"
  screen = screen_after("{many_ranges}\t{page_down.repeat(5)}")
  expect screen.contains("68.3%  470–465 cal BC") and screen.contains("for more")
}

test "wherever the ranges are scrolled, each has its level, and the title says if any are hidden" (
  height: u8,
  length: u8,
  rows: u8,
) {
  recipe = Recipe {
    first_year: -1100,
    last_year: 0,
    wiggle_height: height,
    wiggle_length: 30 + length / 2,
    uncertainty: 12,
  }

  var desk = Desk.new((80, 24 + rows % 20), [recipe.curve("Drawn")])
  var screen = desk.press("{two_repeats}\t")
  dates = copy desk.state.form().outcome.calibration?.dates else panic("the age is on the curve")
  count = dates.two_sigma.size + dates.one_sigma.size
  for _ in 0..count by 3 {
    shown = screen.split_text("│").filter(cell => cell.contains(" cal "))
    for row in shown {
      expect Level.all.first_where(level => row.starts_with(level.title)) is some(level)
        and dates.ranges(level).any(span => row.contains(calendar.span_text(span.first, span.last)))
    }

    expect screen.contains("for more") == (shown.size < count)
    screen = desk.press(down.repeat(3))
  }
}

test "p gives the plot the whole screen, and keeps its warnings" {
  screen = screen_after("a\r2990\r30\rpd")
  expect screen.contains("2990 BP ┄") and screen.contains("INCOMPLETE")
  expect not screen.contains("Measurements") and not screen.contains("Delete")
  expect screen_after("a\r2990\r30\rpp").contains("Measurements")
}

test "the keys fit on one line of a standard terminal" {
  help = screen_after("a\r1000\r10\ra\r1200\r10\rowhy\r").lines()[23]
  expect help.starts_with("a add") and help.ends_with("q quit")
}

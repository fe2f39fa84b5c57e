// Typing a sample's name or a lab code, each of which can be in the run only once.
import system { FakeDisk }
import ./fixtures { mixed_rows }
import ./keyboard {
  Desk, clear_field, down, escape, listed, opened, opening, pit_and_bog, screen_after, up,
}

with Fs, Disk, FileInfo, FileControl = FakeDisk.new()

test "a lab code can't be entered twice" {
  expect screen_after("aOxA-1\r2450\r20\raoxa-1\r2450\r20\r")
    .contains("oxa-1 is already on the form.")
}

test "a lab code can't be entered twice by pasting it with a zero-width space" {
  expect screen_after("aOxA-1\r2450\r20\raOxA-1\u{200b}\r2450\r20\r")
    .contains("is already on the form.")
}

test "another sample's code or name can't be typed" {
  (typed, refusal) = each(
    (Text("al-1\r1500\r20\r"), "l-1 is already in the run, under Pit."),
    ("e{clear_field}L\u{ad}-1\r\r\r", "is already in the run, under Pit."),
    ("n{clear_field}PIT\r", "PIT is already in the run."),
    ("sn pit \r", "pit is already in the run."),
    ("snbog\r", "bog is already in the run."),
  )
  var desk = Desk.new()
  earlier = desk.press("{pit_and_bog}s")
  expect desk.press("\r{typed}").contains(refusal)
  expect desk.press("{escape}s") == earlier
}

test "a spare code is taken too, and that's said before any mistake in the age" {
  var desk = Desk.new(supplied: [fixtures.line()])
  expect desk.press("a\r2650\r30\rsnDitch\ram1\rold\r25\r")
    .contains("m1 is already in the run, under the unnamed sample.")
  expect listed(desk.press("{escape}s")) == ["not named yet 1 UNNAMED", "Ditch 0 EMPTY"]
}

test "a name that's asked for by w can't be another sample's" {
  var desk = Desk.new()
  expect desk.press("a\r1000\r20\rsnBog\rs{up}\rwbog\r").contains("bog is already in the run.")
}

test "the sheet's codes and names can't be typed again, and a new sample comes last" {
  var desk = opened(fixtures.mixed_sheet)
  bog = desk.press(opening(3))
  for typed in [Text("al-1\r4990\r30\r"), "al-5\r4990\r30\r", "n{clear_field}PIT\r"] {
    expect desk.press(typed).contains("is already in the run") and desk.press(escape) == bog
  }

  expect desk.press("s{down}npit 2\r").contains("pit 2 is already in the run.")
  screen = desk.press("{clear_field}Ditch\r")
  expect ["(n) Ditch", "(c)  line.14c", "Press a to add"].all(words => screen.contains(words))
  expect listed(desk.press("s")) == mixed_rows + [Text("Ditch 0 EMPTY")]
}

test "a name can change its case, and a name or a code that's given up is free again" {
  var desk = Desk.new()
  _ = desk.press("{pit_and_bog}n{clear_field}BOG\rn 2\rdysnBog\raL-2\r1500\r20\r")
  expect listed(desk.press("s")) == ["Pit 1 READY", "BOG 2 0 EMPTY", "Bog 1 READY"]
}

test "a code can't be typed or pasted again with a direction mark in it" {
  code = "L-{each(fixtures.direction_marks)}1"
  entered = each(code, "\x1b[200~{code}\x1b[201~")
  var desk = opened(fixtures.plain_sheet)
  expect desk.press("{opening(1)}a{entered}\r1500\r25\r")
    .contains("L-1 is already in the run, under Pit.")
}

test "nor can it be pasted again with a control character in it" {
  code = "L-{each("\x00", "\x01", "\x1f", "\x7f", "\u{9f}")}1"
  var desk = opened(fixtures.plain_sheet)
  expect desk.press("{opening(1)}a\x1b[200~{code}\x1b[201~\r1500\r25\r").contains("L-1 is already")
}

test "a run of one gets spare codes, whether or not it's from a sheet" {
  var desk = each(Desk.new(supplied: []), opened("sample,code,age,uncertainty\nPit,A,2600,30"))
  spare = "M{desk.state.form().measurements.size + 1}"
  expect desk.press("s\ra").contains("Lab code       {spare}")
  _ = desk.press("\r2650\r30\r")
  expect desk.state.form().measurements.last()?.code == spare
}

test "a blank code is refused once there's a second sample, even beside an empty, unnamed one" {
  var desk = Desk.new()
  _ = desk.press(each("snBog\r", "a\r1000\r20\ram3\r1000\r20\rxodd\rsnBog\r"))
  expect not desk.press("a").contains("Lab code       M")
  expect desk.press("\r1500\r20\r").contains("A code can't be blank")
  expect desk.state.form().measurements.is_empty()

  // The cursor has gone back to the code.
  _ = desk.press("L-1\r\r\r")
  expect desk.state.form().measurements.map(entry => entry.code) == ["L-1"]
}

test "among a sheet's samples, a code can't be left blank or be blanked" {
  var desk = opened(fixtures.shared_stem_sheet)
  pit = desk.press(opening(0))
  typed = each(Text("a\r2630\r30\r"), "a \u{ad}\r2630\r30\r", "e{clear_field}\r\r\r")
  expect desk.press(typed).contains("A code can't be blank in a run of several samples.")
  expect desk.press(escape) == pit
}

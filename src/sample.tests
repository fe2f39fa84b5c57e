import system { FakeDisk }
import ./fixtures
import ./folder { expect_file, file_text, newly_written }
import ./keyboard { Desk, down, escape, listed, opened, screen_after, two_repeats }

with Fs, Disk, FileInfo, FileControl = FakeDisk.new()

test "after any change, on any curve, the form is no longer certified" {
  run_as_written()
  var desk = Desk.new()
  curve_keys = each(Text(""), "c{down}\r")
  expect desk.press("{curve_keys}{two_repeats}wPit\r\r").contains("Certificate written")

  // Looking changes nothing.
  expect desk.press("ppw{escape}e{escape}c{escape}").contains("Certificate written")

  change = each(Text("a\r2500\r20\r"), "e\r\r5\r", "xodd\r", "dy", "n2\r", "r", "c{down}\r")
  expect not desk.press(change).contains("Certificate written")
  expect desk.press("q").contains("Quit without a certificate?")
}

test "accepting the same name, curve or figures leaves the form certified" {
  run_as_written()
  accepted = each("n\r", "c\r", "e\r\r\r")
  expect screen_after("{two_repeats}wPit\r\r{accepted}").contains("Certificate written")
}

test "accepting the same figures is a change if an override lapses" {
  run_as_written()
  var desk = Desk.new()
  expect desk.press("a\r1000\r10\ra\r1200\r10\rowhy\rwPit\r\r").contains("Certificate written")
  expect not desk.press("e\r\r\r").contains("Certificate written")
}

test "a change that's undone still calls for a new certificate, though its text is the same" {
  run_as_written()
  var desk = opened(fixtures.plain_sheet)
  expect listed(desk.press("w\r\rxrootlets\rxs")) == ["Pit 2 READY", "Ditch 1 CERTIFIED"]
  expect newly_written(edit desk) == ["Pit.2.txt"]
  expect file_text("Pit.2.txt") == file_text("Pit.txt")
  expect_file("Pit.2.txt", ["72.3%  700–650 cal BC"])
}

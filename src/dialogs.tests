import system { FakeDisk }
import ./keyboard { Desk, clear_field, down, escape, screen_after, two_repeats, up }

with Fs, Disk, FileInfo, FileControl = FakeDisk.new()

test "choosing another curve recalculates the dates" {
  var desk = Desk.new()
  expect desk.press("{two_repeats}c").contains("1051 BC to AD 1950")
  screen = desk.press("{down}{down}{down}\r")
  expect screen.contains("Curve (c)  MADE-UP: Straight line") and screen.contains("590–510 cal BC")
  expect desk.press("c{up}{escape}") == screen
  expect desk.press("c\r") == screen and desk.state.curves.size == 4
}

test "a curve can be made up, and stays on offer" {
  var desk = Desk.new()
  _ = desk.press("{two_repeats}cm\r{clear_field}560 BC\r\r{clear_field}0\r\r")
  screen = desk.press("\r")
  expect screen.contains("Curve (c)  MADE-UP: My curve") and screen.contains("older than 560 BC")
  expect desk.press("c").contains("560 BC to AD 1950")
}

test "a made-up curve can't start in year zero, or run backward" {
  expect screen_after("cm\r{clear_field}AD 0\r\r\r\r\r").contains("Enter a year from")
  expect screen_after("cm\r{clear_field}AD 1950\r\r\r\r\r").contains("must come after the oldest")
}

test "w asks for a name, shows the certificate, and writes it at Enter" {
  run_as_written()
  var desk = Desk.new()
  expect desk.press("{two_repeats}w").contains("Name the sample")
  expect desk.press("Hearth 3\r").contains("RADIOCARBON DATING CERTIFICATE") and Fs.files.is_empty()
  expect desk.press("\r").contains("Certificate written to certificates/Hearth-3.txt")
  expect Fs.files["certificates/Hearth-3.txt"].contains("29.3%  740–695 cal BC")

  // After a change, that file is no longer this form's certificate.
  expect not desk.press("r").contains("Certificate written")
  expect desk.press("w\r").contains("Hearth-3.2.txt")
  expect Fs.files["certificates/Hearth-3.2.txt"].contains("740–690 cal BC")
}

test "w explains why there's no certificate" {
  expect screen_after("w").contains("There are no measurements in use.")
  expect screen_after("nPit\ra\r1000\r10\ra\r1200\r10\rw").contains("Repeats that disagree can't")
}

test "a certificate that can't be written says so, and can be tried again" {
  run_as_written()
  var desk = Desk.new()
  Fs.free_bytes = 0
  expect desk.press("{two_repeats}wPit\r\r").contains("Not written")
  expect desk.state.sample().has_uncertified_work()
  Fs.free_bytes = 1 << 20
  expect desk.press("\r").contains("Certificate written to certificates/Pit.txt")
}

test "a second certificate's number is shown, though the sample's name is long" {
  run_as_written()
  name = "Tell Abu Hureyra trench E level 325 charred rye grain"
  expect screen_after("{two_repeats}w{name}\r\rrw\r").contains("rye-grain.2.txt")
}

test "a file is named with the sample's words, and its whole path is shown" (choices: List<u8>) {
  run_as_written()
  vocabulary = ["Hearth", "12", "Göbekli", "C\u{327}atal", "काठ", "ถ่าน", "٣", "遺跡", "Ⅳ"]
  words = ["Pit"] + choices.first_items(7).map(choice => vocabulary[choice % vocabulary.size])
  path = "certificates/{words.join("-")}.txt"

  var desk = Desk.new(each((80, 24), (50, 24)))
  screen = desk.press("a\r9000\r20\rw{words.join(" ")}\r\r")
  expect Fs.files.has(path)
  expect screen.replace("\n", "").contains(path)
}

test "quitting asks first, unless there's nothing to lose" {
  run_as_written()
  (typed, has_quit) = each(
    (Text("q"), true),
    ("{two_repeats}q", false),
    ("{two_repeats}qn", false),
    ("{two_repeats}qy", true),
    ("{two_repeats}wPit\r\rq", true),
    ("{two_repeats}wPit\r\rrq", false),
  )
  var desk = Desk.new()
  _ = desk.press(typed)
  expect desk.session.has_quit() == has_quit
}

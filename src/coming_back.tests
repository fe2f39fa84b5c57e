// Opening a sheet whose samples already have certificates in the folder.
import io
import system { FakeDisk }
import ./curve_file
import ./drawn
import ./fixtures { form_for, form_with }
import ./folder { expect_file, file_names, newly_written }
import ./keyboard { Desk, escape, listed, opened, opening }
import ./measurement { Measurement }

with Fs, Disk, FileInfo, FileControl = FakeDisk.new()

// What certifying the shared-stem sheet together writes, and its list at the next opening.
const first_files: List<Text> = ["Pit.txt", "Pit-2.txt", "Pit-2.2.txt"]

const rows_picked_up: List<Text> = [
  "Pit 2 CERTIFIED",
  "Pit 2 1 CERTIFIED",
  "Pit/2 1 CERTIFIED",
  "Bog 1 CHECK INCOMPLETE",
]

// Lists of the plain sheet.
const both_ready: List<Text> = ["Pit 2 READY", "Ditch 1 READY"]
const both_certified: List<Text> = ["Pit 2 CERTIFIED", "Ditch 1 CERTIFIED"]
const pit_changed: List<Text> = ["Pit 2 CHECK CHANGED", "Ditch 1 READY"]

const last_year = Date.of(2026, 1, 8) else panic("that's a date")

fn certify_and_quit(sheet: Str = fixtures.shared_stem_sheet, rounding_keys: Str = "") {
  run_as_written()
  var desk = opened(sheet)
  _ = desk.press("\r{rounding_keys}sw\rqy")
  expect desk.session.has_quit()
}

// Presses r on the first row's form, and returns the list.
fn Desk.next_rounding(edit self) -> List<Text> { listed(@press("{opening(0)}rs")) }

// Checks which certificate a row's form names, from the list.
fn expect_named(edit desk: Desk, row: Size, name: Str) {
  expect desk.press(opening(row)).contains("Certificate written to certificates/{name}\n")
  _ = desk.press("s")
}

// Checks the first row's form and its preview, from the list.
fn expect_changed_by(edit desk: Desk, name: Str) {
  for keys in [opening(0), "w"] {
    expect desk.press(keys).contains("CHANGED  certificates/{name} differs")
  }

  _ = desk.press("{escape}s")
}

fn expect_room_for(page: [Text], filled: Form) {
  for step in Step.all {
    expect "\u{feff}{page.join("\r\n")}\r\n".size < bytes_to_read(filled.rounded_to(step))
  }
}

// Whether one page fits a form, and how much of it has to be read.

test "a certificate fits whatever its day, and is within the limit from any rounding" (
  seed: u64,
  issued: Date,
) {
  filled = form_for(drawn.job(seed), each(Step.all))
  page = certificate.lines(filled, issued) catch _ {
    expect not drawn.job(seed).has_result()
    return
  }

  expect fits_on_some_day(page, filled) and may_be_rounded_to(page, filled.step)
  expect_room_for(page, filled)
}

test "a certificate is within the limit though every other year is a range, and rounding joins them" {
  var spikes = ""
  for years_ago in 100_000..101_000 { spikes.add("{years_ago},{5000 * (years_ago % 2)},10\n") }
  var filled = form_with([(5000, 30)]).rounded_to(:one)
  filled.apply(:choose_curve(Frozen.of(curve_file.parse("spikes", spikes))))
  page = certificate.lines(filled, last_year)
  expect page.size > 1000
  expect_room_for(page, filled)
}

test "a certificate doesn't fit once anything on the form has changed" {
  var filled = form_with([(2490, 20), (2510, 20)])
  page = certificate.lines(filled, last_year)
  first = filled.measurements[0]
  filled.apply(
    each(
      Change.name_sample("HEARTH 3"),
      Change.add(Measurement { ..first, code: "Lab-3", exclusion: "lost" }),
      Change.add(Measurement { ..first, code: "Lab-3", age: 2900 }),
      Change.correct(0, Measurement { ..first, code: "Lab-0" }),
      Change.correct(0, Measurement { ..first, age: 2491 }),
      Change.correct(0, Measurement { ..first, exclusion: "rootlets" }),
      Change.remove(0),
      Change.choose_curve(Frozen.of(curve_file.parse("zigzag.14c", fixtures.zigzag_file + "#"))),
      Change.round_to(:ten),
    )
  )
  expect not fits_on_some_day(page, filled)
}

test "a certificate doesn't fit if it's cut short, or a line is lost or edited" {
  filled = form_with([(2490, 20), (2510, 20)])
  page = certificate.lines(filled, last_year)
  for at, line in page {
    expect not fits_on_some_day(page[..at], filled)
    expect not fits_on_some_day(page[..at] + page[at + 1..], filled)
    expect not fits_on_some_day(page[..at] + ["{line}0"] + page[at + 1..], filled)
  }
}

// Which files are a sample's certificates.

test "a sheet's samples start out certified, whatever the day of issue or the line endings" {
  certify_and_quit()
  expect file_names() == first_files
  (written, kept) = each(
    ("2027-01-08", "2027-01-08"),
    ("2027-01-08", "2026-01-08"),
    ("\n", "\r\n"),
    ("RADIOCARBON", "\u{feff}RADIOCARBON"),
  )
  for path in Fs.files.keys() { Fs.files[path] = Fs.files[path].replace(written, kept) }

  var desk = opened(fixtures.shared_stem_sheet)
  expect listed(desk.press("")) == rows_picked_up
  expect desk.press("w").contains("nothing to write. That leaves 1 uncertified sample.")
  expect desk.press("\rq").contains("1 sample has uncertified measurements")
  expect desk.press("n{opening(2)}").contains("certificates/Pit-2.2.txt")
  expect file_names() == first_files
}

test "a sample that's new to the sheet is the only one written, and a CHECK one is picked up too" {
  certify_and_quit()
  longer = "{fixtures.shared_stem_sheet}\nDitch,L-6,1500,25,"
  var desk = opened(longer)
  expect desk.press("w").contains("Write 1 certificate, and leave 1 uncertified sample?")
  _ = desk.press(escape)
  expect newly_written(edit desk) == ["Ditch.txt"]
  _ = desk.press("{opening(3)}w\rq")

  desk = opened(longer)
  expect listed(desk.press(""))
    == rows_picked_up[..3] + [Text("Bog 1 CERTIFIED INCOMPLETE"), "Ditch 1 CERTIFIED"]
  _ = desk.press("q")
  expect desk.session.has_quit()
}

test "a sample isn't certified by another's file, and a gap in the numbers hides nothing" {
  certify_and_quit()
  io.remove("certificates/Pit-2.txt")
  var desk = opened(fixtures.shared_stem_sheet)
  expect listed(desk.press(""))[1..3] == ["Pit 2 1 READY", "Pit/2 1 CERTIFIED"]
  expect newly_written(edit desk) == ["Pit-2.txt"]
  expect_file("Pit-2.txt", ["Sample: Pit 2\n"])
}

test "the form names the highest number, and a change then calls for a new certificate" {
  certify_and_quit()
  for number in [9, 10] {
    io.copy_file("certificates/Pit.txt", "certificates/Pit.{number}.txt")
  }

  var desk = opened(fixtures.shared_stem_sheet)
  expect desk.press("\r").contains("certificates/Pit.10.txt")
  expect listed(desk.press("aL-7\r2630\r30\rs"))[0] == "Pit 3 READY"
  expect newly_written(edit desk) == ["Pit.2.txt"]
}

test "a long certificate is read to its end, though a sample with the same stem needs far less" {
  var sheet = "Sample,Code,Age,Uncertainty,Excluded\n"
  for number in 1..=100 { sheet.add("Pit 2,A-{number},2650,30,\n") }
  sheet.add("Pit/2,L-1,2650,30,\nPit/2,L-2,2900,30,\n")
  certify_and_quit(sheet)
  expect file_names() == ["Pit-2.txt"]

  var desk = opened(sheet)
  expect listed(desk.press("")) == ["Pit 2 100 CERTIFIED", "Pit/2 2 DISAGREE FAILED TEST"]
}

test "an empty file, a note or a folder isn't a certificate, nor is one under another name" {
  certify_and_quit()
  io.rename("certificates/Pit.txt", "certificates/{each("Pit.txt.bak", "Bog.txt", "pit.txt")}")
  if each(true, false) {
    io.save("certificates/Pit.txt", each("", "Sample: Pit\nAsk about the rootlets.\n"))
  } else {
    io.make_folders("certificates/Pit.txt")
  }

  var desk = opened(fixtures.shared_stem_sheet)
  expect listed(desk.press("")) == [Text("Pit 2 READY")] + rows_picked_up[1..]
  expect newly_written(edit desk) == ["Pit.2.txt"]
}

test "the folder is looked at only as a sheet opens" {
  certify_and_quit()
  var typed = Desk.new(supplied: [fixtures.line()])
  expect listed(typed.press("nPit\raL-1\r2650\r30\raL-2\r2600\r30\rs")) == ["Pit 2 READY"]

  var desk = opened(fixtures.shared_stem_sheet)
  certify_and_quit(rounding_keys: "r")
  expect desk.next_rounding().count(row => row.ends_with("READY")) == 3

  desk = opened(fixtures.shared_stem_sheet)
  io.remove_tree("certificates")
  expect listed(desk.press("\rn\rs")) == rows_picked_up and desk.next_rounding() == rows_picked_up
}

test "whatever the names and the rounding, certifying together a second time writes nothing" (
  choices: List<(u8, Text)>,
) {
  // Many of these share a stem, or look like a number or another line of a certificate.
  starts: List<Text> = ["Pit", "Pit.2", "Pit 2", "?", "Issued: ", "Sample: ", "遺".repeat(40)]
  var sheet = "sample,code,age,uncertainty\nPit,L,2000,30\n"
  for at, (choice, ending) in choices.first_items(12) {
    name = starts[choice % starts.size] + ending.replace(`"`, `""`)
    sheet.add("\"{name}\",L-{at},2000,30\n")
  }

  rounding_keys = each("", "r", "rr")
  certify_and_quit(sheet, rounding_keys)
  changes = Fs.changes_tried
  certify_and_quit(sheet, rounding_keys)
  expect not Fs.files.is_empty() and Fs.changes_tried == changes
}

// Certificates at several roundings.

test "a sample is certified at each rounding that it has a certificate for" {
  run_as_written()
  var desk = opened(fixtures.plain_sheet)
  _ = desk.next_rounding()
  expect newly_written(edit desk) == ["Pit.txt", "Ditch.txt"]
  expect_file("Pit.txt", ["98.2%  730–620 cal BC"])

  desk = opened(fixtures.plain_sheet)
  expect listed(desk.press("")) == both_ready and desk.next_rounding() == both_certified
  expect desk.press("w").contains("nothing to write")
  _ = desk.press("\r\rrrs")
  expect newly_written(edit desk) == ["Pit.2.txt", "Ditch.2.txt"]

  if each(false, true) { desk = opened(fixtures.plain_sheet) }
  expect desk.next_rounding() == both_certified
  expect_named(edit desk, 0, "Pit.txt")
  expect desk.next_rounding() == both_ready and desk.next_rounding() == both_certified
  expect_named(edit desk, 0, "Pit.2.txt")

  _ = desk.press("{opening(0)}aL-4\r2630\r30\rs")
  for _ in 0..3 { expect desk.next_rounding()[0] == "Pit 3 READY" }
}

test "three presses of r leave a certified sample as it was" {
  run_as_written()
  var desk = opened(fixtures.plain_sheet)
  expect listed(desk.press("w\r\rrrrs")) == both_certified
}

test "a certificate with no ranges serves for every rounding" {
  run_as_written()
  sheet = "sample,code,age,uncertainty\nBog,L-1,9000,30"
  var desk = opened(sheet)
  _ = desk.press("\rrw\rs")
  if each(false, true) { desk = opened(sheet) }
  for _ in 0..3 {
    expect desk.next_rounding() == ["Bog 1 CERTIFIED INCOMPLETE"]
  }
}

// A latest certificate that differs.

test "a certificate for other entries than the sheet's doesn't count, and warns if it's the sample's" {
  certify_and_quit()
  (earlier, later, row) = each(
    ("2600", "2610", "Pit 2 CHECK CHANGED"),
    ("2600", "2900", "Pit 2 DISAGREE FAILED TEST, CHANGED"),
    ("2600,30,", "2600,30,rootlets", "Pit 1 CHECK CHANGED"),
    ("30,\nPit,L-2,2600,30,", "30,lost\nPit,L-2,2600,30,lost", "Pit 0 EMPTY CHANGED"),
    ("Pit,L-1", "Pit\u{200b},L-1", "Pit 2 CHECK CHANGED"),
    ("Pit,L-1", "PIT,L-1", "PIT 2 READY"),
  )
  var desk = opened(fixtures.shared_stem_sheet.replace(earlier, later))
  expect listed(desk.press("").replace("\u{200b}", "")) == [Text(row)] + rows_picked_up[1..]
  expect desk.press("q").contains("2 samples have uncertified measurements")
  expect not desk.press("n\r").contains("Certificate written")
}

test "coming back doesn't undo a typed exclusion" {
  run_as_written()
  var desk = opened(fixtures.plain_sheet)
  _ = desk.press("\rxrootlets\rw\r")
  expect_file("Pit.txt", ["715–585 cal BC"])

  desk = opened(fixtures.plain_sheet)
  expect listed(desk.press("")) == pit_changed
  expect_changed_by(edit desk, "Pit.txt")
  expect desk.press("w").contains("Write 1 certificate, and leave 1 uncertified sample?")
  _ = desk.press(escape)
  expect newly_written(edit desk) == ["Ditch.txt"]
  expect desk.next_rounding() == pit_changed
  expect listed(desk.press("\rxrootlets\rs"))[0] == "Pit 1 CHECK CHANGED"

  desk = opened(fixtures.plain_sheet.replace("2650,30,", "2650,30,rootlets"))
  expect listed(desk.press("")) == ["Pit 1 CERTIFIED", "Ditch 1 CERTIFIED"]
}

test "an older certificate that fits doesn't hide the latest, and the preview settles it" {
  run_as_written()
  var desk = opened(fixtures.plain_sheet)
  _ = desk.press("w\r\rxrootlets\rs")
  expect newly_written(edit desk) == ["Pit.2.txt"]

  desk = opened(fixtures.plain_sheet)
  expect listed(desk.press("")) == ["Pit 2 CHECK CHANGED", "Ditch 1 CERTIFIED"]
  expect_changed_by(edit desk, "Pit.2.txt")
  expect desk.press("q").contains("1 sample has uncertified measurements")

  expect not desk.press("n\rw\r").contains("CHANGED")
  expect_file("Pit.3.txt", ["96.9%  725–625 cal BC"])
  expect Fs.files["certificates/Pit.3.txt"] == Fs.files["certificates/Pit.txt"]
  expect listed(desk.press("s")) == both_certified

  desk = opened(fixtures.plain_sheet)
  expect listed(desk.press("")) == both_certified
  expect_named(edit desk, 0, "Pit.3.txt")
}

test "an older certificate counts again once the latest is for the same entries" {
  certify_and_quit(fixtures.plain_sheet, "r")
  var desk = opened(fixtures.plain_sheet)
  _ = desk.press("\rxrootlets\rw\r")

  desk = opened(fixtures.plain_sheet)
  _ = desk.press("\rw\rs")
  if each(false, true) { desk = opened(fixtures.plain_sheet) }
  expect_named(edit desk, 0, "Pit.3.txt")
  expect desk.next_rounding() == both_certified
  expect_named(edit desk, 0, "Pit.txt")
}

test "the samples can come in another order, but a sample's own rows can't" {
  certify_and_quit(fixtures.plain_sheet)
  lines = fixtures.plain_sheet.lines()
  (order, rows) = each(
    ([0, 1, 3, 2], ["Pit 2 CERTIFIED", "Ditch 1 CERTIFIED"]),
    ([0, 3, 2, 1], ["Ditch 1 CERTIFIED", "Pit 2 CHECK CHANGED"]),
  )
  var desk = opened(order.map(at => lines[at]).join("\n"))
  expect listed(desk.press("")) == rows.map(row => Text(row))
}

test "a certificate that fills a gap in the numbers isn't the latest, so CHANGED comes back" {
  run_as_written()
  var desk = opened(fixtures.plain_sheet)
  _ = desk.press("w\r\rxrootlets\rs")
  expect newly_written(edit desk) == ["Pit.2.txt"]
  io.remove("certificates/Pit.txt")

  for name in ["Pit.txt", "Pit.3.txt"] {
    desk = opened(fixtures.plain_sheet)
    expect listed(desk.press("")) == ["Pit 2 CHECK CHANGED", "Ditch 1 CERTIFIED"]
    expect_changed_by(edit desk, "Pit.2.txt")
    expect newly_written(edit desk, "\rw\r") == [Text(name)]
    expect listed(desk.press("s")) == both_certified
  }

  desk = opened(fixtures.plain_sheet)
  expect listed(desk.press("")) == both_certified
}

test "a sample that can't be certified is CHANGED too, but not by a file that isn't its own" {
  run_as_written()
  sheet = fixtures.plain_sheet.replace("2600", "2900")
  var desk = opened(sheet)
  _ = desk.press("\rowhy\rw\r")
  if each(false, true) {
    io.save("certificates/Ditch.txt", "")
    io.copy_file("certificates/Pit.txt", "certificates/Ditch.2.txt")
  }

  desk = opened(sheet)
  expect listed(desk.press("")) == ["Pit 2 DISAGREE FAILED TEST, CHANGED", "Ditch 1 READY"]
}

test "however its latest certificate differs, certifying together passes a sample by" (at: u8) {
  certify_and_quit(fixtures.plain_sheet, each("", "r", "rr"))
  page = Fs.files["certificates/Pit.txt"].utf8_lossy().lines().map(line => copy line.bytes)

  // The third line has the sample's name, without which the file isn't its own.
  other = (3 + at % (page.size - 1)) % page.size
  edited = match each(0..5) {
    0 => page[..other] + page[other + 1..]
    1 => page[..other] + [page[other] + "0".bytes] + page[other + 1..]
    2 => copy page[..max(other, 3)]
    3 => page + [copy "é".repeat(100_000 + at).bytes]
    else => page.map(line => line.replace("±", [0xb1]))  // as an editor saves it in Windows-1252
  }

  Fs.files["certificates/Pit.7.txt"] = edited.join("\n")
  var desk = opened(fixtures.plain_sheet)
  for _ in 0..3 {
    expect desk.next_rounding()[0] == "Pit 2 CHECK CHANGED"
    expect not newly_written(edit desk).any(name => name.starts_with("Pit"))
  }
}

test "a sample stays CHANGED through a new name, an unused preview and a write that fails" {
  certify_and_quit(fixtures.plain_sheet)
  var desk = opened(fixtures.plain_sheet.replace("2600", "2610"))
  Fs.free_bytes = 0
  expect desk.press("\rn 3\rw{escape}w\r").contains("Not written")
  expect listed(desk.press("{escape}s"))[0] == "Pit 3 2 CHECK CHANGED"
  expect_changed_by(edit desk, "Pit.txt")
}

// These tests run the real main on a fake terminal. Time is simulated, so waiting takes no time.
import io
import sockets { FakeSignals }
import system { FakeDisk, FakeEnv, FakeLog, FakeStdin, FakeStdout }
import tasks
import unix { FakeTerminal }
import extra/tui
import ./fixtures
import ./folder
import ./keyboard { down, escape, listed, up }

with Env = FakeEnv.new(),
  Fs, Disk, FileInfo, FileControl = FakeDisk.new(),
  Log = FakeLog.new(),
  Signals = FakeSignals.new(),
  Stdin = FakeStdin { input: [], stays_open: true },
  Stdout, Console = FakeStdout.new(),
  Terminal = FakeTerminal.new()

const leave_full_screen = "\x1b[?1049l"

fn give_sheet(sheet: Str) {
  Fs.files["line.14c"] = copy fixtures.line_file.bytes
  Fs.files["run.csv"] = copy sheet.bytes
  Env.arguments = ["line.14c", "--run", "run.csv"]
}

test "q quits, and the terminal is put back" {
  // If the q were lost, the program would rightly keep running.
  run_as_written()
  Stdin.after(2s, "q")
  expect main() == 0 and Terminal.mode is :normal
  expect Stdout.out.contains("Radiocarbon")
}

test "Ctrl-C isn't a success" {
  run_as_written()
  Stdin.after(1s, "\x03")
  expect main() == 130
}

test "the terminal is put back after SIGTERM" {
  run_as_written()  // If the signal were lost, the program would rightly keep running.
  Signals.after(1s, :term)
  _ = main()
  expect Terminal.mode is :normal and Signals.exit_signal == :term
}

test "it says so if there's no terminal" {
  Terminal.attached = false
  expect main() == 1 and Log.lines.any(line => line.contains("can't use the terminal"))
}

test "a curve that's named on the command line is the one in use" {
  run_as_written()
  Fs.files["zigzag.14c"] = copy fixtures.zigzag_file.bytes
  Env.arguments = ["zigzag.14c"]
  Stdin.after(1s, "q")
  expect main() == 0 and Stdout.out.contains("zigzag.14c") and not Stdout.out.contains("MADE-UP")
}

test "a certificate has the first curve that's named, and the day that it's issued" {
  run_as_written()
  Fs.files["zigzag.14c"] = copy fixtures.zigzag_file.bytes
  Fs.files["line.14c"] = copy "3000,3000,10\n0,0,10\n".bytes
  Env.arguments = ["zigzag.14c", "line.14c"]

  // The simulated clock starts on 1 March 2027 at about 09:00, so the form stays open overnight.
  Stdin.after(1s, "a\r2500\r20\r")
  Stdin.after(16h, "wPit\r\rq")
  expect main() == 0
  page = Fs.files["certificates/Pit.txt"]
  expect page.contains("Issued: 2027-03-02 (UTC)") and page.contains("Curve\n  zigzag.14c\n")
}

test "a preview that's left open overnight is issued on the day that it's written" {
  run_as_written()
  Stdin.after(1s, "a\r2500\r20\rwPit\r")
  Stdin.after(16h, "\rq")
  expect main() == 0 and Fs.files["certificates/Pit.txt"].contains("Issued: 2027-03-02 (UTC)")
}

test "a curve that can't be read stops the program, so that no other is used by mistake" {
  run_as_written()
  Fs.files["bad.14c"] = copy "20,20,5\n10,x,5\n".bytes
  (name, message) = each(("bad.14c", "line 2: the age must be"), ("absent.14c", "no such file"))
  Env.arguments = [name]
  expect main() == 2 and Log.lines.any(line => line.contains(name) and line.contains(message))
  expect Stdout.out.is_empty()
}

test "Esc leaves the preview, even if the next key arrives with it" {
  run_as_written()
  Stdin.after(1s, "a\r2500\r20\rwPit\r")
  Stdin.after(2s, "\x1ba\r")
  Stdin.after(3s, "\x03")
  expect main() == 130 and Fs.files.is_empty()
}

test "README.md's first example needs no curve file, and gives the dates that it shows" {
  run_as_written()
  Fs.write_file(
    "run.csv",
    """
      Sample,Code,Age,Uncertainty,Excluded
      Pit,L-1,2650,30,
      Pit,L-2,2600,30,
      Pit,L-3,2900,30,rootlets
      Ditch,L-4,1500,25,
      """,
  )
  Env.arguments = ["--run", "run.csv"]
  Stdin.after(1s, "w\rq")
  expect main() == 0 and io.list_names("certificates") == ["Ditch.txt", "Pit.txt"]
  folder.expect_file("Pit.txt", [
    "*** MADE-UP CURVE: these are not real dates ***",
    "95.4% probability:\n     42.5%  785–680 cal BC\n     54.9%  675–560 cal BC\n",
    "Measurements excluded\n  L-3: 2900 ± 30 BP. Reason: rootlets\n",
  ])
}

test "a sheet opens on its list, and its READY samples are issued on the day of Enter" {
  run_as_written()
  give_sheet(fixtures.mixed_sheet)
  Stdin.after(1s, "w")
  Stdin.after(16h, "\rqy")
  expect main() == 0 and Stdout.out.contains("d13C")
  expect Fs.files["certificates/Pit-2.txt"].contains("Issued: 2027-03-02 (UTC)")
}

test "doing just the same again the next day changes nothing on the disk" {
  run_as_written()
  give_sheet(fixtures.shared_stem_sheet)
  Stdin.after(1s, "w\rqy")
  expect main() == 0 and io.list_names("certificates").size == 3

  changes = Fs.changes_tried
  _ = tasks.sleep(24h)
  Stdin.after(1s, "w")
  Stdin.after(2s, "\rqy")
  expect main() == 0 and Stdout.out.contains("nothing") and Fs.changes_tried == changes
}

test "a certificate still fits once its curve has moved, but not once the curve is edited" {
  run_as_written()
  give_sheet(fixtures.plain_sheet)
  Stdin.after(1s, "w\rq")
  expect main() == 0

  (added, state) = each(("", "CERTIFIED"), ("# checked\n", "CHECK CHANGED"))
  io.remove("line.14c")
  Fs.write_file("curves/line.14c", fixtures.line_file + added)
  Env.arguments = ["curves/line.14c", "--run", "run.csv"]
  drawn_before = Stdout.out.size
  Stdin.after(1s, "\x03")
  expect main() == 130

  var pane = tui.Pane.new(80, 24, 0)
  (shown, _) = Stdout.out[drawn_before..].cut_bytes(leave_full_screen)
  _ = pane.push(shown)
  expect listed(pane.frame(0).text()) == ["Pit 2 {state}", "Ditch 1 {state}"]
}

test "opening a sheet changes nothing, whatever has the folder's name" {
  run_as_written()
  give_sheet(fixtures.shared_stem_sheet)
  path = each("other", "certificates", "certificates/Pit.txt", "certificates/Pit.txt/inner")
  Fs.write_file(path, "")
  (changes, had_folder) = (Fs.changes_tried, Fs.is_folder("certificates"))
  Stdin.after(1s, "qy")
  expect main() == 0 and Stdout.out.utf8_lossy().count("READY") == 3
  expect Fs.changes_tried == changes and Fs.is_folder("certificates") == had_folder
}

test "a faulty sheet stops the program, which names the file, the line and why" {
  run_as_written()
  (right, wrong, message) = each(
    ("Age", "Years", "line 1: the header has no age column"),
    ("2600", "26OO", "line 4: the age must be whole years, from -100000 to 100000"),
    ("2650,30,,", "2650,30,,Plateaus", "line 6: this sample has a different curve on line 2"),
    ("L-6", "l-2", "line 7: the code l-2 is already on line 3"),
    ("-27.5,", "", "line 8: the header has 7 cells, but this row has 6"),
    ("Wiggles", "intcal20.14c", "line 9: no curve on offer is named intcal20.14c"),
  )
  give_sheet(fixtures.mixed_sheet.replace(right, wrong))
  expect main() == 2 and Stdout.out.is_empty()
  expect Log.lines == ["radiocarbon: run.csv: {message}"]
}

test "of several mistakes on a line, the message is about the first that's checked" {
  run_as_written()
  (at, faulty, message) = each(
    (0, "Sample,Code,Years,Uncertainty,Exclude", "the header has no age column"),
    (2, "Pit,L-1,26OO,0,no", "the age must be whole years, from -100000 to 100000"),
    (2, "Pit,L-1,2600,0,no", "the uncertainty must be whole years, from 1 to 100000"),
    (2, "Pit,L-1,2600,30,no", "excluded can't be just no: leave it blank or give a reason"),
    (2, "Pit,L-1,2600,30,", "the code L-1 is already on line 2"),
  )
  give_sheet(fixtures.plain_sheet.replace(fixtures.plain_sheet.lines()[at], faulty))
  expect main() == 2 and Log.lines == ["radiocarbon: run.csv: line {at + 1}: {message}"]
}

test "a sheet that says No under excluded stops the program, which says what to put there" {
  run_as_written()
  cell = each("No", "FALSE", "0")
  give_sheet(fixtures.shared_stem_sheet.replace("2600,30,", "2600,30,{cell}"))
  expect main() == 2 and Stdout.out.is_empty()
  advice = "leave it blank or give a reason"
  expect Log.lines == ["radiocarbon: run.csv: line 3: excluded can't be just {cell}: {advice}"]
}

test "a code that's repeated with a direction mark in it stops the program" {
  run_as_written()
  give_sheet(fixtures.plain_sheet.replace("L-2", "L-{each(fixtures.direction_marks)}1"))
  Stdin.after(1s, "qy")
  expect main() == 2
  expect Log.lines == ["radiocarbon: run.csv: line 3: the code L-1 is already on line 2"]
}

test "a heading that's nearly excluded stops the program, which says what to call it" {
  run_as_written()
  (heading, shown) = each(
    ("Exclude", "Exclude"),
    ("EXCLUDED?", `"EXCLUDED?"`),
    ("Reason for exclusion", `"Reason for exclusion"`),
  )
  give_sheet(
    fixtures.plain_sheet.replace("Excluded", heading).replace("2650,30,", "2650,30,rootlets")
  )
  Stdin.after(1s, "qy")
  expect main() == 2 and Stdout.out.is_empty()
  expect Log.lines
    == ["radiocarbon: run.csv: line 1: the heading {shown} would be ignored: use excluded"]
}

test "ditto marks stop the program, which names the first one's line" {
  run_as_written()
  rows = each(`Pit,L-2,2600,30,"|Pit,L-3,2900,30,"|`, `",L-2,2600,30,|",L-3,2900,30,|`)
  lines = "Sample,Code,Age,Uncertainty,Notes|Pit,L-1,2650,30,charcoal|{rows}"
  give_sheet(lines.replace("|", each("\n", "\r\n")))
  Stdin.after(1s, "qy")
  expect main() == 2 and Stdout.out.is_empty()
  why = "a quote isn't closed on its line, and looks like a ditto mark: write the cell out"
  expect Log.lines == ["radiocarbon: run.csv: line 3: {why}"]
}

test "a sheet that's missing, or a second one, stops the program" {
  run_as_written()
  give_sheet(fixtures.mixed_sheet)
  Env.arguments = ["line.14c", "--run", "absent.csv"]
  expect main() == 2 and Log.lines.any(line => line.contains("absent.csv"))
  Env.arguments = ["line.14c", "--run", "run.csv", "--run", "run.csv"]
  expect main() == 2
}

// Runs the program with no certificates, and returns all the files afterward. It types `first`,
// then `pressed` with a pause between each two, then Esc to close any dialog, and `last` to quit.
fn files_after(first: Str, pressed: [Str], pause: Duration, last: Str) -> Map<Text, List<u8>> {
  Fs.files.retain((path, _) => not path.starts_with("certificates/"))
  if not first.is_empty() { Stdin.after(1s, first) }
  for at, key in pressed { Stdin.after(2s + pause * at, key) }
  Stdin.after(1m, escape)
  Stdin.after(2m, last)
  expect main() == 0
  Fs.files
}

const form_keys = ["a", "e", "x", "d", "y", "n", "c", "r", "w", "5", "\r", "\t", up, down]

test "keys do the same however quickly they arrive" (choices: List<(u8, Bool)>) {
  run_as_written()
  var pressed = List<Str>()
  for (choice, is_canceled) in choices.first_items(12) {
    pressed.push(form_keys[choice % form_keys.size])
    if is_canceled { pressed.push(escape) }
  }

  // They're pressed on a form with two rows, which is then certified.
  Fs.files["line.14c"] = copy "2700,2700,10\n2300,2300,10\n".bytes
  Env.arguments = ["line.14c"]
  (first, last) = ("a\r2490\r20\ra\r2510\r20\rnPit\r", "w\rq")
  expect files_after(first, pressed, 1ms, last) == files_after(first, pressed, 1s, last)
}

const run_keys = ["s", "\r", "s\r", "\t", up, down, down, "dy", "w\r", "r", "nPit 3\r", escape]

test "keys reach the same sample however quickly they arrive" (choices: List<u8>) {
  run_as_written()
  pressed = choices.first_items(16).map(choice => run_keys[choice % run_keys.size])

  // They're pressed on a sheet, whose READY samples are then certified.
  give_sheet(fixtures.mixed_sheet)
  last = "sw\rqy"
  expect files_after("", pressed, 1us, last) == files_after("", pressed, 1s, last)
}

// Types into the built program, PROGRAM, on a terminal of its own, and watches what it draws.
import exec
import io
import tasks
import extra/tui

const patience = 30s
const time_to_open = 10s

pub type Driver { child: exec.Child, screen: tui.Pane }

// Saves this curve as curve.14c and any sheet as run.csv, and starts the program on them.
pub fn Driver.new(curve: Str, sheet: Str? = none) -> Driver {
  io.save("curve.14c", curve)
  var arguments: List<Text> = ["curve.14c"]
  if sheet is some(contents) {
    io.save("run.csv", contents)
    arguments.append(["--run", "run.csv"])
  }

  program = Env.get("PROGRAM") else panic("PROGRAM isn't set")
  options = exec.Start {
    input: :terminal,
    output: :terminal,
    rows: 24,
    columns: 80,
    input_permit: exec.any_input(),
  }

  command = exec.any_program(program, arguments)
  :started(child) = exec.start(command, options) else panic("it didn't start")
  var driver = Driver { child, screen: tui.Pane.new(80, 24, 0) }
  driver.wait_for(if sheet is none { "Press a to add" } else { "In use" })
  driver
}

// Starts the program on a sheet, which mustn't take long to open.
pub fn Driver.open_promptly(curve: Str, sheet: Str) -> Driver {
  started = Clock.monotonic()
  list = Driver.new(curve, sheet)
  waited = Clock.monotonic() - started
  if waited > time_to_open { panic("the sheet took {waited} to open") }
  list
}

// Types these keys, and waits until the screen shows `text`.
pub fn Driver.press(edit self, keys: Str, text: Str) {
  terminal = Exec.stream(@child, :input) else panic("it has no terminal")
  terminal.add(keys.bytes)
  @wait_for(text)
}

fn Driver.wait_for(edit self, text: Str) {
  terminal = Exec.stream(@child, :input) else panic("it has no terminal")
  while not @screen.frame(0).text().contains(text) {
    output = tasks.limit_waits(patience, () => terminal.next()) catch _ { none }
    _ = @screen.push(output else panic("it didn't show {text}, but {@screen.frame(0).text()}"))
  }
}

pub fn Driver.quit(take self, key: Str = "q") {
  terminal = Exec.stream(@child, :input) else panic("it has no terminal")
  terminal.add(key.bytes)

  // Read to the end, since it can't end while the terminal's buffer is full.
  while tasks.limit_waits(patience, () => terminal.next()) is not none {}
  if not exec.wait_for_end(@child) is :exited(0) { panic("it didn't end cleanly") }
}

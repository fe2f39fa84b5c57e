// Runs the view with no terminal, for tests to type into.
import extra/term_ui as ui
import ./app { App }
import ./curve { Curve }
import ./fixtures { today }
import ./view

pub const up = "\x1b[A"
pub const down = "\x1b[B"
pub const home = "\x1b[H"
pub const page_down = "\x1b[6~"
pub const escape = "\x1b"
pub const clear_field = "\x15"

// These keys add two measurements that agree, and fit the zigzag curve in three places.
pub const two_repeats = "a\r2490\r20\ra\r2510\r20\r"

// From a blank form, these keys make two READY samples, Pit with L-1 and Bog with L-2.
pub const pit_and_bog = "nPit\raL-1\r1000\r20\rsnBog\raL-2\r1500\r20\r"

// Returns the keys that open a row's form from the list.
pub fn opening(row: Size) -> Text { "{home}{down.repeat(row)}\r" }

pub data Desk { state: App, session: ui.Session }

pub fn Desk.new(size: (Int, Int) = (80, 24), supplied: [Curve]? = none) -> Desk {
  Desk { state: App.new(supplied else [fixtures.zigzag().value]), session: ui.Session.new(size) }
}

pub fn Desk.with_sheet(sheet: Str, supplied: [Curve], size: (Int, Int) = (80, 24)) -> Desk {
  Desk { state: App.from_sheet(supplied, sheet), session: ui.Session.new(size) }
}

// Starts on this sheet's list, as `line.14c --run` does.
pub fn opened(sheet: Str) -> Desk { Desk.with_sheet(sheet, [fixtures.line()]) }

// Types these keys, and returns the text on the screen.
pub fn Desk.press(edit self, typed: Str) -> Text {
  @session.send_keys(typed, uses_alt: false)
  edit state = @state
  @session
    .render((edit provider) => with ui.View = edit provider { view.show(edit state, today) })
    .text()
}

// Types these keys on a blank form.
pub fn screen_after(typed: Str) -> Text {
  var desk = Desk.new()
  desk.press(typed)
}

// Returns the rows of the list of samples on this screen, with one space between words.
pub fn listed(screen: Str) -> List<Text> {
  lines = screen.lines().map(line => line.words().list().join(" "))
  header = lines.find("Sample In use State Warnings") else panic("there's no list in {screen}")
  rows = lines[header + 1..]
  rows[..rows.find("") else rows.size]
}

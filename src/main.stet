// radiocarbon
//
// Runs the form on the terminal until the technician quits.
import cli
import io
import screen_io { ScreenIo }
import terminal
import time
import extra/term_ui as ui
import ./app { App }
import ./archive
import ./curve { Curve }
import ./curve_file
import ./phrase
import ./sample { Sample }
import ./sheet
import ./view

// No file is ever replaced or removed.
claim never uses files except [files.read, io.make_folders, io.save_new]

// Nothing is written but a sample's certificate.
claim never uses files except [files.read, archive.save]
claim never uses archive.save except [Sample.certify]

// Checks repeated radiocarbon measurements, and converts them into calendar ranges.
data Options {
  curves: List<cli.File>,  // reference curves to choose from, in IntCal's .14c format
  run: cli.File?,          // a CSV sheet with the measurements of a run of samples
}

Options is cli.Cli { curves as "CURVE", run as "--run FILE" }

// How long the program has to finish after a signal such as SIGTERM.
const time_to_stop = 5s

// A terminal sends Alt as Esc, so otherwise an Esc that's quickly followed by a key would be lost.
const single_keys = ui.Options { uses_alt: false }

fn load_curve(file: cli.File) -> Curve {
  base_name = file.text().cut_last('/').1 else file.text()
  name = phrase.parse(base_name) else "a file with a blank name"
  curve_file.parse(name, io.read(file.path()))
}

// Takes over the terminal, runs the view until it ends, and then puts the terminal back.
fn run_on_screen(edit app: App) -> ui.Ending {
  (ending, received) = terminal.full_screen(time_to_stop, screen => with ScreenIo = screen.io() {
    ui.run(edit app, single_keys, (edit draft, edit provider) => with ui.View = edit provider {
      view.show(edit draft, time.date(Clock.now()))
    })
  })

  // If a signal stopped the program, it exits by that signal once main has returned.
  if received is some(signal) { Signals.exit_with_signal(signal) }
  ending
}

fn main() -> u8 {
  // Opening a sheet only reads.
  claim never uses files except [files.read, run_on_screen]

  // A second --run mustn't silently replace the first.
  options = cli.read<Options>("radiocarbon", reject_repeats: true) catch e { return cli.report(e) }
  var supplied = List<Curve>()
  for file in options.curves {
    supplied.push(load_curve(file) catch e {
      return match e {
        io.Error(reason) => io.report(2, "radiocarbon: {reason}")
        curve_file.Error(reason) => io.report(2, "radiocarbon: {file}: {reason}")
      }
    })
  }

  var app = if options.run is some(file) {
    App.from_sheet(supplied, io.read(file.path())) catch e {
      return match e {
        io.Error(reason) => io.report(2, "radiocarbon: {reason}")
        sheet.Error(reason) => io.report(2, "radiocarbon: {file}: {reason}")
      }
    }
  } else {
    App.new(supplied)
  }

  ending = run_on_screen(edit app) catch e {
    return io.report(1, "radiocarbon: can't use the terminal: {e}")
  }

  match ending {
    :quit => 0
    :interrupted => 130  // as a shell reports Ctrl-C
  }
}

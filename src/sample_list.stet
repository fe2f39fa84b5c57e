// The screen that lists a run's samples.
import extra/term_ui as ui
import extra/tui { Style }
import ./app { App, Notice }
import ./sample { Sample, State }
import ./styles
import ./warnings

const sample_columns = [
  ui.TableColumn { title: "Sample", width: :fill },
  ui.TableColumn { title: "In use", width: :fit, align: :right },
  ui.TableColumn { title: "State", width: :fixed(State.certified.title.size) },
  ui.TableColumn { title: "Warnings", width: :fit },
]

// This much of a row is kept for the start of the name, the count and the state.
const width_before_warnings = 32

pub fn show(edit state: App) {
  count = state.run.samples.size
  ui.row(gap: 1, () => {
    ui.label("Run of {count.with_noun("sample", "samples")}", style: styles.strong, width: :fill)
    ui.label("Radiocarbon Result Form", style: styles.strong)
  })

  ui.with_size((width, height) => {
    ignored_note(state.ignored_columns, height)
    chosen = ui.table_list("samples", sample_columns, count, state.current, (row, column) => {
      cell(state.run.samples[row], column, width)
    })

    state.select_sample(chosen)
  })

  if state.notice is some(latest) { notice(latest) }

  if ui.is_pressed(:enter, help: "open") { state.show_form() }
  if ui.is_pressed(:char('n'), help: "new sample") { state.ask(:new_sample) }
  if ui.is_pressed(:char('w'), help: "certify together") { state.dialog = :confirm_certificates }
}

// However many there are, they leave room for the samples.
fn ignored_note(headings: [Text], room: Size) {
  if headings.is_empty() { return }
  ui.column(height: :at_most(room / 3), () => {
    ui.text("Columns ignored: {headings.join(", ")}", style: styles.caution)
  })
}

fn notice(latest: Notice) {
  match latest {
    :written(count) => ui.text("{written_text(count)} to certificates/", style: styles.good)
    :stopped(count, name, reason) => {
      ui.text("{name} wasn't written: {reason}", style: styles.alarm)
      ui.text("Stopped with {written_text(count)}. Press w to try the rest.")
    }
  }
}

fn written_text(count: Size) -> Text { "{count.with_noun("certificate", "certificates")} written" }

fn cell(member: Sample, column: Size, width: Size) {
  match column {
    0 => ui.label(member.form.sample else "not named yet")
    1 => ui.label(
      "{member.form.measurements.count(entry => entry.exclusion is none)}",
      align: :right,
    )
    2 => ui.label(member.state().title, style: state_style(member.state()))
    else => warnings.in_list(member, room: width - width_before_warnings)
  }
}

table state_style(state: State) -> Style {
  :ready                       => styles.plain
  :certified                   => styles.good
  :empty or :unnamed or :check => styles.caution
  :disagree                    => styles.alarm
}

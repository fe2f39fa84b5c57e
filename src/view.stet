// What the form's screen shows, and what each key does.
import time { Date }
import extra/term_ui as ui
import extra/tui { Run, Style }
import ./agreement { Agreement }
import ./app { App }
import ./calibration { Dates }
import ./curve { Curve }
import ./dialogs
import ./form { Form }
import ./plot
import ./ranges { Level }
import ./sample_list
import ./styles
import ./warnings
import ./wording

const measurement_columns = [
  ui.TableColumn { title: "Code", width: :fill },
  ui.TableColumn { title: "Age BP", width: :fit, align: :right },
  ui.TableColumn { title: "±", width: :fit, align: :right },
  ui.TableColumn { title: "Off by", width: :fixed(8), align: :right },
]

// This runs again after every key, so the state changes only inside a handler.
pub fn show(edit state: App, today: Date) {
  if state.is_listing { sample_list.show(edit state) } else { show_form(edit state, today) }
  if ui.is_pressed(:char('q'), help: "quit") {
    has_work = state.run.count_with_uncertified_work() > 0
    if has_work { state.dialog = :confirm_quit } else { ui.quit() }
  }

  // A dialog lists its own keys.
  if state.dialog is none { ui.key_help() } else { ui.label("") }
  dialogs.show(edit state, today)
  if state.dialog is not none and not state.is_listing { warnings.over_dialog(state.sample()) }
}

fn show_form(edit state: App, today: Date) {
  heading(state.form())
  verdict(state.form())
  ui.with_size((_, rows) => {
    if state.is_plot_enlarged { return plot_panel(state.form()) }
    ui.row(height: :fixed(max(rows * 3 / 10, 9)), () => {
      measurement_panel(edit state)
      range_panel(state.form())
    })

    plot_panel(state.form())
  })

  if state.sample().certified()?.path is some(path) {
    ui.text("Certificate written to {path}", style: styles.good)
  }

  warnings.changed_line(state.sample())
  keys(edit state, today)
}

// Each setting is shown beside the key that changes it.
fn heading(filled: Form) {
  ui.with_size(height: :fixed(1), (columns, _) => ui.row(gap: 1, () => {
    ui.label("Sample (n)", style: styles.muted, width: :fixed(10))
    ui.label(filled.sample else "not named yet", style: styles.strong, width: :fill)
    ui.label("List (s)", style: styles.muted)
    if columns >= 50 { ui.label("Radiocarbon Result Form", style: styles.strong) }
  }))

  curve_style = if filled.curve.origin is :made_up { styles.caution } else { styles.plain }
  ui.with_size(height: :fixed(1), (columns, _) => ui.row(gap: 1, () => {
    ui.label("Curve (c)", style: styles.muted, width: :fixed(10))
    ui.label(filled.curve.title(), style: curve_style, width: :fill)

    // On a narrow screen this word gives way to the curve's warning.
    ui.label(if columns < 50 { "(r)" } else { "Rounding (r)" }, style: styles.muted)
    ui.label(filled.step.years.with_noun("year", "years"))
  }))
}

// These lines are above the dates, so that a small screen can't show the dates without them.
fn verdict(filled: Form) {
  found = filled.outcome.agreement
  var runs: List<Run> = [Run { text: wording.verdict(found), style: verdict_style(found) }]
  if found.outcome() is some(outcome) { runs.push(Run { text: " ({wording.statistic(outcome)})" }) }
  if found.estimate() is some(estimate) {
    runs.push(Run { text: "  {wording.age(estimate)}", style: styles.strong })
  }

  ui.styled_text(runs)
  if filled.outcome.calibration is some(result)
      and wording.overrun(result, filled.curve.value) is some(why) {
    ui.text("INCOMPLETE  {why}", style: styles.banner)
  }
}

table verdict_style(found: Agreement) -> Style {
  :no_measurements or :single(_)     => styles.plain
  :passed(_, _)                      => styles.good
  :failed(_) or :overridden(_, _, _) => styles.alarm
}

fn measurement_panel(edit state: App) {
  ui.panel("Measurements", width: :percent(45), () => {
    count = state.form().measurements.size
    state.selected = ui.table_list(
      "measurements",
      measurement_columns,
      count,
      state.selected,
      (row, column) => { measurement_cell(state.form(), row, column) },
    )
    if state.form().measurements.get(state.selected)?.exclusion is some(reason) {
      ui.label("Excluded: {reason}", style: styles.muted)
    }
  })
}

fn measurement_cell(filled: Form, row: Size, column: Size) {
  entry = filled.measurements[row]
  is_excluded = entry.exclusion is not none
  content: Text = match column {
    0 => entry.code
    1 => "{entry.age}"
    2 => "{entry.uncertainty}"
    _ if is_excluded => "excluded"
    else => if filled.deviation(row) is some(sigmas) { deviation_text(sigmas) } else { "" }
  }

  ui.label(content, style: Style { dim: is_excluded }, align: measurement_columns[column].align)
}

fn deviation_text(sigmas: F64) -> Text {
  size = sigmas.abs().to_fixed(1)
  sign = if size == "0.0" { "" } else if sigmas < 0.0 { "-" } else { "+" }
  "{sign}{size}σ"
}

fn range_panel(filled: Form) {
  dates = filled.outcome.calibration?.dates
    else return ui.panel("Calendar ranges", width: :fill, () => {
      ui.text(why_no_dates(filled.outcome.agreement), style: styles.muted)
    })

  count = dates.two_sigma.size + dates.one_sigma.size
  is_cut_short = ui.visible_items("ranges") != (0, count)
  title = if is_cut_short { "Calendar ranges (Tab, ↑↓ for more)" } else { "Calendar ranges" }
  ui.panel(title, width: :fill, () => {
    ui.scroll_list("ranges", count, row => range_row(dates, filled.curve.value, row))
  })
}

// Every row names its level, since the rows above it may have scrolled away.
fn range_row(dates: Dates, reference: Curve, row: Size) {
  wide = dates.two_sigma.size
  (level, at) = if row < wide { (Level.two_sigma, row) } else { (Level.one_sigma, row - wide) }
  span = dates.ranges(level)[at]
  ui.styled_text([
    Run { text: level.title.pad_end(7), style: styles.for_level(level) },
    Run { text: wording.range(span, reference), style: styles.strong },
    Run { text: " ({wording.chance(span, dates.distribution)})" },
  ])
}

table why_no_dates(found: Agreement) -> Str {
  :no_measurements => "Press a to add a measurement."
  :failed(_)       => "There are no dates while the repeats disagree. Correct a mistake (e), exclude a measurement (x), or override the test (o)."
  else             => "No year on this curve fits."
}

fn plot_panel(filled: Form) {
  ui.panel("Probability of each year", height: :fill, () => {
    dates = filled.outcome.calibration?.dates else return
    estimate = filled.outcome.agreement.estimate() else panic("dates come from an age")
    ui.canvas((edit frame) => plot.draw(edit frame, dates, filled.curve.value, estimate.age))
  })
}

fn keys(edit state: App, today: Date) {
  if ui.is_pressed(:char('a'), help: "add") { state.ask(:add) }

  // These act on the selected row, so they work only while it's in sight.
  if not state.is_plot_enlarged and state.form().measurements.get(state.selected) is some(entry) {
    toggle = if entry.exclusion is none { "exclude" } else { "include" }
    if ui.is_pressed(:char('e'), help: "edit") { state.ask(:correct(state.selected)) }
    if ui.is_pressed(:char('x'), help: toggle) { state.toggle_exclusion() }
    if ui.is_pressed(:char('d'), help: "delete") { state.dialog = :confirm_removal }
  }

  if state.form().outcome.agreement is :failed(_) and ui.is_pressed(:char('o'), help: "override") {
    state.ask(:override)
  }

  if state.form().override is not none and ui.is_pressed(:char('o'), help: "undo override") {
    state.apply(:set_override(none))
  }

  if ui.is_pressed(:char('n')) { state.ask(:name_sample) }
  if ui.is_pressed(:char('c')) { state.list_curves() }
  if ui.is_pressed(:char('r')) { state.change_rounding() }
  if ui.is_pressed(
    :char('p'),
    help: if state.is_plot_enlarged { "back to the form" } else { "plot" },
  ) {
    state.is_plot_enlarged = not state.is_plot_enlarged
  }

  if ui.is_pressed(:char('w'), help: "certify") { state.preview_certificate(today) }
  if ui.is_pressed(:char('s')) { state.show_list() }
}

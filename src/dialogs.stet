// The dialogs that open over the form or the list of samples.
import time { Date }
import extra/term_ui as ui
import ./app { App }
import ./prompt { Prompt }
import ./styles
import ./warnings

const width = ui.Length.fixed(64)

pub fn show(edit state: App, today: Date) {
  match state.dialog {
    none => {}
    some(:prompt(open)) => {
      title = open.title
      ui.dialog("prompt", title, width: width, () => prompt_body(edit state, today))
    }
    some(:confirm_removal) => removal(edit state)
    some(:confirm_certificates) => certifying(edit state, today)
    some(:confirm_quit) => quitting(edit state)
    some(:certificate(failure)) => preview(edit state, failure, today)
    some(:message(title, body)) => message(edit state, title, body)
    some(:curves(highlighted)) => curve_list(edit state, highlighted)
  }
}

fn prompt_body(edit state: App, today: Date) {
  some(:prompt(open)) = edit state.dialog else panic("a prompt is open")
  is_submitted = fields(edit open)
  ui.text(open.mistake?.message else " ", style: styles.alarm)
  ui.label("Enter next field, or accept   Esc cancel", style: styles.muted)

  if is_submitted and state.submit(today) is some(wrong) { ui.focus(field_name(wrong)) }
  if ui.is_pressed(:escape) { state.dialog = none }
}

// Returns true when Enter is pressed in the last field.
fn fields(edit open: Prompt) -> Bool {
  count = open.fields.size
  var is_submitted = false
  for at in 0..count {
    edit field = open.fields[at]
    ui.row(() => {
      ui.label(field.label, style: styles.strong, width: :fixed(15))
      if ui.text_input(field_name(at), edit field.value, placeholder: field.hint) {
        if at + 1 < count { ui.focus(field_name(at + 1)) } else { is_submitted = true }
      }
    })
  }

  is_submitted
}

fn field_name(at: Size) -> Text { "field {at}" }

fn removal(edit state: App) {
  code = state.form().measurements[state.selected].code
  ui.dialog("remove", "Delete {code}?", width: width, gap: 1, () => {
    ui.text(
      "This is for a row that was entered by mistake. Exclude a real measurement instead, so that the certificate lists it."
    )
    if ui.is_pressed(:char('y'), help: "delete") { state.apply(:remove(state.selected)) }
    if ui.is_pressed(:escape, help: "keep") or ui.is_pressed(:char('n')) { state.dialog = none }
    ui.key_help()
  })
}

fn curve_list(edit state: App, highlighted: Size) {
  ui.dialog("curves", "Choose a curve", width: width, gap: 1, () => {
    count = state.curves.size
    chosen = ui.list("curve list", count, highlighted, height: :fixed(min(count, 8)), at => {
      ui.row(gap: 1, () => {
        ui.label(state.curves[at].title(), width: :fill)
        ui.label(state.curves[at].span_text())
      })
    })

    state.dialog = :curves(chosen)
    ui.column(
      height: :fixed(3),
      () => ui.text(state.curves[chosen].details.join("\n"), style: styles.muted),
    )

    if ui.is_pressed(:enter, help: "use") { state.apply(:choose_curve(state.curves[chosen])) }
    if ui.is_pressed(:char('m'), help: "make one up") { state.ask(:make_curve) }
    if ui.is_pressed(:escape, help: "cancel") { state.dialog = none }
    ui.key_help()
  })
}

fn preview(edit state: App, failure: Text?, today: Date) {
  page = state.draft?.page else panic("a preview has a draft")
  ui.dialog("certificate", "Certificate", width: :fixed(80), height: :percent(100), () => {
    ui.scroll_list("page", page.value.size, at => {
      ui.text(
        page.value[at],
        style: if page.value[at].starts_with("***") { styles.alarm } else { styles.plain },
      )
    })

    ui.separator()
    warnings.changed_line(state.sample())
    if failure is some(why) { ui.text(why, style: styles.alarm) }
    if ui.is_pressed(:enter, help: "write it") { state.write_certificate(today) }
    if ui.is_pressed(:escape, help: "back") { state.dialog = none }
    ui.key_help()
  })
}

fn certifying(edit state: App, today: Date) {
  ready = state.run.count_ready()
  left = state.run.count_left().with_noun("uncertified sample", "uncertified samples")
  ui.dialog("certify", "Certify together", width: width, gap: 1, () => {
    if ready == 0 {
      ui.text("There's nothing to write. That leaves {left}.")
      if ui.is_pressed(:escape, help: "back") or ui.is_pressed(:enter) { state.dialog = none }
    } else {
      ui.text("Write {ready.with_noun("certificate", "certificates")}, and leave {left}?")
      if ui.is_pressed(:enter, help: "write") { state.certify_together(today) }
      if ui.is_pressed(:escape, help: "cancel") { state.dialog = none }
    }

    ui.key_help()
  })
}

fn message(edit state: App, title: Str, body: Str) {
  ui.dialog("message", title, width: width, gap: 1, () => {
    ui.text(body)
    if ui.is_pressed(:escape, help: "back") or ui.is_pressed(:enter) { state.dialog = none }
    ui.key_help()
  })
}

fn quitting(edit state: App) {
  ui.dialog("quit", "Quit without a certificate?", width: width, gap: 1, () => {
    counted = state.run.count_with_uncertified_work().with_noun("sample has", "samples have")
    ui.text("{counted} uncertified measurements. Your work isn't saved.")
    if ui.is_pressed(:char('y'), help: "quit") { ui.quit() }
    if ui.is_pressed(:escape, help: "stay") or ui.is_pressed(:char('n')) { state.dialog = none }
    ui.key_help()
  })
}

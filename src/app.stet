// The state of the interface around the form. It knows nothing about keys or drawing.
import ./curve { Curve }
import ./form { Change, Form }
import ./measurement { Measurement }
import ./prompt { Prompt, Purpose }

pub type Dialog = prompt(Prompt) | confirm_removal

pub data App {
  form: Form,
  // The row of the measurements that the keys act on.
  selected: Size = 0,
  dialog: Dialog? = none,
  is_plot_enlarged: Bool = false,
}

pub fn App.new(take reference: Frozen<Curve>) -> App { App { form: Form.new(reference) } }

pub fn App.apply(edit self, take change: Change) {
  if change is :add(_) { @selected = @form.measurements.size }
  @form.apply(change)
  @selected = min(@selected, max(@form.measurements.size - 1, 0))
  @dialog = none
}

pub fn App.ask(edit self, purpose: Purpose) { @dialog = :prompt(Prompt.new(purpose, @form)) }

// Applies the open prompt and closes it, or else returns the field that has a mistake.
pub fn App.submit(edit self) -> Size? {
  some(:prompt(open)) = edit @dialog else panic("a prompt is open")
  change = open.change(@form) catch mistake {
    open.mistake = mistake
    return mistake.field
  }

  @apply(change)
  none
}

// Leaving a measurement out needs a reason, and putting it back doesn't.
pub fn App.toggle_exclusion(edit self) {
  entry = @form.measurements[@selected]
  if entry.exclusion is none { return @ask(:exclude(@selected)) }
  @apply(:correct(@selected, Measurement { ..entry, exclusion: none }))
}

pub fn App.change_rounding(edit self) {
  @apply(:round_to(match @form.step {
    :one => :five
    :five => :ten
    :ten => :one
  }))
}

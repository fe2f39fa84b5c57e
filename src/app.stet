// The state of the interface around the form. It knows nothing about keys or drawing.
import time { Date }
import ./certificate
import ./curve { Curve }
import ./form { Change, Form }
import ./made_up
import ./measurement { Measurement }
import ./prompt { Prompt, Purpose }

pub type Dialog =
  | prompt(Prompt)
  | confirm_removal
  | confirm_quit
  | curves(highlighted: Size)
  // The form can't change while this is open, so the page is always the form's own.
  | certificate(page: Frozen<List<Text>>, failure: Text?)
  | message(title: Text, body: Text)

pub data App {
  form: Form,
  // The curves to choose from, which include the form's.
  curves: List<Frozen<Curve>>,
  // The row of the measurements that the keys act on.
  selected: Size = 0,
  dialog: Dialog? = none,
  is_plot_enlarged: Bool = false,
  // Where the certificate for the form as it stands was written.
  certified_in: Text? = none,
}

// The form starts with the first supplied curve, if there is one.
pub fn App.new(supplied: [Curve]) -> App {
  curves = (supplied + made_up.practice_curves()).map(offered => Frozen.of(offered))
  App { form: Form.new(curves[0]), curves }
}

pub fn App.apply(edit self, take change: Change) {
  if change is :add(_) { @selected = @form.measurements.size }
  if change is :choose_curve(chosen) { @curves.push_unique(chosen) }
  @form.apply(change)
  @selected = min(@selected, max(@form.measurements.size - 1, 0))
  @dialog = none
  @certified_in = none
}

pub fn App.ask(edit self, purpose: Purpose) { @dialog = :prompt(Prompt.new(purpose, @form)) }

// Applies the open prompt and closes it, or else returns the field that has a mistake.
pub fn App.submit(edit self, today: Date) -> Size? {
  some(:prompt(open)) = edit @dialog else panic("a prompt is open")
  change = open.change(@form) catch mistake {
    open.mistake = mistake
    return mistake.field
  }

  then_certify = open.purpose is :name_sample(true)
  @apply(change)
  if then_certify { @preview_certificate(today) }
  none
}

// Leaving a measurement out needs a reason, and putting it back doesn't.
pub fn App.toggle_exclusion(edit self) {
  entry = @form.measurements[@selected]
  if entry.exclusion is none { return @ask(:exclude(@selected)) }
  @apply(:correct(@selected, Measurement { ..entry, exclusion: none }))
}

pub fn App.list_curves(edit self) {
  @dialog = :curves(@curves.find(@form.curve) else panic("the form's curve is on offer"))
}

pub fn App.change_rounding(edit self) {
  @apply(:round_to(match @form.step {
    :one => :five
    :five => :ten
    :ten => :one
  }))
}

pub fn App.preview_certificate(edit self, today: Date) {
  page = certificate.lines(@form, today) catch refusal {
    if refusal is :unnamed { return @ask(:name_sample(true)) }
    @dialog = :message("No certificate yet", refusal.message)
    return
  }

  @dialog = :certificate(Frozen.of(page), none)
}

pub fn App.has_uncertified_work(self) -> Bool {
  @certified_in is none and not @form.measurements.is_empty()
}

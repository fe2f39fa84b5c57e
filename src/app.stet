// The state of the interface around the run. It knows nothing about keys or drawing.
import time { Date }
import ./archive
import ./certificate
import ./curve { Curve }
import ./form { Change, Form }
import ./made_up
import ./measurement { Measurement }
import ./phrase { Phrase }
import ./prompt { Prompt, Purpose }
import ./run { Run }
import ./sample { Sample }
import ./sheet

pub type Dialog =
  | prompt(Prompt)
  | confirm_removal
  | confirm_quit
  | confirm_certificates
  | curves(highlighted: Size)
  // This shows the draft, and why it couldn't be written.
  | certificate(failure: Text?)
  | message(title: Text, body: Text)

// A certificate that has been previewed.
pub data Draft { page: Frozen<List<Text>>, issued: Date }

// How certifying together went.
pub type Notice = written(count: Size) | stopped(written: Size, sample: Text, reason: Text)

pub type App {
  pub readonly run: Run,
  // The sample that the form shows, or that's selected in the list.
  pub readonly current: Size = 0,
  pub readonly is_listing: Bool = false,
  pub readonly ignored_columns: List<Text> = [],
  // The curves to choose from, which include every sample's. The first is the starting curve.
  pub readonly curves: List<Frozen<Curve>>,
  // The row of the measurements that the keys act on.
  pub selected: Size = 0,
  pub dialog: Dialog? = none,
  pub is_plot_enlarged: Bool = false,
  pub readonly draft: Draft? = none,
  // The list shows this until a form is opened.
  pub readonly notice: Notice? = none,
}
  claim @current < @run.samples.size
  // The draft is always for the form as it stands.
  claim if @draft is some(draft) {
    certificate.is_for(draft.page.value, @run.samples[@current].form, draft.issued)
  }

// The form starts with the first supplied curve, if there is one.
pub fn App.new(supplied: [Curve]) -> App {
  claim every member in result.run.samples { member.certificates.is_empty() }

  curves = on_offer(supplied)
  App { run: Run.new([Form.new(curves[0])]), curves }
}

// Opens on the list of the sheet's samples, or fails with the sheet's first mistake. Each starts
// out with the certificates that it already has in the folder.
pub fn App.from_sheet(supplied: [Curve], contents: [u8]) -> App {
  claim never uses files except [files.read]
  claim if succeeds {
    every member in result.run.samples { sample.is_picked_up(member) }
  }

  claim if succeeds {
    any sheet.Sheet.forms(_, _) returned forms {
      identical(result.run.samples.map(member => member.form), forms)
    }
  }

  curves = on_offer(supplied)
  found = sheet.parse(contents, curves.map(offered => offered.name))
  var opened = Run.new(found.forms(curves))
  opened.pick_up_certificates()
  App { run: opened, is_listing: true, ignored_columns: found.ignored, curves }
}

fn on_offer(supplied: [Curve]) -> List<Frozen<Curve>> {
  (supplied + made_up.practice_curves()).map(offered => Frozen.of(offered))
}

pub fn App.sample(self) -> read Sample { @run.samples[@current] }

pub fn App.form(self) -> read Form { @sample().form }

pub fn App.show_list(edit self) { @is_listing = true }

pub fn App.select_sample(edit self, at: Size) {
  require at < @run.samples.size

  if at == @current { return }
  @draft = none
  @current = at
  @selected = 0
}

pub fn App.show_form(edit self) {
  @is_listing = false
  @is_plot_enlarged = false
  @notice = none
}

pub fn App.apply(edit self, take change: Change) {
  claim run.is_applied(old @run, @current, old change, @run) and @current == old @current

  @dialog = none
  @draft = none
  if change is :add(_) { @selected = @form().measurements.size }
  if change is :choose_curve(chosen) { @curves.push_unique(chosen) }
  @run.apply(@current, change)
  @selected = min(@selected, max(@form().measurements.size - 1, 0))
}

pub fn App.ask(edit self, purpose: Purpose) {
  claim @dialog is some(:prompt(opened)) and opened.purpose == purpose
  claim @dialog is some(:prompt(opened)) and opened.run_size == @run.samples.size

  taken = @run.taken(apart_from: if purpose is :new_sample { none } else { @current })
  @dialog = :prompt(Prompt.new(purpose, @form(), taken, @run.samples.size))
}

// Applies the open prompt and closes it, or else returns the field that has a mistake.
pub fn App.submit(edit self, today: Date) -> Size? {
  claim if result is none {
    old @dialog is some(:prompt(asked)) and asked.answer(old @form()) returns _
  }

  claim if result is not none { identical(@run, old @run) and @current == old @current }
  claim if old @dialog is some(:prompt(asked)) and asked.answer(old @form()) returns typed {
    result is none and match typed {
      :change(change) =>
        form.is_applied(old @form(), change, @form()) and run.keeps_others(old @run, @current, @run)
      :new_sample(name) => run.is_added(old @run, name, @curves[0], @run)
    }
  }

  some(:prompt(open)) = edit @dialog else panic("a prompt is open")
  answer = open.answer(@run.samples[@current].form) catch mistake {
    open.mistake = mistake
    return mistake.field
  }

  purpose = open.purpose
  match take answer {
    :change(change) => @apply(change)
    :new_sample(name) => @add_sample(name)
  }

  if purpose is :name_to_certify { @preview_certificate(today) }
  none
}

fn App.add_sample(edit self, name: Phrase) {
  @run.add_sample(name, @curves[0])
  @select_sample(@run.samples.size - 1)
  @show_form()
  @dialog = none
}

// Leaving a measurement out needs a reason, and putting it back doesn't.
pub fn App.toggle_exclusion(edit self) {
  claim if (old @form()).measurements.get(old @selected) is some(row) {
    if row.exclusion is none {
      identical(@form(), old @form())
        and @dialog is some(:prompt(asked))
        and asked.purpose == :exclude(old @selected)
    } else {
      restored = Measurement { ..row, exclusion: none }
      form.is_applied(old @form(), :correct(old @selected, restored), @form())
    }
  }

  entry = @form().measurements[@selected]
  if entry.exclusion is none { return @ask(:exclude(@selected)) }
  @apply(:correct(@selected, Measurement { ..entry, exclusion: none }))
}

pub fn App.list_curves(edit self) {
  @dialog = :curves(@curves.find(@form().curve) else panic("the form's curve is on offer"))
}

pub fn App.change_rounding(edit self) {
  @apply(:round_to(match @form().step {
    :one => :five
    :five => :ten
    :ten => :one
  }))
}

pub fn App.preview_certificate(edit self, today: Date) {
  claim identical(@form(), old @form())
  claim if certificate.refusal(@form()) is none { @draft?.issued == today }

  page = certificate.lines(@form(), today) catch refusal {
    if refusal is :unnamed { return @ask(:name_to_certify) }
    @dialog = :message("No certificate yet", refusal.message)
    return
  }

  @draft = Draft { page: Frozen.of(page), issued: today }
  @dialog = :certificate(none)
}

pub fn App.write_certificate(edit self, today: Date) {
  claim before archive.save(_, page) { certificate.is_for(page, old @form(), today) }

  // The form counts as certified only once its file has been written.
  claim if (old @sample()).certified() is none and @sample().certified() is some(written) {
    any archive.save(_, _) returned path { path == written.path }
  }

  claim archive.save called
  claim if archive.save returned _ { @sample().certified() is not none }
  claim identical(@form(), old @form()) and run.keeps_others(old @run, @current, @run)

  // The preview may have been left open overnight.
  if @draft?.issued != today { @preview_certificate(today) }
  @run.certify(@current, today) catch e {
    @dialog = :certificate("Not written: {e}")
    return
  }

  @dialog = none
}

pub fn App.certify_together(edit self, today: Date) {
  claim never uses archive.save except [Run.certify_ready]

  @dialog = none
  @draft = none
  ready = @run.count_ready()
  @run.certify_ready(today) catch stop {
    name = @run.samples[stop.at].form.sample else panic("a READY sample has a name")
    @notice = :stopped(ready - @run.count_ready(), name, stop.reason)
    return
  }

  @notice = :written(ready)
}

// One sample: its form, its certificates, and whether it's CHANGED.
part coming_back

import time { Date }
import ./archive { Filed }
import ./calendar { Step }
import ./certificate
import ./form { Change, Form }
import ./phrase
import ./ranges { Level }

// A certificate that has been written, and the form that it was written for.
pub data Certified { path: Text, form: ProofOnly<Form> }

pub type Sample {
  pub readonly form: Form,
  // For each rounding, the latest that has been found or written since the entries last changed.
  pub readonly certificates: Map<Step, Certified> = Map(),
  // If it's CHANGED, the path of the latest certificate, which didn't fit when the sheet opened.
  pub readonly changed_by: Text? = none,
}
  claim every step, written in @certificates { gets_same_certificate(written.form, @form, step) }
  // Only a write that succeeds, or finding its certificate, makes a sample certified.
  claim every method {
    @certificates.is_empty()
      or identical(@certificates, old @certificates)
      or archive.save returned _
      or fits_on_some_day returned true
  }
  // Only a write that succeeds clears CHANGED.
  claim every method {
    @changed_by == old @changed_by or archive.save returned _ or old @changed_by is none
  }

// Whether the form, at this rounding, would get the certificate that the earlier form got. This
// compares their entries, where the `fits` functions in coming_back.stet compare a page's text.
spec fn gets_same_certificate(earlier: Form, filled: Form, step: Step) -> Bool {
  (form.are_alike(earlier, filled) or form.is_applied(filled, :round_to(earlier.step), earlier))
    and (earlier.step == step or not earlier.has_ranges())
}

pub table State | title: Str {
  empty         | "EMPTY"
  disagree      | "DISAGREE"
  unnamed       | "UNNAMED"
  certified     | "CERTIFIED"
  check         | "CHECK"
  ready         | "READY"
}

pub fn Sample.new(take filled: Form) -> Sample {
  claim identical(result.form, old filled)
    and result.certificates.is_empty()
    and result.changed_by is none

  Sample { form: filled }
}

// Returns its certificate at the current rounding. None counts while it's CHANGED.
pub fn Sample.certified(self) -> read Certified? {
  if @changed_by is none { @certificates.get(@form.step) } else { none }
}

// A change that leaves the entries as they were doesn't call for a second certificate.
pub spec fn is_applied(earlier: Sample, change: Change, later: Sample) -> Bool {
  form.is_applied(earlier.form, change, later.form)
    and later.changed_by == earlier.changed_by
    and if form.are_alike(later.form, earlier.form) {
      identical(later.certificates, earlier.certificates)
    } else {
      later.certificates.is_empty()
    }
}

pub fn Sample.apply(edit self, take change: Change) {
  claim is_applied(old self, old change, self)

  earlier = @form
  @form.apply(change)
  if not @form.has_same_entries(earlier) { @certificates.clear() }
}

// Writes the certificate, or fails with the disk's reason.
pub fn Sample.certify(edit self, today: Date) {
  claim before archive.save(_, page) { certificate.is_for(page, old @form, today) }
  claim archive.save.calls.size == 1

  // The sample counts as certified only once its file has been written.
  claim succeeds == (archive.save returned _) and fails == (archive.save failed)
  claim if succeeds {
    @certified() is some(written) and any archive.save(_, _) returned path { path == written.path }
  }

  // Its certificates at other roundings stay, and it gains none that would have other ranges.
  claim every step: Step {
    if step != @form.step and @form.has_ranges() {
      identical(@certificates.get(step), (old @certificates).get(step))
    }
  }

  claim if fails { identical(self, old self) }
  claim identical(@form, old @form)

  page = certificate.lines(@form, today) catch _ {
    panic("only a form with a certificate is written")
  }

  name = @form.sample else panic("a certificate's sample has a name")
  written = Certified { path: archive.save(name, page), form: proof_only(@form) }
  @changed_by = none

  // With no ranges to round, the certificate is the same at every rounding.
  for step in Step.all {
    if step == @form.step or not @form.has_ranges() { @certificates[step] = written }
  }
}

// Returns the first state that applies.
pub fn Sample.state(self) -> State {
  found = @form.outcome.agreement
  if found is :no_measurements { return :empty }
  if found is :failed(_) { return :disagree }
  if @form.sample is none { return :unnamed }
  if @certified() is not none { return :certified }
  if @changed_by is not none { return :check }
  if @form.is_incomplete() or found is :overridden(_, _, _) { :check } else { :ready }
}

pub fn Sample.has_uncertified_work(self) -> Bool {
  @certified() is none and not @form.measurements.is_empty()
}

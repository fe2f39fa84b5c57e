// One sample: its form, and whether that has been certified.
import time { Date }
import ./archive { Filed }
import ./certificate
import ./form { Change, Form }

// A certificate that has been written, and the form that it was written for.
pub data Certified { path: Text, form: ProofOnly<Form> }

pub type Sample { pub readonly form: Form, pub readonly certified: Certified? = none }
  // The certificate is always for the form as it stands.
  claim if @certified is some(written) {
    identical(written.form, @form) or form.are_alike(written.form, @form)
  }
  // Only a write that succeeds, or finding its certificate, makes a sample certified.
  claim every method {
    @certified is none
      or identical(@certified, old @certified)
      or archive.save returned _
      or certificate.is_current returned true
  }

pub table State | title: Str {
  empty         | "EMPTY"
  disagree      | "DISAGREE"
  unnamed       | "UNNAMED"
  certified     | "CERTIFIED"
  check         | "CHECK"
  ready         | "READY"
}

pub fn Sample.new(take filled: Form) -> Sample {
  claim identical(result.form, old filled) and result.certified is none

  Sample { form: filled }
}

// A change that leaves the entries as they were doesn't call for a second certificate.
pub spec fn is_applied(earlier: Sample, change: Change, later: Sample) -> Bool {
  kept = if form.are_alike(later.form, earlier.form) { earlier.certified } else { none }
  form.is_applied(earlier.form, change, later.form) and identical(later.certified, kept)
}

pub fn Sample.apply(edit self, take change: Change) {
  claim is_applied(old self, old change, self)

  earlier = @form
  @form.apply(change)
  if not @form.has_same_entries(earlier) { @certified = none }
}

// Writes the certificate, or fails with the disk's reason.
pub fn Sample.certify(edit self, today: Date) {
  claim before archive.save(_, page) { certificate.is_for(page, old @form, today) }
  claim archive.save.calls.size == 1

  // The sample counts as certified only once its file has been written.
  claim succeeds == (archive.save returned _) and fails == (archive.save failed)
  claim if succeeds {
    @certified is some(written) and any archive.save(_, _) returned path { path == written.path }
  }

  claim if fails { identical(self, old self) }
  claim identical(@form, old @form)

  page = certificate.lines(@form, today) catch _ {
    panic("only a form with a certificate is written")
  }

  name = @form.sample else panic("a certificate's sample has a name")
  @certified = Certified { path: archive.save(name, page), form: proof_only(@form) }
}

// Whether this file is the sample's certificate, and the one that it names.
pub spec fn is_certified_by(member: Sample, file: Filed) -> Bool {
  member.certified is some(written)
    and written.path == file.path
    and any issued: Date { certificate.is_for(file.page, member.form, issued) }
}

// Takes this file as the sample's certificate, if it is one and the sample has none yet.
pub fn Sample.pick_up(edit self, file: Filed) {
  claim identical(@form, old @form)
  claim identical(self, old self) or old @certified is none and is_certified_by(self, file)
  claim every issued: Date {
    if certificate.is_for(file.page, @form, issued) { @certified is not none }
  }

  if @certified is none and certificate.is_current(file.page, @form) {
    @certified = Certified { path: file.path, form: proof_only(@form) }
  }
}

// Returns the first state that applies.
pub fn Sample.state(self) -> State {
  found = @form.outcome.agreement
  if found is :no_measurements { return :empty }
  if found is :failed(_) { return :disagree }
  if @form.sample is none { return :unnamed }
  if @certified is not none { return :certified }
  if @form.is_incomplete() or found is :overridden(_, _, _) { :check } else { :ready }
}

pub fn Sample.has_uncertified_work(self) -> Bool {
  @certified is none and not @form.measurements.is_empty()
}

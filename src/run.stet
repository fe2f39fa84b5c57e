// The samples of one run. They share their rounding, and nothing else.
import time { Date }
import ./archive
import ./calendar { Step }
import ./certificate
import ./curve { Curve }
import ./form { Change, Form }
import ./phrase { Phrase }
import ./sample { Sample }

pub type Run { pub readonly samples: List<Sample>, pub readonly step: Step }
  claim every member in @samples { member.form.step == @step }

// The names and lab codes that some samples have, by their visible keys.
pub data Taken {
  names: Set<Text> = Set(),
  // Each code has its sample's name, to show.
  codes: Map<Text, Text> = Map(),
}

pub data Unwritten { at: Size, reason: Text }

pub fn Run.new(forms: [Form]) -> Run {
  require not forms.is_empty() and forms.all(filled => filled.step == forms[0].step)

  claim result.samples.size == forms.size
  claim every at, member in result.samples {
    identical(member.form, forms[at])
      and member.certificates.is_empty()
      and member.changed_by is none
  }

  Run { samples: forms.map(filled => Sample.new(filled)), step: forms[0].step }
}

pub spec fn keeps_others(earlier: Run, at: Size, later: Run) -> Bool {
  later.samples.size == earlier.samples.size and every other, member in earlier.samples {
    other == at or identical(later.samples[other], member)
  }
}

// A change of rounding was made to every sample, and any other change to just this one.
pub spec fn is_applied(earlier: Run, at: Size, change: Change, later: Run) -> Bool {
  later.samples.size == earlier.samples.size and every other, member in earlier.samples {
    if other == at or change is :round_to(_) {
      sample.is_applied(member, change, later.samples[other])
    } else {
      identical(later.samples[other], member)
    }
  }
}

pub fn Run.apply(edit self, at: Size, take change: Change) {
  claim is_applied(old self, at, old change, self)

  :round_to(step) = change else return @samples[at].apply(change)
  @step = step
  for edit member in @samples { member.apply(:round_to(step)) }
}

pub spec fn is_added(earlier: Run, name: Phrase, reference: Frozen<Curve>, later: Run) -> Bool {
  later.samples.size == earlier.samples.size + 1
    and (every at, member in earlier.samples { identical(later.samples[at], member) })
    and later.samples.last() is some(added)
    and added.form.sample == name
    and added.form.measurements.is_empty()
    and identical(added.form.curve, reference)
}

pub fn Run.add_sample(edit self, name: Phrase, reference: Frozen<Curve>) {
  claim is_added(old self, name, reference, self)

  var blank = Form.new(reference, @step)
  blank.apply(:name_sample(name))
  @samples.push(Sample.new(blank))
}

pub fn Run.certify(edit self, at: Size, today: Date) {
  claim keeps_others(old self, at, self)

  @samples[at].certify(today)
}

// This is for a sheet that has just opened. coming_back.stet says what each sample picks up.
pub fn Run.pick_up_certificates(edit self) {
  claim sample.only_picks_up(old @samples, @samples)

  sample.pick_up_certificates(edit @samples)
}

// It has a name and a whole result, hasn't failed the test, has no certificate yet, and isn't
// CHANGED.
spec fn is_routine(member: Sample) -> Bool {
  opaque  // The proof of certifying together is much quicker if it seldom looks inside.
  member.form.sample is not none
    and member.form.outcome.agreement is :single(_) | :passed(_, _)
    and member.form.outcome.calibration is some(found)
    and not found.may_be_older
    and not found.may_be_younger
    and member.certified() is none
    and member.changed_by is none
}

// The routine samples before `end` have been certified, and nothing else has changed.
spec fn is_certified_up_to(earlier: Run, end: Int, later: Run) -> Bool {
  later.samples.size == earlier.samples.size and every at, member in earlier.samples {
    if at < end and is_routine(member) {
      identical(later.samples[at].form, member.form) and later.samples[at].certified() is not none
    } else {
      identical(later.samples[at], member)
    }
  }
}

// Writes a certificate for each READY sample in order, and fails at the first that can't be
// written.
pub fn Run.certify_ready(edit self, today: Date) {
  claim before archive.save(_, page) {
    any member in old @samples {
      is_routine(member) and certificate.is_for(page, member.form, today)
    }
  }

  claim before archive.save(_, _) { archive.save never failed }
  claim fails == (archive.save failed)
  claim if succeeds {
    archive.save.calls.size == (old @samples).count(member => is_routine(member))
  }

  claim if succeeds { is_certified_up_to(old self, @samples.size, self) }
  claim if fails Unwritten { at, .. } {
    at < @samples.size and is_routine(@samples[at]) and is_certified_up_to(old self, at, self)
  }

  for at in 0..@samples.size {
    invariant is_certified_up_to(old self, at, self) and archive.save never failed
    invariant archive.save.calls.size == (old @samples)[..at].count(member => is_routine(member))

    if @samples[at].state() is not :ready { continue }
    @samples[at].certify(today) catch e { fail Unwritten { at, reason: "{e}" } }

    // This step makes the proof quicker and steadier.
    prove @samples[at].certified() is not none and is_routine((old @samples)[at])
  }
}

pub fn Run.count_ready(self) -> Size {
  claim result == @samples.count(member => is_routine(member))

  @samples.count(member => member.state() is :ready)
}

// How many samples would still have no certificate after `certify_ready`.
pub fn Run.count_left(self) -> Size {
  claim result == @samples.count(member => member.certified() is none and not is_routine(member))

  @samples.count(member => member.certified() is none and member.state() is not :ready)
}

pub fn Run.taken(self, apart_from: Size?) -> Taken {
  var found = Taken {}
  for at, member in @samples {
    if at == apart_from { continue }
    if member.form.sample is some(name) { found.names.add(phrase.visible_key(name)) }
    for entry in member.form.measurements {
      found.codes[phrase.visible_key(entry.code)] = member.form.sample else "the unnamed sample"
    }
  }

  found
}

pub fn Run.count_with_uncertified_work(self) -> Size {
  @samples.count(member => member.has_uncertified_work())
}

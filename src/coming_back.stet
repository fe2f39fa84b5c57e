// Coming back to a sheet: each sample picks up the certificates that it already has in the folder.
//
// A file is a sample's if it has that sample's stem, and its name inside. It fits if it's the very
// certificate that the sample would get, apart from the day of issue. At each rounding a sample
// takes the latest of its files that fits, and it's CHANGED if the latest of all fits at none.
part of sample

// No range's line is longer than this.
const max_range_bytes = 64

// This is room for a certificate's title and day, all its warnings, and why it's incomplete.
const max_caution_bytes = 1024

// Each of the sample's certificates is a file that was read, and that fits it.
pub spec fn is_picked_up(member: Sample) -> Bool {
  every step, found in member.certificates {
    any archive.read(_, _) returned some(file) {
      file.path == found.path and fits_at_rounding(file, member.form, step)
    }
  }
}

// The forms are unchanged, and any sample that has become certified has its certificate on file.
pub spec fn only_picks_up(earlier: [Sample], later: [Sample]) -> Bool {
  later.size == earlier.size and every at, member in later {
    identical(member.form, earlier[at].form)
      and (identical(member, earlier[at]) or is_picked_up(member))
  }
}

// Samples that share a stem are taken together, so that no file is read twice.
pub fn pick_up_certificates(edit samples: List<Sample>) {
  claim only_picks_up(old samples, samples)

  names_by_stem = archive.names_by_stem()
  for stem, sharing in positions_by_stem(samples) {
    invariant only_picks_up(old samples, samples)

    names = names_by_stem.get(stem) else continue

    // Whose a file is can't be told until it has been read, so it's read as far as any of these
    // samples needs. Otherwise a long certificate could be cut short, and seem to differ.
    limits = sharing.map(at => bytes_to_read(samples[at].form))
    max_bytes = limits.max() else panic("a stem has a sample")
    by_sample = read_by_sample(names, max_bytes)
    for at in sharing {
      name = samples[at].form.sample else panic("a sample with a stem has a name")
      samples[at].pick_up(by_sample.get(phrase.visible_spelling(name)) else continue)
    }
  }
}

fn positions_by_stem(samples: [Sample]) -> Map<Text, List<Size>> {
  var found = Map<Text, List<Size>>()
  for at, member in samples {
    name = member.form.sample else continue
    found.get_or_insert(archive.file_stem(name), []).push(at)
  }

  found
}

// This much of a file reaches the sample's name, and is more than the form's certificate at any
// rounding, even with CR LF and a byte-order mark.
fn bytes_to_read(filled: Form) -> Size {
  any_day = Date.from_day_number(0)
  page = certificate.lines(filled, any_day) catch _ {
    return max_caution_bytes + (filled.sample?.size else 0)
  }

  // At another rounding the result could be incomplete, and each year could be a range.
  years = filled.outcome.calibration?.dates?.distribution.weights.size else 0
  page.sum(line => line.size + "\r\n".size)
    + max_caution_bytes
    + Level.all.size * years * max_range_bytes
}

// Returns the certificates among these files, in the same order, under the name inside each.
fn read_by_sample(names: [Text], max_bytes: Size) -> Map<Text, List<Filed>> {
  claim every _, files in result {
    every file in files {
      any archive.read(_, _) returned some(found) { found == file }
    }
  }

  var by_sample = Map<Text, List<Filed>>()
  for name in names {
    file = archive.read(name, max_bytes) else continue
    spelling = sample_named(file.page) else continue
    by_sample.get_or_insert(spelling, []).push(file)
  }

  by_sample
}

// Returns the visible spelling of the sample's name, if this is a certificate, even an edited one.
fn sample_named(page: [Text]) -> Text? {
  if not page.has(certificate.first_line) and field(page, "Issued: ") is none { return none }
  phrase.visible_spelling(try field(page, "Sample: "))
}

// Whether this file would fit the form, on some day, once the form had been given this rounding.
spec fn fits_at_rounding(file: Filed, filled: Form, step: Step) -> Bool {
  opaque
  rounded = filled.rounded_to(step)
  rounded.step == step and any issued: Date { certificate.is_for(file.page, rounded, issued) }
}

// At this rounding the sample has the first of these files that fits, or none if none does.
spec fn has_first_fitting(member: Sample, files: [Filed], step: Step) -> Bool {
  found = member.certificates.get(step)
    else return every file in files { not fits_at_rounding(file, member.form, step) }
  any at, file in files {
    file.path == found.path
      and fits_at_rounding(file, member.form, step)
      and every later in 0..at { not fits_at_rounding(files[later], member.form, step) }
  }
}

// Takes these files, the latest first, as all the certificates that the sample has had.
fn Sample.pick_up(edit self, files: [Filed]) {
  require @certificates.is_empty() and @changed_by is none

  claim identical(@form, old @form)
  claim every step: Step { has_first_fitting(self, files, step) }
  claim if files.first() is some(latest)
      and every step: Step { not fits_at_rounding(latest, @form, step) } {
    @changed_by == latest.path
  } else {
    @changed_by is none
  }

  var latest_fits = false
  for done, step in Step.all {
    invariant every other: Step {
      if Int(other) < done {
        has_first_fitting(self, files, other)
      } else {
        not @certificates.has(other)
      }
    }

    invariant latest_fits
      == (files.first() is some(latest)
        and any other in Step.all[..done] { fits_at_rounding(latest, @form, other) })

    at = find_fitting(files, @form, step) else continue
    @certificates[step] = Certified {
      path: files[at].path,
      form: proof_only(@form.rounded_to(step)),
    }

    if at == 0 { latest_fits = true }
  }

  // The latest may have been written at any rounding, so all have to be tried first.
  if not latest_fits { @changed_by = files.first()?.path }
}

// Returns the position of the first file that's the form's certificate at this rounding.
fn find_fitting(files: [Filed], filled: Form, step: Step) -> Size? {
  claim if result is some(at) {
    at < files.size and fits_at_rounding(files[at], filled, step)
  }

  claim every at, file in files {
    if at < (result else files.size) { not fits_at_rounding(file, filled, step) }
  }

  if not files.any(file => may_be_rounded_to(file.page, step)) { return none }
  rounded = filled.rounded_to(step)
  files.find_where(file => fits_on_some_day(file.page, rounded))
}

// Rules out most pages that can't fit at this rounding, without the cost of working out a result.
fn may_be_rounded_to(page: [Text], step: Step) -> Bool {
  claim every filled: Form {
    every issued: Date {
      if filled.step == step and certificate.is_for(page, filled, issued) { result }
    }
  }

  page.has("  {certificate.rounding_line(step)}") or page.has("  {certificate.no_range}")
}

// Whether this page is the form's certificate at its present rounding, apart from its day of issue.
// The sample's name isn't enough, since its entries may have changed since the page was written.
fn fits_on_some_day(page: [Text], filled: Form) -> Bool {
  claim result == any issued: Date { certificate.is_for(page, filled, issued) }

  day = field(page, "Issued: ") else return false
  issued = Date.parse(day.trim_suffix(" (UTC)")) else return false
  wanted = certificate.lines(filled, issued) catch _ { return false }
  page == wanted
}

// Returns the rest of the first line that starts with this label.
fn field(page: [Text], label: Str) -> Str? {
  (try page.first_where(line => line.starts_with(label))).strip_prefix(label)
}

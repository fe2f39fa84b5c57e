// A technician works at the keyboard, and the model follows what they meant to do.
import random { Rng }
import system { FakeDisk }
import ./curve_file
import ./drawn
import ./folder { file_text, newly_written }
import ./keyboard { Desk, clear_field, down, escape, home, listed, opening, up }
import ./model { Entry, Job, Knot }

with Fs, Disk, FileInfo, FileControl = FakeDisk.new()

table Action   | weight: F64 {
  add          | 5.0
  correct      | 3.0
  exclude      | 2.0
  delete       | 1.0
  override     | 3.0
  rename       | 1.0
  round        | 1.0
  choose_curve | 1.0
  make_curve   | 0.5
  cancel       | 1.0
  certify      | 4.0
}

// A certificate, and the job that it was written for.
type Issued { path: Text, job: Job }

type History {
  // Those found or written for a sample since its entries last changed.
  certificates: List<Issued> = [],
  // The latest when the sheet opened, if that differed and none has been written since.
  changed_by: Text? = none,
}

// Returns the path of the certificate that makes this job certified.
fn History.path_for(self, job: Job) -> Text? {
  if @changed_by is not none { return none }
  @certificates.last_where(written => written.job.has_same_certificate(job))?.path
}

fn History.expect_form(self, job: Job, screen: Str) {
  expect word_after(screen, "Certificate written to ") == @path_for(job)
  expect word_after(screen, "CHANGED") == @changed_by
}

fn word_after(screen: Str, start: Str) -> Text? {
  Text(try (try screen.cut_text(start).1).words().first())
}

type Technician {
  rng: Rng,
  job: Job,
  // One job for each supplied curve, with nothing entered.
  blanks: List<Job>,
  true_age: Int,
  words_used: Int = 0,
  history: History = History {},
  // Every certificate that has been written.
  folder: List<Issued> = [],
}

fn Technician.new(seed: u64) -> Technician {
  var rng = random.new(seed), blanks = List<Job>()
  for name in ["north.14c", "south.14c"] {
    blanks.push(Job { sample: "Pit", curve_name: name, knots: drawn.knots(edit rng) })
  }

  true_age = drawn.true_age(edit rng, blanks[0].knots)
  Technician { rng, job: blanks[0], blanks, true_age }
}

// Returns text that hasn't been typed before.
fn Technician.fresh(edit self, stem: Str) -> Text {
  @words_used += 1
  "{stem} {@words_used}"
}

// Every key redraws the screen, so they're typed on one that has no room for the plot.
const cramped = (60, 14)

fn Desk.roomy_screen(edit self) -> Text {
  @session.resize((100, 100))
  screen = @press("")
  @session.resize(cramped)
  screen
}

// The keys that replace what's in each field, and accept the prompt.
fn filling_in(values: [Text]) -> Text { values.map(value => "{clear_field}{value}\r").join("") }

fn keys_for(entry: Entry) -> Text { filling_in([entry.code, "{entry.age}", "{entry.sigma}"]) }

// Makes the change in the model, and returns its keys. Returns none if it can't be made now.
fn Technician.change(edit self, action: Action) -> Text? {
  match action {
    :add | :correct | :exclude | :delete => {
      keys = try @change_entries(action)
      @job.override = none
      keys
    }
    :override => {
      if not @job.disagrees() { return none }
      @job.override = if @job.override is none { @fresh("because") } else { none }
      if @job.override is some(reason) { "o{reason}\r" } else { Text("o") }
    }
    :rename => {
      @job.sample = @fresh("Pit")
      "n" + filling_in([@job.sample])
    }
    :round => {
      @job.change_rounding()
      Text("r")
    }
    :choose_curve => {
      at = @rng.below(@blanks.size)
      (@job.curve_name, @job.knots) = (@blanks[at].curve_name, @blanks[at].knots)
      "c{home}{down.repeat(at)}\r"
    }
    :make_curve => {
      (name, bc, ad) = (@fresh("Line"), @rng.between(1, 600), @rng.between(1, 600))
      @job.curve_name = "MADE-UP: {name}"
      @job.knots =
        [1949 + bc, 1950 - ad].map(cal_bp => Knot { cal_bp, age: F64(cal_bp), sigma: 2.0 })
      "cm" + filling_in([name, "{bc} BC", "AD {ad}", "0", "100", "2"])
    }
    :cancel | :certify => none
  }
}

fn Technician.change_entries(edit self, action: Action) -> Text? {
  code = @fresh("Lab")
  typed = drawn.entry(edit @rng, code, @true_age)
  if action is :add {
    if @job.entries.size == model.max_entries { return none }
    @job.entries.push(typed)
    return "a" + keys_for(typed)
  }

  if @job.entries.is_empty() { return none }
  at = @rng.below(@job.entries.size)
  select = up.repeat(@job.entries.size) + down.repeat(at)
  if action is :delete {
    _ = @job.entries.remove(at)
    return "{select}dy"
  }

  excluded_for = @job.entries[at].excluded_for
  if action is :correct {
    @job.entries[at] = Entry { ..typed, excluded_for }
    return "{select}e" + keys_for(typed)
  }

  @job.entries[at].excluded_for = if excluded_for is none { @fresh("rootlets") } else { none }
  if @job.entries[at].excluded_for is some(reason) { "{select}x{reason}\r" } else { "{select}x" }
}

fn Technician.certify(edit self, edit desk: Desk) {
  added = newly_written(edit desk)
  expect added.size == if @job.has_result() { 1 } else { 0 }
  name = added.first() else return
  (path, text) = ("certificates/{name}", file_text(name))
  @job.expect_certificate(text)
  expect text.contains("Issued: 2027-01-08")
  expect text.contains("*** MADE-UP") == @job.curve_name.starts_with("MADE-UP")
  expect desk.roomy_screen().contains("Certificate written to {path}")
  expect not text.contains("CHANGED")
  @history.changed_by = none
  @history.certificates.push(Issued { path, job: @job })
  @folder.push(Issued { path, job: @job })
}

fn Technician.supplied(self) -> List<Curve> {
  @blanks.map(job => curve_file.parse(job.curve_name, job.curve_file()))
}

fn Technician.work_on_form(edit self, edit desk: Desk) {
  at = @rng.weighted(Action.all.map(action => action.weight)) else panic("they have weight")
  action = Action.all[at]
  if action is :certify { @certify(edit desk) }
  if action is :cancel {
    _ = desk.press("aLab\r2000\r20{escape}nOther{escape}c{down}{escape}d{escape}w{escape}")
  }

  earlier = @job
  if @change(action) is some(keys) { _ = desk.press(keys) }
  if not @job.has_same_entries(earlier) { @history.certificates.clear() }

  screen = desk.roomy_screen()
  @job.expect_screen(screen)
  @history.expect_form(@job, screen)
}

test "whatever a technician does, the screen and the files agree with the model" (seed: u64) {
  run_as_written()
  var technician = Technician.new(seed)
  var desk = Desk.new(cramped, technician.supplied())
  _ = desk.press("nPit\r")

  for _ in 0..25 { technician.work_on_form(edit desk) }

  _ = desk.press("q")
  is_certified = technician.history.path_for(technician.job) is not none
  expect desk.session.has_quit() == (is_certified or technician.job.entries.is_empty())
}

// The model of a run is a list of these. Each job is worked out alone.
type Listed { job: Job, history: History = History {} }

fn Listed.is_certified(self) -> Bool { @history.path_for(@job) is not none }

fn Listed.is_changed(self) -> Bool { @history.changed_by is not none }

fn expect_list(edit desk: Desk, batch: [Listed]) {
  expect listed(desk.roomy_screen())
    == batch.map(member => member.job.listed(member.is_certified(), member.is_changed()))
}

fn Technician.new_job(edit self, stem: Str, step: Int) -> Job {
  name = @fresh(stem)
  Job { ..@blanks[0], sample: name, step }
}

// Returns a sheet whose samples' rows are mixed together, and puts its samples in the model.
fn Technician.draw_sheet(edit self, edit batch: List<Listed>) -> Text {
  var rows: List<List<Text>> = [["Sample", "CODE", "age", "Uncertainty", "Excluded", "curve"]]
  var named_curves = Map<Int, Int>()
  for _ in 0..@rng.between(1, model.max_entries) {
    at = @rng.below(batch.size + 1)
    is_new = at == batch.size
    if is_new { batch.push(Listed { job: @new_job(`Bog, "A"`, 5) }) }

    edit job = batch[at].job
    code = @fresh("Lab")
    var entry = drawn.entry(edit @rng, code, @true_age), curve_cell = ""
    if @rng.chance(0.2) { entry.excluded_for = @fresh("roots, silt") }
    job.entries.push(entry)
    if @rng.chance(0.3) {
      blank = @blanks[named_curves.get_or_insert(at, @rng.below(@blanks.size))]
      (job.curve_name, job.knots, curve_cell) = (blank.curve_name, blank.knots, blank.curve_name)
    }

    spelling = if is_new { job.sample } else { job.sample.upper_ascii().replace(" ", "\u{ad}  ") }
    reason = entry.excluded_for else ""
    rows.push([spelling, code, "{entry.age}", "{entry.sigma}", reason, curve_cell])
  }

  drawn.csv(edit @rng, rows)
}

// Opens a sample from the list, or adds one, works on it and comes back.
fn Technician.visit(edit self, edit desk: Desk, edit batch: List<Listed>) {
  at = @rng.below(batch.size + 1)
  if at == batch.size {
    job = @new_job("Ditch", batch[0].job.step)
    _ = desk.press("n{job.sample}\r")
    batch.push(Listed { job })
  } else {
    _ = desk.press(opening(at))
  }

  (@job, @history) = (batch[at].job, batch[at].history)
  for _ in 0..@rng.below(5) { @work_on_form(edit desk) }
  batch[at] = Listed { job: @job, history: @history }
  for edit other in batch { other.job.step = @job.step }
  _ = desk.press("s")
}

fn Technician.certify_all(edit self, edit desk: Desk, edit batch: List<Listed>) {
  var ready = List<Size>()
  for at, member in batch {
    if member.job.state(member.is_certified(), member.is_changed()) == "READY" { ready.push(at) }
  }

  offer = desk.press("w")
  expect offer.contains(if ready.is_empty() { "nothing to write" } else { "Write {ready.size} " })
  left = batch.count(member => not member.is_certified()) - ready.size
  expect offer.contains(" {left} uncertified")

  added = newly_written(edit desk, "\r")
  expect added.size == ready.size
  for order, at in ready {
    written = Issued { path: "certificates/{added[order]}", job: batch[at].job }
    written.job.expect_certificate(file_text(added[order]))
    batch[at].history.certificates.push(written)
    @folder.push(written)
  }
}

test "whatever is done to a sheet's samples, each is as it would be alone" (seed: u64) {
  run_as_written()
  var technician = Technician.new(seed), batch = List<Listed>()
  saved = technician.draw_sheet(edit batch)
  var desk = Desk.with_sheet(saved, technician.supplied(), cramped)

  for _ in 0..8 {
    if technician.rng.chance(0.3) {
      technician.certify_all(edit desk, edit batch)
    } else {
      technician.visit(edit desk, edit batch)
    }

    expect_list(edit desk, batch)
  }

  unsaved = batch.count(member => not member.is_certified() and not member.job.entries.is_empty())
  screen = desk.press("q")
  expect desk.session.has_quit() == (unsaved == 0)
  if unsaved > 0 { expect screen.contains("│ {unsaved} sample") }
}

// No file is removed here, so the last that was written has the highest number.
fn Technician.found_history(self, job: Job) -> History {
  own = @folder.filter(written => written.job.sample == job.sample)
  is_changed = own.last() is some(latest) and not latest.job.has_same_entries(job)
  History { certificates: own, changed_by: if is_changed { own.last()?.path } else { none } }
}

// Opens the sheet afresh, checks each sample at every rounding, and stops at any of them.
fn Technician.come_back(edit self, saved: Str, jobs: [Job]) -> (Desk, List<Listed>) {
  var desk = Desk.with_sheet(saved, @supplied(), cramped)
  var batch = jobs.map(job => Listed { job, history: @found_history(job) })
  for _ in 0..@rng.between(3, 5) {
    expect_list(edit desk, batch)
    for at, member in batch {
      member.history.expect_form(member.job, desk.press(opening(at)))
      _ = desk.press("s")
    }

    _ = desk.press("\rrs")
    for edit member in batch { member.job.change_rounding() }
  }

  (desk, batch)
}

test "whatever was done before, a sheet opens with its latest certificates" (seed: u64) {
  run_as_written()
  var technician = Technician.new(seed), drawn_batch = List<Listed>()
  saved = technician.draw_sheet(edit drawn_batch)
  jobs = drawn_batch.map(member => member.job)

  for _ in 0..3 {
    var (desk, batch) = technician.come_back(saved, jobs)
    for _ in 0..technician.rng.below(3) { technician.visit(edit desk, edit batch) }
    technician.certify_all(edit desk, edit batch)
  }

  _ = technician.come_back(saved, jobs)
}

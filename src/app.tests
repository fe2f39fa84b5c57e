// A technician works at the keyboard, and the model follows what they meant to do.
import random { Rng }
import system { FakeDisk }
import ./curve_file
import ./drawn
import ./keyboard { Desk, clear_field, down, escape, home, up }
import ./model { Entry, Job, Knot }

with Fs, Disk, FileInfo, FileControl = FakeDisk.new()

table Action   | weight: F64 {
  add          | 5.0
  correct      | 3.0
  exclude      | 2.0
  delete       | 1.0
  override     | 3.0
  rename       | 1.0
  round        | 1.0
  choose_curve | 1.0
  make_curve   | 0.5
  cancel       | 1.0
  certify      | 4.0
}

type Technician {
  rng: Rng,
  job: Job,
  // One job for each supplied curve, with nothing entered.
  blanks: List<Job>,
  true_age: Int,
  words_used: Int = 0,
  is_certified: Bool = false,
}

fn Technician.new(seed: u64) -> Technician {
  var rng = random.new(seed), blanks = List<Job>()
  for name in ["north.14c", "south.14c"] {
    blanks.push(Job { sample: "Pit", curve_name: name, knots: drawn.knots(edit rng) })
  }

  true_age = drawn.true_age(edit rng, blanks[0].knots)
  Technician { rng, job: blanks[0], blanks, true_age }
}

// Returns text that hasn't been typed before.
fn Technician.fresh(edit self, stem: Str) -> Text {
  @words_used += 1
  "{stem} {@words_used}"
}

// Every key redraws the screen, so they're typed on one that has no room for the plot.
const cramped = (60, 14)

fn Desk.roomy_screen(edit self) -> Text {
  @session.resize((100, 100))
  screen = @press("")
  @session.resize(cramped)
  screen
}

// The keys that replace what's in each field, and accept the prompt.
fn filling_in(values: [Text]) -> Text { values.map(value => "{clear_field}{value}\r").join("") }

fn keys_for(entry: Entry) -> Text { filling_in([entry.code, "{entry.age}", "{entry.sigma}"]) }

// Makes the change in the model, and returns its keys. Returns none if it can't be made now.
fn Technician.change(edit self, action: Action) -> Text? {
  match action {
    :add | :correct | :exclude | :delete => {
      keys = try @change_entries(action)
      @job.override = none
      keys
    }
    :override => {
      if not @job.disagrees() { return none }
      @job.override = if @job.override is none { @fresh("because") } else { none }
      if @job.override is some(reason) { "o{reason}\r" } else { Text("o") }
    }
    :rename => {
      @job.sample = @fresh("Pit")
      "n" + filling_in([@job.sample])
    }
    :round => {
      @job.step = match @job.step {
        1 => 5
        5 => 10
        else => 1
      }

      Text("r")
    }
    :choose_curve => {
      at = @rng.below(@blanks.size)
      (@job.curve_name, @job.knots) = (@blanks[at].curve_name, @blanks[at].knots)
      "c{home}{down.repeat(at)}\r"
    }
    :make_curve => {
      (name, bc, ad) = (@fresh("Line"), @rng.between(1, 600), @rng.between(1, 600))
      @job.curve_name = "MADE-UP: {name}"
      @job.knots =
        [1949 + bc, 1950 - ad].map(cal_bp => Knot { cal_bp, age: F64(cal_bp), sigma: 2.0 })
      "cm" + filling_in([name, "{bc} BC", "AD {ad}", "0", "100", "2"])
    }
    :cancel | :certify => none
  }
}

fn Technician.change_entries(edit self, action: Action) -> Text? {
  code = @fresh("Lab")
  typed = drawn.entry(edit @rng, code, @true_age)
  if action is :add {
    if @job.entries.size == model.max_entries { return none }
    @job.entries.push(typed)
    return "a" + keys_for(typed)
  }

  if @job.entries.is_empty() { return none }
  at = @rng.below(@job.entries.size)
  select = up.repeat(@job.entries.size) + down.repeat(at)
  if action is :delete {
    _ = @job.entries.remove(at)
    return "{select}dy"
  }

  excluded_for = @job.entries[at].excluded_for
  if action is :correct {
    @job.entries[at] = Entry { ..typed, excluded_for }
    return "{select}e" + keys_for(typed)
  }

  @job.entries[at].excluded_for = if excluded_for is none { @fresh("rootlets") } else { none }
  if @job.entries[at].excluded_for is some(reason) { "{select}x{reason}\r" } else { "{select}x" }
}

fn Technician.certify(edit self, edit desk: Desk) {
  earlier = copy Fs.files
  _ = desk.press("w\r")
  for path, contents in earlier { expect Fs.files[path] == contents }

  added = Fs.files.keys().filter(path => not earlier.has(path))
  expect added.size == if @job.has_result() { 1 } else { 0 }
  path = added.first() else return
  text = Fs.files[path].utf8_lossy()
  @job.expect_certificate(text)
  expect text.contains("Issued: 2027-01-08")
  expect text.contains("*** MADE-UP") == @job.curve_name.starts_with("MADE-UP")
  expect desk.roomy_screen().contains("Certificate written to {path}")
  @is_certified = true
}

test "whatever a technician does, the screen and the files agree with the model" (seed: u64) {
  run_as_written()
  var technician = Technician.new(seed)
  supplied = technician.blanks.map(job => curve_file.parse(job.curve_name, job.curve_file()))
  var desk = Desk.new(cramped, supplied)
  _ = desk.press("nPit\r")

  for _ in 0..25 {
    at = technician.rng.weighted(Action.all.map(action => action.weight))
      else panic("they have weight")
    action = Action.all[at]
    if action is :certify { technician.certify(edit desk) }
    if action is :cancel {
      _ = desk.press("aLab\r2000\r20{escape}nOther{escape}c{down}{escape}d{escape}w{escape}")
    }

    earlier = technician.job
    if technician.change(action) is some(keys) { _ = desk.press(keys) }
    if technician.job != earlier { technician.is_certified = false }

    screen = desk.roomy_screen()
    technician.job.expect_screen(screen)
    expect screen.contains("Certificate written") == technician.is_certified
  }

  _ = desk.press("q")
  expect desk.session.has_quit() == (technician.is_certified or technician.job.entries.is_empty())
}

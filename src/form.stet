// What the technician has entered, and the result that follows from it.
import ./agreement { Agreement }
import ./calendar { Step }
import ./calibration { Calibration }
import ./curve { Curve }
import ./measurement { Measurement }
import ./phrase { Phrase }

pub type Outcome { pub readonly agreement: Agreement, pub readonly calibration: Calibration? }
  claim (@calibration is none) == (@agreement.estimate() is none)

// The screen copies its state at every key, so the large parts are Frozen.
pub type Form {
  pub readonly sample: Phrase? = none,
  pub readonly measurements: List<Measurement> = [],
  // The reason for averaging these measurements even though they disagree.
  pub readonly override: Phrase? = none,
  pub readonly curve: Frozen<Curve>,
  pub readonly step: Step,
  pub readonly outcome: Frozen<Outcome>,
}
  // The outcome is never out of date. `included` and `evaluate` say what goes into it.
  claim identical(@outcome.value, evaluate(included(@measurements), @override, @curve.value, @step))

pub type Change =
  | name_sample(Phrase)
  | add(Measurement)
  // This works out the result once, where adding each in turn would do it every time.
  | add_all(List<Measurement>)
  | correct(at: Size, Measurement)
  | remove(at: Size)
  | set_override(Phrase?)
  | choose_curve(Frozen<Curve>)
  | round_to(Step)

pub fn Form.new(take curve: Frozen<Curve>, step: Step = :five) -> Form {
  claim result.measurements.is_empty() and result.sample is none and result.override is none
  claim identical(result.curve, old curve) and result.step == step

  outcome = Frozen.of(evaluate(included([]), none, curve.value, step))
  Form { curve, step, outcome }
}

// The change was made as it was given, and to nothing else.
pub spec fn is_applied(earlier: Form, change: Change, later: Form) -> Bool {
  rows = earlier.measurements
  has_right_rows = match change {
    :add(entry) => later.measurements == rows + [entry]
    :add_all(entries) => later.measurements == rows + entries
    :correct(at, entry) => at < rows.size and later.measurements == rows.with_item_at(at, entry)
    :remove(at) => at < rows.size and later.measurements == rows.without(at)
    else => later.measurements == rows
  }

  has_right_override = match change {
    :set_override(reason) => later.override == reason
    :add(_) | :add_all(_) | :correct(_, _) | :remove(_) => later.override is none
    else => later.override == earlier.override
  }

  has_right_rows
    and has_right_override
    and later.sample == (if change is :name_sample(name) { name } else { earlier.sample })
    and later.step == (if change is :round_to(step) { step } else { earlier.step })
    and identical(later.curve, if change is :choose_curve(chosen) { chosen } else { earlier.curve })
}

pub fn Form.apply(edit self, take change: Change) {
  // A reason that was given for some measurements never carries over to others.
  claim if @override is some(reason) {
    old change is :set_override(some(given)) and given == reason
      or @override == old @override and @measurements == old @measurements
  }

  claim is_applied(old self, old change, self)

  match take change {
    :name_sample(name) => @sample = name
    :add(entry) => {
      @measurements.push(entry)
      @override = none
    }
    :add_all(entries) => {
      @measurements.append(entries)
      @override = none
    }
    :correct(at, entry) => {
      @measurements[at] = entry
      @override = none
    }
    :remove(at) => {
      _ = @measurements.remove(at)
      @override = none
    }
    :set_override(reason) => @override = reason
    :choose_curve(chosen) => @curve = chosen
    :round_to(step) => @step = step
  }

  @outcome = Frozen.of(evaluate(included(@measurements), @override, @curve.value, @step))
}

pub fn Form.rounded_to(self, step: Step) -> Form {
  claim is_applied(self, :round_to(step), result)

  var rounded = self
  if step != @step { rounded.apply(:round_to(step)) }
  rounded
}

// The rounding isn't an entry.
pub fn Form.has_same_entries(self, other: Form) -> Bool {
  claim result == are_alike(self, other)

  (@sample, @override) == (other.sample, other.override)
    and @measurements == other.measurements
    and @curve == other.curve
}

pub spec fn are_alike(one: Form, other: Form) -> Bool {
  one.sample == other.sample
    and one.measurements == other.measurements
    and one.override == other.override
    and one.curve == other.curve
}

// Returns the position of the measurement whose code looks like this one, in any case.
pub fn Form.find_code(self, code: Str) -> Size? {
  key = phrase.visible_key(code)
  @measurements.find_where(entry => phrase.visible_key(entry.code) == key)
}

// Returns a measurement's deviation in the agreement test, or none if it wasn't tested.
pub fn Form.deviation(self, at: Size) -> F64? {
  if @measurements[at].exclusion is not none { return none }
  tested = try @outcome.agreement.outcome()
  tested.deviations[@measurements[..at].count(entry => entry.exclusion is none)]
}

pub fn Form.is_incomplete(self) -> Bool {
  @outcome.calibration is some(found) and found.is_incomplete()
}

pub fn Form.has_ranges(self) -> Bool { @outcome.calibration?.dates is not none }

pub spec fn in_use(measurements: [Measurement]) -> [Measurement] {
  measurements.flat_map(entry => if entry.exclusion is not none { [] } else { [entry] })
}

// The outcome is the very one that the form would have if an excluded row had never been entered.
pub proof fn exclusion_has_no_effect(with_row: Form, without_row: Form, at: Size) {
  require at < with_row.measurements.size and with_row.measurements[at].exclusion is not none
  require without_row.measurements == with_row.measurements.without(at)
  require with_row.override == without_row.override and with_row.step == without_row.step
  require identical(with_row.curve, without_row.curve)

  claim identical(with_row.outcome.value, without_row.outcome.value)
}

// It makes no difference whether the entries were typed or read, or what else is in their run.
pub proof fn only_entries_matter(one: Form, other: Form) {
  require one.sample == other.sample and one.measurements == other.measurements
  require one.override == other.override and one.step == other.step
  require identical(one.curve, other.curve)

  claim identical(one, other)
}

fn included(measurements: [Measurement]) -> List<Measurement> {
  // None in use is dropped, counted twice or moved.
  claim result == in_use(measurements)

  measurements.filter(entry => entry.exclusion is none)
}

fn evaluate(repeats: [Measurement], override: Phrase?, curve: Curve, step: Step) -> Outcome {
  claim identical(result.agreement, agreement.assess(repeats, override))
  claim if result.calibration is some(found) and result.agreement.estimate() is some(age) {
    found == calibration.calibrate(age, curve, step)
  }

  verdict = agreement.assess(repeats, override)
  estimate = verdict.estimate() else return Outcome { agreement: verdict, calibration: none }
  Outcome { agreement: verdict, calibration: calibration.calibrate(estimate, curve, step) }
}

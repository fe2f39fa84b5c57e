// What the technician has entered, and the result that follows from it.
import unicode
import ./agreement { Agreement }
import ./calendar { Step }
import ./calibration { Calibration }
import ./curve { Curve }
import ./measurement { Measurement, Remark }

pub data Outcome { agreement: Agreement, calibration: Calibration? }

// The screen copies its state at every key, so the large parts are Frozen.
pub type Form {
  pub readonly sample: Remark? = none,
  pub readonly measurements: List<Measurement> = [],
  // The reason for averaging these measurements even though they disagree.
  pub readonly override: Remark? = none,
  pub readonly curve: Frozen<Curve>,
  pub readonly step: Step,
  pub readonly outcome: Frozen<Outcome>,
}
  // The outcome is never out of date, and nothing that's excluded goes into it.
  claim identical(@outcome.value, evaluate(included(@measurements), @override, @curve.value, @step))

pub type Change =
  | name_sample(Remark)
  | add(Measurement)
  | correct(at: Size, Measurement)
  | remove(at: Size)
  | set_override(Remark?)
  | choose_curve(Frozen<Curve>)
  | round_to(Step)

pub fn Form.new(take curve: Frozen<Curve>, step: Step = :five) -> Form {
  outcome = Frozen.of(evaluate(included([]), none, curve.value, step))
  Form { curve, step, outcome }
}

pub fn Form.apply(edit self, take change: Change) {
  // A reason that was given for some measurements never carries over to others.
  claim if @override is some(reason) {
    old change is :set_override(some(given)) and given == reason
      or @override == old @override and @measurements == old @measurements
  }

  match take change {
    :name_sample(name) => @sample = name
    :add(entry) => {
      @measurements.push(entry)
      @override = none
    }
    :correct(at, entry) => {
      @measurements[at] = entry
      @override = none
    }
    :remove(at) => {
      _ = @measurements.remove(at)
      @override = none
    }
    :set_override(reason) => @override = reason
    :choose_curve(chosen) => @curve = chosen
    :round_to(step) => @step = step
  }

  @outcome = Frozen.of(evaluate(included(@measurements), @override, @curve.value, @step))
}

// Returns the position of the measurement that has this code, however it's capitalized.
pub fn Form.find_code(self, code: Str) -> Size? {
  key = unicode.name_key(code)
  @measurements.find_where(entry => unicode.name_key(entry.code) == key)
}

// Returns a measurement's deviation in the agreement test, or none if it wasn't tested.
pub fn Form.deviation(self, at: Size) -> F64? {
  if @measurements[at].exclusion is not none { return none }
  tested = try @outcome.agreement.outcome()
  tested.deviations[@measurements[..at].count(entry => entry.exclusion is none)]
}

pub fn Form.is_incomplete(self) -> Bool {
  @outcome.calibration is some(found) and found.is_incomplete()
}

fn included(measurements: [Measurement]) -> List<Measurement> {
  claim every entry in result { entry.exclusion is none }
  claim result.size == measurements.count(entry => entry.exclusion is none)

  measurements.filter(entry => entry.exclusion is none)
}

fn evaluate(repeats: [Measurement], override: Remark?, curve: Curve, step: Step) -> Outcome {
  claim identical(result.agreement, agreement.assess(repeats, override))
  claim (result.calibration is none) == (result.agreement.estimate() is none)
  claim if result.calibration is some(found) and result.agreement.estimate() is some(age) {
    found == calibration.calibrate(age, curve, step)
  }

  verdict = agreement.assess(repeats, override)
  estimate = verdict.estimate() else return Outcome { agreement: verdict, calibration: none }
  Outcome { agreement: verdict, calibration: calibration.calibrate(estimate, curve, step) }
}

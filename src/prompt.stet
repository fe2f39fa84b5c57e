// A dialog of labeled fields, and turning what's typed in it into a change or a new sample.
import ./calendar { Year }
import ./curve { Curve }
import ./form { Change, Form }
import ./made_up { Recipe }
import ./measurement { Measurement, Uncertainty }
import ./phrase { Phrase }
import ./run { Taken }

pub type Purpose =
  | add
  | correct(at: Size)
  | exclude(at: Size)
  | override
  | make_curve
  | name_sample
  // A certificate needs a name, so this asks for one on the way to the preview.
  | name_to_certify
  | new_sample

// What a prompt that's accepted asks for.
pub type Answer = change(Change) | new_sample(name: Phrase)

pub data Field { label: Text, value: Text = "", hint: Text = "" }

pub data Mistake { field: Size, message: Text }

pub data Prompt {
  purpose: Purpose,
  title: Text,
  fields: List<Field>,
  // What the run's other samples have, which can't be entered again.
  taken: Taken,
  // How many samples the run has, even with no name or codes yet.
  run_size: Size,
  mistake: Mistake? = none,
}

pub fn Prompt.new(purpose: Purpose, filled: Form, take taken: Taken, run_size: Size) -> Prompt {
  Prompt {
    purpose,
    title: title_for(purpose, filled),
    fields: fields_for(purpose, filled, run_size),
    taken,
    run_size,
  }
}

fn title_for(purpose: Purpose, filled: Form) -> Text {
  match purpose {
    :add => "Add a measurement"
    :correct(at) => "Correct {filled.measurements[at].code}"
    :exclude(at) => "Exclude {filled.measurements[at].code}"
    :override => "Average repeats that disagree"
    :make_curve => "Make up a curve"
    :name_sample | :name_to_certify => "Name the sample"
    :new_sample => "Name a new sample"
  }
}

fn fields_for(purpose: Purpose, filled: Form, run_size: Size) -> List<Field> {
  match purpose {
    :add => measurement_fields("", "", "", spare_code(filled, run_size) else "")
    :correct(at) => {
      entry = filled.measurements[at]
      spare = spare_code(filled, run_size) else ""
      measurement_fields(entry.code, "{entry.age}", "{entry.uncertainty}", spare)
    }
    :exclude(_) | :override => [Field { label: "Reason", hint: "goes on the certificate" }]
    :make_curve => recipe_fields(made_up.wiggly)
    :name_sample | :name_to_certify => [Field { label: "Sample", value: filled.sample else "" }]
    :new_sample => [Field { label: "Sample" }]
  }
}

fn measurement_fields(code: Str, age: Str, uncertainty: Str, spare: Str) -> List<Field> {
  [
    Field { label: "Lab code", value: code, hint: spare },
    Field { label: "Age", value: age, hint: "radiocarbon years BP" },
    Field { label: "Uncertainty", value: uncertainty, hint: "one standard deviation" },
  ]
}

fn recipe_fields(recipe: Recipe) -> List<Field> {
  [
    Field { label: "Name", value: "My curve" },
    Field { label: "Oldest year", value: calendar.year_text(recipe.first_year) },
    Field { label: "Youngest year", value: calendar.year_text(recipe.last_year) },
    Field { label: "Wiggle height", value: "{recipe.wiggle_height}", hint: "radiocarbon years" },
    Field { label: "Wiggle length", value: "{recipe.wiggle_length}", hint: "calendar years" },
    Field { label: "Uncertainty", value: "{recipe.uncertainty}", hint: "one standard deviation" },
  ]
}

// Whether this is the measurement in the fields. If the code is blank, the form may supply one.
spec fn is_typed(entry: Measurement, fields: [Field]) -> Bool {
  fields.size >= 3
    and (if phrase.parse(fields[0].value) is some(code) { entry.code == code })
    and fields[1].value.trim().to_int() == entry.age
    and fields[2].value.trim().to_int() == entry.uncertainty
}

// Fails with the first field that's wrong.
pub fn Prompt.answer(self, filled: Form) -> Answer {
  // The answer is the one that was asked for, with the values that were typed.
  claim if succeeds {
    typed = phrase.parse(@fields[0].value)
    match @purpose {
      :add =>
        result is :change(:add(entry)) and is_typed(entry, @fields) and entry.exclusion is none
      :correct(at) => result is :change(:correct(row, entry))
        and row == at
        and is_typed(entry, @fields)
        and entry.exclusion == filled.measurements[at].exclusion
      :exclude(at) => result is :change(:correct(row, entry))
        and row == at
        and typed is not none
        and entry == Measurement { ..filled.measurements[at], exclusion: typed }
      :override => result is :change(:set_override(some(reason))) and reason == typed
      :make_curve =>
        result is :change(:choose_curve(made)) and made.name == typed and made.origin is :made_up
      :name_sample | :name_to_certify => result is :change(:name_sample(name)) and name == typed
      :new_sample => result is :new_sample(name) and name == typed
    }
  }

  // Among several samples, a code is only ever one that was typed.
  claim if succeeds and @run_size > 1 and @purpose is :add | :correct(_) {
    not phrase.looks_blank(@fields[0].value)
  }

  match @purpose {
    :add => :change(:add(@measurement(filled, none)))
    :correct(at) => {
      exclusion = filled.measurements[at].exclusion
      :change(:correct(at, Measurement { ..@measurement(filled, at), exclusion }))
    }
    :exclude(at) =>
      :change(:correct(at, Measurement { ..filled.measurements[at], exclusion: @first_phrase() }))
    :override => :change(:set_override(@first_phrase()))
    :make_curve => :change(:choose_curve(Frozen.of(@curve())))
    :name_sample | :name_to_certify => :change(:name_sample(@sample_name()))
    :new_sample => :new_sample(@sample_name())
  }
}

fn Prompt.first_phrase(self) -> Phrase {
  phrase.parse(@fields[0].value) else fail Mistake { field: 0, message: "This can't be blank." }
}

fn Prompt.sample_name(self) -> Phrase {
  name = @first_phrase()
  if @taken.names.has(phrase.visible_key(name)) {
    fail Mistake { field: 0, message: "{name} is already in the run." }
  }

  name
}

fn Prompt.measurement(self, filled: Form, replacing: Size?) -> Measurement {
  code = phrase.parse(@fields[0].value)
    else spare_code(filled, @run_size)
    else fail Mistake { field: 0, message: "A code can't be blank in a run of several samples." }

  // A measurement that was entered twice would make the result look more precise than it is.
  if filled.find_code(code) is some(holder) and holder != replacing {
    fail Mistake { field: 0, message: "{code} is already on the form." }
  }

  if @taken.codes.get(phrase.visible_key(code)) is some(holder) {
    fail Mistake { field: 0, message: "{code} is already in the run, under {holder}." }
  }

  age = measurement.parse_age(@fields[1].value)
    else fail Mistake { field: 1, message: "Enter whole years, from -100000 to 100000." }
  Measurement { code, age, uncertainty: @uncertainty(2) }
}

fn Prompt.uncertainty(self, field: Size) -> Uncertainty {
  measurement.parse_uncertainty(@fields[field].value)
    else fail Mistake { field, message: "Enter whole years, from 1 to 100000." }
}

fn Prompt.curve(self) -> Curve {
  name = @first_phrase()
  (first_year, last_year) = (@year(1), @year(2))
  if last_year <= first_year {
    fail Mistake { field: 2, message: "The youngest year must come after the oldest." }
  }

  wiggle_height = made_up.parse_height(@fields[3].value)
    else fail Mistake { field: 3, message: "Enter whole years, from 0 to 100000." }
  wiggle_length = made_up.parse_length(@fields[4].value)
    else fail Mistake { field: 4, message: "Enter whole years, from 1 to 100000." }
  Recipe {
    first_year,
    last_year,
    wiggle_height,
    wiggle_length,
    uncertainty: @uncertainty(5),
  }.curve(name)
}

fn Prompt.year(self, field: Size) -> Year {
  calendar.parse_year(@fields[field].value) else fail Mistake {
    field,
    message: "Enter a year from 100000 BC to AD 100000, with its era. There is no year zero.",
  }
}

// The code for a measurement that's given none. Among several samples there isn't one, since it
// would depend on the others' codes, and it goes on the certificate.
fn spare_code(filled: Form, run_size: Size) -> Phrase? {
  if run_size > 1 { return none }
  var number = filled.measurements.size + 1
  while filled.find_code("M{number}") is not none { number += 1 }
  "M{number}"
}

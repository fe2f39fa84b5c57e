// A dialog of labeled fields, and turning what's typed in it into a change to the form.
import ./calendar { Year }
import ./curve { Curve }
import ./form { Change, Form }
import ./made_up { Recipe }
import ./measurement { Measurement, Uncertainty }
import ./phrase { Phrase }
import ./run { Taken }

pub type Purpose =
  | add
  | correct(at: Size)
  | exclude(at: Size)
  | override
  | make_curve
  | name_sample(then_certify: Bool)
  | new_sample

pub data Field { label: Text, value: Text = "", hint: Text = "" }

pub data Mistake { field: Size, message: Text }

pub data Prompt {
  purpose: Purpose,
  title: Text,
  fields: List<Field>,
  // What the run's other samples have, which can't be entered again.
  taken: Taken,
  mistake: Mistake? = none,
}

const reason_field = Field { label: "Reason", hint: "goes on the certificate" }

pub fn Prompt.new(purpose: Purpose, filled: Form, take taken: Taken = Taken {}) -> Prompt {
  match purpose {
    :add => {
      fields = measurement_fields("", "", "", spare_code(filled, taken) else "")
      Prompt { purpose, title: "Add a measurement", fields, taken }
    }
    :correct(at) => {
      entry = filled.measurements[at]
      spare = spare_code(filled, taken) else ""
      fields = measurement_fields(entry.code, "{entry.age}", "{entry.uncertainty}", spare)
      Prompt { purpose, title: "Correct {entry.code}", fields, taken }
    }
    :exclude(at) => Prompt {
      purpose,
      title: "Exclude {filled.measurements[at].code}",
      fields: [reason_field],
      taken,
    }
    :override => Prompt {
      purpose,
      title: "Average repeats that disagree",
      fields: [reason_field],
      taken,
    }
    :make_curve => Prompt {
      purpose,
      title: "Make up a curve",
      fields: recipe_fields(made_up.wiggly),
      taken,
    }
    :name_sample(_) => Prompt {
      purpose,
      title: "Name the sample",
      fields: [Field { label: "Sample", value: filled.sample else "" }],
      taken,
    }
    :new_sample => Prompt {
      purpose,
      title: "Name a new sample",
      fields: [Field { label: "Sample" }],
      taken,
    }
  }
}

fn measurement_fields(code: Str, age: Str, uncertainty: Str, spare: Str) -> List<Field> {
  [
    Field { label: "Lab code", value: code, hint: spare },
    Field { label: "Age", value: age, hint: "radiocarbon years BP" },
    Field { label: "Uncertainty", value: uncertainty, hint: "one standard deviation" },
  ]
}

fn recipe_fields(recipe: Recipe) -> List<Field> {
  [
    Field { label: "Name", value: "My curve" },
    Field { label: "Oldest year", value: calendar.year_text(recipe.first_year) },
    Field { label: "Youngest year", value: calendar.year_text(recipe.last_year) },
    Field { label: "Wiggle height", value: "{recipe.wiggle_height}", hint: "radiocarbon years" },
    Field { label: "Wiggle length", value: "{recipe.wiggle_length}", hint: "calendar years" },
    Field { label: "Uncertainty", value: "{recipe.uncertainty}", hint: "one standard deviation" },
  ]
}

// Whether this is the measurement in the fields. If the code is blank, the form may supply one.
spec fn is_typed(entry: Measurement, fields: [Field]) -> Bool {
  fields.size >= 3
    and (if phrase.parse(fields[0].value) is some(code) { entry.code == code })
    and fields[1].value.trim().to_int() == entry.age
    and fields[2].value.trim().to_int() == entry.uncertainty
}

// Fails with the first field that's wrong.
pub fn Prompt.change(self, filled: Form) -> Change {
  // The change is the one that was asked for, with the values that were typed.
  claim if succeeds {
    typed = phrase.parse(@fields[0].value)
    match @purpose {
      :add => result is :add(entry) and is_typed(entry, @fields) and entry.exclusion is none
      :correct(at) => result is :correct(row, entry)
        and row == at
        and is_typed(entry, @fields)
        and entry.exclusion == filled.measurements[at].exclusion
      :exclude(at) => result is :correct(row, entry)
        and row == at
        and typed is not none
        and entry == Measurement { ..filled.measurements[at], exclusion: typed }
      :override => result is :set_override(some(reason)) and reason == typed
      :name_sample(_) | :new_sample => result is :name_sample(name) and name == typed
      :make_curve =>
        result is :choose_curve(made) and made.name == typed and made.origin is :made_up
    }
  }

  // Among several samples, a code is only ever one that was typed.
  claim if succeeds and @taken.is_shared and @purpose is :add | :correct(_) {
    not phrase.looks_blank(@fields[0].value)
  }

  match @purpose {
    :add => :add(@measurement(filled, none))
    :correct(at) => {
      exclusion = filled.measurements[at].exclusion
      :correct(at, Measurement { ..@measurement(filled, at), exclusion })
    }
    :exclude(at) =>
      :correct(at, Measurement { ..filled.measurements[at], exclusion: @first_phrase() })
    :override => :set_override(@first_phrase())
    :name_sample(_) | :new_sample => :name_sample(@sample_name())
    :make_curve => :choose_curve(Frozen.of(@curve()))
  }
}

fn Prompt.first_phrase(self) -> Phrase {
  phrase.parse(@fields[0].value) else fail Mistake { field: 0, message: "This can't be blank." }
}

fn Prompt.sample_name(self) -> Phrase {
  name = @first_phrase()
  if @taken.names.has(phrase.visible_key(name)) {
    fail Mistake { field: 0, message: "{name} is already in the run." }
  }

  name
}

fn Prompt.measurement(self, filled: Form, replacing: Size?) -> Measurement {
  code = phrase.parse(@fields[0].value)
    else spare_code(filled, @taken)
    else fail Mistake { field: 0, message: "A code can't be blank in a run of several samples." }

  // A measurement that was entered twice would make the result look more precise than it is.
  if filled.find_code(code) is some(holder) and holder != replacing {
    fail Mistake { field: 0, message: "{code} is already on the form." }
  }

  if @taken.codes.get(phrase.visible_key(code)) is some(holder) {
    fail Mistake { field: 0, message: "{code} is already in the run, under {holder}." }
  }

  age = measurement.parse_age(@fields[1].value)
    else fail Mistake { field: 1, message: "Enter whole years, from -100000 to 100000." }
  Measurement { code, age, uncertainty: @uncertainty(2) }
}

fn Prompt.uncertainty(self, field: Size) -> Uncertainty {
  measurement.parse_uncertainty(@fields[field].value)
    else fail Mistake { field, message: "Enter whole years, from 1 to 100000." }
}

fn Prompt.curve(self) -> Curve {
  name = @first_phrase()
  (first_year, last_year) = (@year(1), @year(2))
  if last_year <= first_year {
    fail Mistake { field: 2, message: "The youngest year must come after the oldest." }
  }

  wiggle_height = made_up.parse_height(@fields[3].value)
    else fail Mistake { field: 3, message: "Enter whole years, from 0 to 100000." }
  wiggle_length = made_up.parse_length(@fields[4].value)
    else fail Mistake { field: 4, message: "Enter whole years, from 1 to 100000." }
  Recipe {
    first_year,
    last_year,
    wiggle_height,
    wiggle_length,
    uncertainty: @uncertainty(5),
  }.curve(name)
}

fn Prompt.year(self, field: Size) -> Year {
  calendar.parse_year(@fields[field].value) else fail Mistake {
    field,
    message: "Enter a year from 100000 BC to AD 100000, with its era. There is no year zero.",
  }
}

// The code for a measurement that's given none. Among several samples there isn't one, since it
// would depend on the others' codes, and it goes on the certificate.
fn spare_code(filled: Form, taken: Taken) -> Phrase? {
  if taken.is_shared { return none }
  var number = filled.measurements.size + 1
  while filled.find_code("M{number}") is not none { number += 1 }
  "M{number}"
}

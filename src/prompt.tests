import ./fixtures { form_with }

// A prompt for a form that's the only one in its run.
fn prompt_alone(purpose: Purpose, filled: Form) -> Prompt {
  Prompt.new(purpose, filled, Taken {}, run_size: 1)
}

fn Prompt.with_values(take self, values: [Str]) -> Prompt {
  for at, value in values { @fields[at].value = value }
  self
}

test "a correction starts from the row, and changes each of its fields" {
  filled = form_with([(2490, 20), (2510, 25)])
  asked = prompt_alone(:correct(1), filled)
  expect asked.answer(filled) == :change(:correct(1, filled.measurements[1]))
  expect asked.with_values(["OxA-7", "2520", "30"]).answer(filled)
    == :change(:correct(1, Measurement { code: "OxA-7", age: 2520, uncertainty: 30 }))
}

test "a corrected code can change its case, but can't be another row's" {
  filled = form_with([(2490, 20), (2510, 25)])
  asked = prompt_alone(:correct(1), filled)
  expect asked.with_values(["LAB-2"]).answer(filled) is :change(:correct(1, entry))
    and entry.code == "LAB-2"
  expect asked.with_values(["lab-1"]).answer(filled) fails Mistake { field: 0, .. }
}

test "each field of a recipe reaches the curve" {
  filled = form_with([])
  asked = prompt_alone(:make_curve, filled).with_values(["Mine", "50 BC", "AD 70", "8", "30", "4"])
  recipe = Recipe {
    first_year: -49,
    last_year: 70,
    wiggle_height: 8,
    wiggle_length: 30,
    uncertainty: 4,
  }

  expect asked.answer(filled) is :change(:choose_curve(made)) and made.value == recipe.curve("Mine")
}

test "a mistake in a recipe is put down to its own field" {
  filled = form_with([])
  (at, value) = each((0, " "), (1, "50"), (2, "0 BC"), (3, "-1"), (4, "0"), (5, "0"))
  var asked = prompt_alone(:make_curve, filled)
  asked.fields[at].value = value
  expect asked.answer(filled) fails Mistake { field, .. } and field == at
}

test "no invisible character makes a reason, or a new lab code or name" {
  filled = form_with([(2400, 20), (2600, 20)])
  for hidden in fixtures.invisible_characters() {
    for purpose in [Purpose.override, Purpose.exclude(0), Purpose.name_sample] {
      asked = prompt_alone(purpose, filled).with_values(["{hidden} {hidden}"])
      expect asked.answer(filled) fails Mistake { field: 0, .. }
    }

    again = prompt_alone(:add, filled).with_values(["{hidden} Lab{hidden}-1{hidden}", "2400", "20"])
    expect again.answer(filled) fails Mistake { field: 0, .. }

    named = Prompt.new(:new_sample, filled, Taken { names: Set.of([Text("pit")]) }, run_size: 1)
    expect named.with_values(["P{hidden}it"]).answer(filled) fails Mistake { field: 0, .. }
  }
}

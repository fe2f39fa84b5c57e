// Curves and measurements for the model, drawn so that each kind of result is common.
import random { Rng }
import ./model { Entry, Job, Knot }

// It starts a few centuries BC, and has slopes, reversals and plateaus.
pub fn knots(edit rng: Rng) -> List<Knot> {
  // The fraction keeps an age from being exactly three standard deviations off, which is too close
  // for the model's plain arithmetic to judge. form.tests tries that boundary.
  var knot = Knot { cal_bp: rng.between(1960, 2400), age: 2400.0, sigma: 10.37 }
  var found: List<Knot> = [knot]
  fall = rng.between(10, 80)
  for count in 1..=rng.between(1, 30) {
    knot.cal_bp -= rng.between(1, 60)
    if rng.chance(0.85) { knot.age = F64(2400 - count * fall + rng.between(-220, 220)) }
    if rng.chance(0.3) { knot.sigma = F64(rng.between(0, 30)) + 0.37 }
    if rng.chance(0.02) { knot.sigma += F64(rng.between(0, 400)) }
    found.push(knot)
  }

  found
}

// It's mostly on the curve, and now and then past an end.
pub fn true_age(edit rng: Rng, curve: [Knot]) -> Int {
  on_curve = curve[rng.below(curve.size)].age.to_int() else panic("an age is finite")
  on_curve + if rng.chance(0.1) { rng.between(-600, 600) } else { rng.between(-40, 40) }
}

// Now and then it's an outlier.
pub fn entry(edit rng: Rng, code: Str, age: Int) -> Entry {
  sigma = rng.between(1, 60)
  error = if rng.chance(0.15) { 6 * sigma } else { sigma }
  Entry { code, age: age + rng.between(-error, error), sigma }
}

// Saves rows of six cells as a spreadsheet might, with the columns in any order.
pub fn csv(edit rng: Rng, rows: [List<Text>]) -> Text {
  var order = [0, 1, 2, 3, 4, 5], text = Text(if rng.chance(0.5) { "\u{feff}" } else { "" })
  rng.shuffle(edit order)
  ending = if rng.chance(0.5) { "\r\n" } else { "\n" }
  for row in rows {
    for at in order {
      is_quoted = row[at].has(',') or row[at].has('"') or rng.chance(0.2)
      text.add(if is_quoted { "\"{row[at].replace(`"`, `""`)}\"," } else { "{row[at]}," })
    }

    text.add("note{ending}")
    if rng.chance(0.1) { text.add(",,,,,,{ending}") }
  }

  text
}

pub fn job(seed: u64) -> Job {
  var rng = random.new(seed)
  var drawn = Job { sample: "Hearth 3", curve_name: "drawn.14c", knots: knots(edit rng) }
  age = true_age(edit rng, drawn.knots)
  for number in 1..=rng.between(1, model.max_entries) {
    var repeat = entry(edit rng, "Lab-{number}", age)
    if rng.chance(0.25) { repeat.excluded_for = "reason {number}" }
    drawn.entries.push(repeat)
  }

  if rng.chance(0.7) { drawn.override = "the client asked" }
  drawn
}

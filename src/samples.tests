// Forms that several modules' tests start from.
import ./curve { Curve }
import ./curve_file
import ./form { Form }
import ./measurement { Age, Measurement, Uncertainty }

// It runs from 1051 BC to AD 1950, and crosses the ages from 2400 to 2600 three times.
pub const zigzag_file = "# Zigzag\n3000,3000,10\n2600,2400,10\n2400,2600,10\n2200,2200,10\n0,0,10\n"

pub fn zigzag() -> Frozen<Curve> {
  Frozen.of(curve_file.parse("zigzag.14c", zigzag_file) catch _ { panic("that's a curve") })
}

// The measurements' codes are Lab-1, Lab-2 and so on.
pub fn form_with(values: [(Age, Uncertainty)]) -> Form {
  var filled = Form.new(zigzag())
  filled.apply(:name_sample("Hearth 3"))
  for at, (age, uncertainty) in values {
    filled.apply(:add(Measurement { code: "Lab-{at + 1}", age, uncertainty }))
  }

  filled
}

pub fn exclude(edit filled: Form, at: Size, reason: Str) {
  filled.apply(:correct(at, Measurement { ..filled.measurements[at], exclusion: Text(reason) }))
}

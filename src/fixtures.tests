// The curves, forms, sheets and characters that several modules' tests start from.
import time { Date }
import unicode
import ./calendar { Step }
import ./curve { Curve }
import ./curve_file
import ./form { Form }
import ./measurement { Age, Measurement, Uncertainty }
import ./model { Job }
import ./phrase { Phrase }

// The day on which tests issue their certificates.
pub const today = Date.of(2027, 1, 8) else panic("that's a date")

// It runs from 1051 BC to AD 1950, and crosses the ages from 2400 to 2600 three times.
pub const zigzag_file = "# Zigzag\n3000,3000,10\n2600,2400,10\n2400,2600,10\n2200,2200,10\n0,0,10\n"

pub fn zigzag() -> Frozen<Curve> {
  Frozen.of(curve_file.parse("zigzag.14c", zigzag_file) catch _ { panic("that's a curve") })
}

// AD 950 to AD 1950, on which an age is just the years before 1950.
pub fn straight() -> Curve { curve_file.parse("straight", "1000,1000,30\n0,0,30") }

// The measurements' codes are Lab-1, Lab-2 and so on.
pub fn form_with(values: [(Age, Uncertainty)]) -> Form {
  var filled = Form.new(zigzag())
  filled.apply(:name_sample("Hearth 3"))
  for at, (age, uncertainty) in values {
    filled.apply(:add(Measurement { code: "Lab-{at + 1}", age, uncertainty }))
  }

  filled
}

// The form that has a model's job entered on it.
pub fn form_for(job: Job, step: Step) -> Form {
  var filled = Form.new(Frozen.of(curve_file.parse(job.curve_name, job.curve_file())), step)
  filled.apply(:name_sample(job.sample))
  for entry in job.entries {
    filled.apply(:add(Measurement {
      code: entry.code,
      age: entry.age,
      uncertainty: entry.sigma,
      exclusion: entry.excluded_for.map(reason => Phrase(reason)),
    }))
  }

  filled.apply(:set_override(job.override.map(reason => Phrase(reason))))
  filled
}

pub fn exclude(edit filled: Form, at: Size, reason: Str) {
  filled.apply(:correct(at, Measurement { ..filled.measurements[at], exclusion: Text(reason) }))
}

// The sheets below are for this curve, as line.14c. It's straight, from 3051 BC to AD 1950.
pub const line_file = "5000,5000,10\n0,0,10\n"

pub fn line() -> Curve { curve_file.parse("line.14c", line_file) }

// It has every column and one that's ignored, and its samples' rows are mixed together. Two samples
// are READY, and the others are DISAGREE, CHECK and EMPTY.
pub const mixed_sheet = """
  Sample,Code,d13C,Age,Uncertainty,Excluded,Curve
  Pit,L-1,-25.1,2650,30,,
  "Hearth, east",L-2,-24.0,2500,20,,
  pit,L-3,-25.3,2600,30,,
  "Hearth, east",L-4,-24.2,2565,20,,
  Pit,L-5,-28.9,2900,30,rootlets,line.14c
  Pit 2,L-6,-21.0,1950,20,,
  Bog,L-7,-27.5,4990,30,,
  Post,L-8,-26.0,3000,30,low yield,Wiggles
  """

// Its list, as it first opens.
pub const mixed_rows: List<Text> = [
  "Pit 2 READY",
  "Hearth, east 2 DISAGREE FAILED TEST",
  "Pit 2 1 READY",
  "Bog 1 CHECK INCOMPLETE",
  "Post 0 EMPTY MADE-UP CURVE",
]

// The files of Pit 2 and Pit/2 have the same stem. Bog is incomplete, and the others are READY.
pub const shared_stem_sheet = """
  Sample,Code,Age,Uncertainty,Excluded
  Pit,L-1,2650,30,
  Pit,L-2,2600,30,
  Pit 2,L-3,1950,20,
  Pit/2,L-4,3000,30,
  Bog,L-5,4990,30,
  """

// Both samples are READY, so a test can change Pit and see that Ditch is left alone.
pub const plain_sheet = """
  Sample,Code,Age,Uncertainty,Excluded
  Pit,L-1,2650,30,
  Pit,L-2,2600,30,
  Ditch,L-3,1500,25,
  """

pub const direction_marks = [
  '\u{200e}', '\u{200f}', '\u{61c}', '\u{202a}', '\u{202c}', '\u{2066}', '\u{2069}',
]

// Every character that Unicode says not to draw, and every control or format character that isn't a
// space and gets no column on the screen.
pub fn invisible_characters() -> List<Char> {
  var found = List<Char>()
  for code in 0..=0x10ffff {
    char = Char.of(u32(code)) else continue
    is_undrawn = unicode.char_width(char) == 0 and unicode.category(char).label is "Cc" | "Cf"
    if unicode.is_default_ignorable(char) or is_undrawn and not char.is_space() { found.push(char) }
  }

  found
}

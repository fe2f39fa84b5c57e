// One radiocarbon measurement, and reading it from what a technician types.
import ./phrase { Phrase }

// In radiocarbon years before present. Laboratories can't measure much past 50,000.
pub type Age = Int where -100_000 <= it <= 100_000

// One standard deviation. A measurement's weight is one over its square, so it can't be zero.
pub type Uncertainty = Int where 1 <= it <= 100_000

pub data Measurement {
  code: Phrase,
  age: Age,
  uncertainty: Uncertainty,
  // Why it's left out, or none if it's used.
  exclusion: Phrase? = none,
}

pub fn parse_age(text: Str) -> Age? { Age.of(try text.trim().to_int()) }

pub fn parse_uncertainty(text: Str) -> Uncertainty? { Uncertainty.of(try text.trim().to_int()) }

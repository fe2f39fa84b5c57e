// One radiocarbon measurement, and reading it from what a technician types.
import unicode

// In radiocarbon years before present. Laboratories can't measure much past 50,000.
pub type Age = Int where -100_000 <= it <= 100_000

// One standard deviation. A measurement's weight is one over its square, so it can't be zero.
pub type Uncertainty = Int where 1 <= it <= 100_000

// A name or a reason.
pub type Remark = Text where not it.is_empty()

pub data Measurement {
  code: Remark,
  age: Age,
  uncertainty: Uncertainty,
  // Why it's left out, or none if it's used.
  exclusion: Remark? = none,
}

pub fn parse_age(text: Str) -> Age? { Age.of(try text.trim().to_int()) }

pub fn parse_uncertainty(text: Str) -> Uncertainty? { Uncertainty.of(try text.trim().to_int()) }

// Returns none for text that would look blank. What's kept is one line of printable words, so that
// it can't forge a line of a certificate.
pub fn parse_remark(text: Str) -> Remark? {
  // A direction mark can't be kept, and a space in its place would make a different word.
  kept =
    unicode.split_where(text, char => char.is_unsafe_to_print() and is_invisible(char)).join("")
  words = unicode.split_where(kept, char => char.is_space() or char.is_unsafe_to_print())
  line = words.filter(word => not word.is_empty()).join(" ")
  if visible_key(line).is_empty() { none } else { Remark.of(line) }
}

// Remarks have the same key if they differ only in case, spacing or characters that can't be seen.
// A remark itself keeps those that are safe to print, since some scripts are spelled with them.
pub fn visible_key(remark: Str) -> Text { unicode.name_key(visible_spelling(remark)) }

pub fn visible_spelling(remark: Str) -> Text {
  visible = unicode.split_where(remark, is_invisible).join("")
  unicode.words(visible).join(" ")
}

fn is_invisible(char: Char) -> Bool {
  unicode.is_default_ignorable(char)
    or unicode.category(char) is :control | :format and not char.is_space()
}

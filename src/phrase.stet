// The rules for the words that are typed or read: a sample's or a curve's name, a lab code,
// a reason, a sheet's heading and a curve's opening comment.
import unicode

// Such text, once `parse` has tidied it.
pub type Phrase = Text where not it.is_empty()

// Returns none for text that would look blank. What's kept is one line of printable words, so that
// it can't forge a line of a certificate.
pub fn parse(text: Str) -> Phrase? {
  // A direction mark can't be kept, and a space in its place would make a different word.
  kept =
    unicode.split_where(text, char => char.is_unsafe_to_print() and is_invisible(char)).join("")
  words = unicode.split_where(kept, char => char.is_space() or char.is_unsafe_to_print())
  line = words.filter(word => not word.is_empty()).join(" ")
  if visible_key(line).is_empty() { none } else { Phrase.of(line) }
}

// Whether this has nothing but spaces and characters that can't be seen.
pub fn looks_blank(text: Str) -> Bool { parse(text) is none }

// Phrases have the same key if they differ only in case, spacing or characters that can't be seen.
// A phrase itself keeps those that are safe to print, since some scripts are spelled with them.
pub fn visible_key(text: Str) -> Text { unicode.name_key(visible_spelling(text)) }

pub fn visible_spelling(text: Str) -> Text {
  visible = unicode.split_where(text, is_invisible).join("")
  unicode.words(visible).join(" ")
}

fn is_invisible(char: Char) -> Bool {
  unicode.is_default_ignorable(char)
    or unicode.category(char) is :control | :format and not char.is_space()
}

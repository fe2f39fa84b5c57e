// Files certificates in a folder, each under a name of its own.
import io
import unicode

// This leaves room for a number within any file system's limit on a name.
const max_stem_bytes = 100

// Returns the path, to show. A certificate may already have been sent out, so a second one for the
// same sample gets a number and doesn't replace it. A stem has no dot, so the number can't be taken
// for part of a sample's name.
pub fn save(sample: Str, page: [Text]) -> Text {
  claim if succeeds { io.save_new returned _ }
  claim before io.save_new(_, contents) { contents == page.join("\n") + "\n" }

  io.make_folders("certificates")
  stem = file_stem(sample)
  var number = 1
  loop {
    name = if number == 1 { "{stem}.txt" } else { "{stem}.{number}.txt" }
    io.save_new(
      "certificates/{name}",
      page.join("\n") + "\n",
    ) catch io.Error { reason: :exists, .. } {
      number += 1
      continue
    }

    return "certificates/{name}"
  }
}

fn file_stem(sample: Str) -> Text {
  words = unicode.split_where(sample, char => not is_in_word(char))
  stem = words.filter(word => not word.is_empty()).join("-")
  if stem.is_empty() { "sample" } else { stem.first_bytes(max_stem_bytes) }
}

// A letter, a mark or a number. Many scripts write their vowels as marks.
fn is_in_word(char: Char) -> Bool { unicode.category(char).label[0] is 'L' | 'M' | 'N' }

// Files certificates in a folder, each under a name of its own, and reads them back.
import io
import unicode

// This leaves room for a number within any file system's limit on a name.
const max_stem_bytes = 100

// A file that has been read from the folder. The path is to show.
pub type Filed { pub readonly path: Text, pub readonly page: List<Text> }

type Numbered { name: Text, stem: Text, number: Int }

// Returns the path, to show. A certificate may already have been sent out, so a second one for the
// same sample gets a number and doesn't replace it. A stem has no dot, so the number can't be taken
// for part of a sample's name.
pub fn save(sample: Str, page: [Text]) -> Text {
  claim if succeeds { io.save_new returned _ }
  claim before io.save_new(_, contents) { contents == page.join("\n") + "\n" }

  io.make_folders("certificates")
  stem = file_stem(sample)
  var number = 1
  loop {
    name = file_name(stem, number)
    io.save_new(
      "certificates/{name}",
      page.join("\n") + "\n",
    ) catch io.Error { reason: :exists, .. } {
      number += 1
      continue
    }

    return "certificates/{name}"
  }
}

// Returns each stem's file names, with the highest number first. A folder that's missing or can't
// be read has none.
pub fn names_by_stem() -> Map<Text, List<Text>> {
  names = io.list_names("certificates") catch _ { return Map() }
  var found = Map<Text, List<Text>>()
  for file in names.filter_map(name => parse_file_name(name)).sorted_by(file => -file.number) {
    found.get_or_insert(file.stem, []).push(file.name)
  }

  found
}

// Reads no more than the first `max_bytes`. Returns none for anything that can't be read.
pub fn read(name: Str, max_bytes: Size) -> Filed? {
  // Reading a named pipe would wait for ever.
  details = io.stat("certificates/{name}") catch _ { return none }
  if details?.kind != :file { return none }

  var start = List<u8>()
  io.open("certificates/{name}")
      .read_with(max_bytes: max_bytes, chunk => start.extend(chunk)) catch _ {
    return none
  }

  text = start.utf8_lossy()
  Filed { path: "certificates/{name}", page: text.lines().map(line => Text(line)) }
}

fn file_name(stem: Str, number: Int) -> Text {
  if number == 1 { "{stem}.txt" } else { "{stem}.{number}.txt" }
}

// Returns none for a name that `save` never gives, such as Pit.1.txt or Pit.02.txt.
fn parse_file_name(name: Str) -> Numbered? {
  (stem, digits) = (try name.strip_suffix(".txt")).cut('.')
  number = try (digits else "1").to_int()
  if number < 1 or file_name(stem, number) != name { return none }
  Numbered { name, stem, number }
}

// Several samples can have the same stem.
pub fn file_stem(sample: Str) -> Text {
  words = unicode.split_where(sample, char => not is_in_word(char))
  stem = words.filter(word => not word.is_empty()).join("-")
  if stem.is_empty() { "sample" } else { stem.first_bytes(max_stem_bytes) }
}

// A letter, a mark or a number. Many scripts write their vowels as marks.
fn is_in_word(char: Char) -> Bool { unicode.category(char).label[0] is 'L' | 'M' | 'N' }

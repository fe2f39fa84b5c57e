// Looks at the certificates on a test's fake disk.
import system { FakeDisk }
import ./keyboard { Desk }

with Fs, Disk, FileInfo, FileControl = FakeDisk.new()

// They're in the order in which they were written.
pub fn file_names() -> List<Text> {
  Fs.files.keys().map(path => Text(path.trim_prefix("certificates/")))
}

pub fn file_text(name: Str) -> Text { Fs.files["certificates/{name}"].utf8_lossy() }

pub fn expect_file(name: Str, wanted: [Str]) {
  for words in wanted { expect file_text(name).contains(words) }
}

// Types these keys, which by default certify. Checks that no file is replaced, and returns the
// names of those that are added.
pub fn newly_written(edit desk: Desk, keys: Str = "w\r") -> List<Text> {
  (earlier, earlier_names) = (copy Fs.files, file_names())
  _ = desk.press(keys)
  for path, contents in earlier { expect Fs.files[path] == contents }
  file_names().filter(name => not earlier_names.has(name))
}

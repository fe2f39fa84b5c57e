import system { FakeDisk }
import tasks

with Fs, Disk, FileInfo, FileControl = FakeDisk.new()

test "a second certificate for a sample doesn't replace the first" {
  run_as_written()
  expect save("Hearth 3", ["first"]) == "certificates/Hearth-3.txt"
  expect save("Hearth 3", ["second"]) == "certificates/Hearth-3-2.txt"
  expect Fs.files["certificates/Hearth-3.txt"] == "first\n"
  expect Fs.files["certificates/Hearth-3-2.txt"] == "second\n"
}

test "certificates that are saved at the same time are all kept" {
  run_as_written()
  pages: List<Text> = ["a", "b", "c"]
  saved = tasks.map(pages, 3, page => save("Pit", [page]))
  for at, path in saved { expect Fs.files[path] == "{pages[at]}\n" }
}

test "a sample's name can't choose another folder" {
  expect file_stem("../../etc/passwd") == "etc-passwd"
  expect file_stem("Çatalhöyük #4") == "Çatalhöyük-4"
  expect file_stem("..") == "sample" and file_stem("é".repeat(200)).size == 100
}

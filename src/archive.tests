import sim
import system { FakeDisk }
import tasks

with Fs, Disk, FileInfo, FileControl = FakeDisk.new()

test "a second certificate for a sample doesn't replace the first" {
  run_as_written()
  expect save("Hearth 3", ["first"]) == "certificates/Hearth-3.txt"
  expect save("Hearth 3", ["second"]) == "certificates/Hearth-3.2.txt"
  expect Fs.files["certificates/Hearth-3.txt"] == "first\n"
  expect Fs.files["certificates/Hearth-3.2.txt"] == "second\n"
}

test "a second certificate isn't named like another sample's first" {
  run_as_written()
  expect ["Pit", "Pit", "Pit 2", "Pit.2", "Pit"].map(sample => save(sample, ["page"]))
    == ["Pit", "Pit.2", "Pit-2", "Pit-2.2", "Pit.3"].map(name => "certificates/{name}.txt")
}

test "certificates that are saved at the same time are all kept" {
  run_as_written()
  pages: List<Text> = ["a", "b", "c"]
  saved = tasks.map(pages, 3, page => save("Pit", [page]))
  for at, path in saved { expect Fs.files[path] == "{pages[at]}\n" }
}

test "whatever the disk does, no certificate is replaced, and one that's reported is there" {
  Fs.files["certificates/Pit.txt"] = copy "sent out\n".bytes
  var reported = List<(Text, Text)>()
  simulate(() => {
    for page in ["second", "third"] {
      reported.push((save("Pit", [Text(page)]) catch _ { continue }, "{page}\n"))
    }
  })

  Disk.restart(Sim.below(9))
  expect Fs.files["certificates/Pit.txt"] == "sent out\n"
  for (path, contents) in reported { expect Fs.files[path] == contents }
}

test "a sample's name can't choose another folder" {
  expect file_stem("../../etc/passwd") == "etc-passwd"
  expect file_stem("Çatalhöyük #4") == "Çatalhöyük-4"
  expect file_stem("..") == "sample" and file_stem("é".repeat(200)).size == 100
}

test "a file's name keeps the vowels of a name in Hindi" { expect file_stem("काठ १") == "काठ-१" }

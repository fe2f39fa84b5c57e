import file_details
import sim
import system { FakeDisk }
import tasks

with Fs, Disk, FileInfo, FileControl = FakeDisk.new()

test "a second certificate for a sample doesn't replace the first" {
  run_as_written()
  expect save("Hearth 3", ["first"]) == "certificates/Hearth-3.txt"
  expect save("Hearth 3", ["second"]) == "certificates/Hearth-3.2.txt"
  expect Fs.files["certificates/Hearth-3.txt"] == "first\n"
  expect Fs.files["certificates/Hearth-3.2.txt"] == "second\n"
}

test "a second certificate isn't named like another sample's first" {
  run_as_written()
  expect ["Pit", "Pit", "Pit 2", "Pit.2", "Pit"].map(sample => save(sample, ["page"]))
    == ["Pit", "Pit.2", "Pit-2", "Pit-2.2", "Pit.3"].map(name => "certificates/{name}.txt")
}

test "certificates that are saved at the same time are all kept" {
  run_as_written()
  pages: List<Text> = ["a", "b", "c"]
  saved = tasks.map(pages, 3, page => save("Pit", [page]))
  for at, path in saved { expect Fs.files[path] == "{pages[at]}\n" }
}

test "whatever the disk does, no certificate is replaced, and one that's reported is there" {
  Fs.files["certificates/Pit.txt"] = copy "sent out\n".bytes
  var reported = List<(Text, Text)>()
  simulate(() => {
    for page in ["second", "third"] {
      reported.push((save("Pit", [Text(page)]) catch _ { continue }, "{page}\n"))
    }
  })

  Disk.restart(Sim.below(9))
  expect Fs.files["certificates/Pit.txt"] == "sent out\n"
  for (path, contents) in reported { expect Fs.files[path] == contents }
}

test "a sample's name can't choose another folder" {
  expect file_stem("../../etc/passwd") == "etc-passwd"
  expect file_stem("Çatalhöyük #4") == "Çatalhöyük-4"
  expect file_stem("..") == "sample" and file_stem("é".repeat(200)).size == 100
}

test "a file's name keeps the vowels of a name in Hindi" { expect file_stem("काठ १") == "काठ-१" }

test "what's saved is listed under its sample's stem, and reads back" (name: Text) {
  run_as_written()
  paths = [save(name, ["first"]), save(name, ["second", "", "  end"])]
  expect names_by_stem()[file_stem(name)].map(file => read(file, 100)) == [
    Filed { path: paths[1], page: ["second", "", "  end"] },
    Filed { path: paths[0], page: ["first"] },
  ]
}

test "only names that could have been given are listed, with the highest number first" {
  run_as_written()
  given: List<Text> = ["Pit.10.txt", "Pit.9.txt", "Pit.2.txt", "Pit.txt"]
  for name in given { Fs.files["certificates/{name}"] = [] }
  for number in ["1", "0", "-2", "+3", "02", "", "old", "2.3", "99999999999999999999"] {
    Fs.files["certificates/Pit.{number}.txt"] = []
  }

  for name in ["Pit", "Pit.4", "Pit.TXT", "Pit.txt.bak", "Pit-2.txt", "old/Pit.5.txt"] {
    Fs.files["certificates/{name}"] = []
  }

  expect names_by_stem()["Pit"] == given and names_by_stem()["Pit-2"] == ["Pit-2.txt"]
}

test "a folder that's missing or can't be read has no names" {
  run_as_written()
  expect names_by_stem().is_empty() and not Fs.is_folder("certificates")
  Fs.files[each("certificates", "certificates/Pit.txt")] = []
  if Fs.is_folder("certificates") { Fs.denied = ["certificates"] }
  expect names_by_stem().is_empty()
}

test "only a file is read, and only as far as the limit" {
  run_as_written()
  for name in ["fits", "denied", "folder/file"] { Fs.write_file("certificates/{name}", "four") }
  Fs.write_file("certificates/large", "five!")
  Fs.write_file("certificates/binary", [0xff])
  file_details.make_symlink("absent", "certificates/link")
  Fs.denied = ["certificates/denied"]

  expect read("fits", 4) == Filed { path: "certificates/fits", page: ["four"] }
  expect read("large", 4)?.page == ["five"] and read("binary", 4)?.page == ["\u{fffd}"]
  expect read(each("denied", "folder", "link", "absent"), 4) is none
}

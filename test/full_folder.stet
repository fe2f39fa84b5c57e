// Comes back to a sheet of 500 samples, with 5,000 files in the folder, and again with every age
// changed. It's the worst case, in which the names are so long that every sample's files have the
// same stem.
import file_details
import io
import ./driver { Driver }

const count = 500
const file_count = 5000
const curve = "55000,55000,10\n0,0,10\n"

const stem = "P".repeat(100)

fn sheet(years_added: Int) -> Text {
  var rows = "sample,code,age,uncertainty\n"
  for number in 1..=count {
    rows.add("{stem} {number},L-{number},{100 * number + years_added},30\n")
  }

  rows
}

fn main() {
  var list = Driver.new(curve, sheet(years_added: 0))
  list.press("w\r", "{count} certificates written")
  list.quit()

  // Each sample's latest is its own certificate, above several for other measurements.
  pages = io.list_names("certificates").map(name => io.read_text("certificates/{name}"))
  for number in count + 1..=file_count {
    page = pages[number % count]
    saved = if number > file_count - count { page } else { page.replace("± 30", "± 31") }
    io.save("certificates/{stem}.{number}.txt", saved, durable: false)
  }

  // Reading either of these to its end would stop the sheet from opening.
  file_details.make_pipe("certificates/{stem}.{file_count + 1}.txt", 0x180)
  huge: Path = "certificates/{stem}.{file_count + 2}.txt"
  io.open_to_write(huge).resize(1 << 36)  // It's sparse, so it takes no room.
  folder = io.list("certificates")

  list = Driver.open_promptly(curve, sheet(years_added: 0))
  list.press("w", "nothing to write. That leaves 0 uncertified")
  list.press("\r\r", ".txt")
  list.quit()

  list = Driver.open_promptly(curve, sheet(years_added: 1))
  list.press("", "CHECK     CHANGED")
  list.press("w", "nothing to write. That leaves {count} uncertified")
  list.press("\rq", "{count} samples have")
  list.quit("y")

  if io.list("certificates") != folder { panic("the folder has changed") }
  io.remove(huge)
}

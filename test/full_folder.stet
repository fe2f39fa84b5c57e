// Comes back to a sheet of 500 samples, with 5,000 files in the folder. It's the worst case, in
// which the names are so long that every sample's files have the same stem.
import file_details
import io
import ./driver { Driver }

const count = 500
const file_count = 5000
const curve = "55000,55000,10\n0,0,10\n"

fn main() {
  stem = "P".repeat(100)
  var sheet = "sample,code,age,uncertainty\n"
  for number in 1..=count { sheet.add("{stem} {number},L-{number},{100 * number},30\n") }

  var list = Driver.new(curve, sheet)
  list.press("w\r", "{count} certificates written")
  list.quit()

  // The higher numbers are read first, so they go to certificates for other measurements.
  pages = io.list_names("certificates").map(name => io.read_text("certificates/{name}"))
  for number in count + 1..=file_count {
    outdated = pages[number % count].replace("± 30", "± 31")
    io.save("certificates/{stem}.{number}.txt", outdated, durable: false)
  }

  // Reading either of these to its end would stop the sheet from opening.
  file_details.make_pipe("certificates/{stem}.{file_count + 1}.txt", 0x180)
  huge: Path = "certificates/{stem}.{file_count + 2}.txt"
  io.open_to_write(huge).resize(1 << 36)  // It's sparse, so it takes no room.

  started = Clock.monotonic()
  list = Driver.new(curve, sheet)
  waited = Clock.monotonic() - started
  io.remove(huge)
  if waited > 10s { panic("the sheet took {waited} to open") }

  list.press("w", "nothing to write. That leaves 0 uncertified")
  list.press("\r\r", ".txt")
  list.quit()
  if io.list_names("certificates").size != file_count + 1 { panic("the folder has changed") }
}

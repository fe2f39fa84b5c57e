// Opens a sheet of 500 samples on a curve as long as IntCal20, and certifies them together.
import io
import ./driver { Driver }

const count = 500

fn main() {
  var sheet = "sample,code,age,uncertainty\n"
  for repeat in ["A", "B", "C"] {
    for number in 1..=count {
      sheet.add("Pit {number},{repeat}{number},{100 * number},30\n")
    }
  }

  var list = Driver.open_promptly("55000,55000,10\n0,0,10\n", sheet)
  list.press("w\r", "{count} certificates written")
  list.quit()

  if io.list_names("certificates").size != count { panic("expected one file for each sample") }
  for number in 1..=count {
    page = io.read_text("certificates/Pit-{number}.txt")
    if page.count("{number}: {100 * number} ± 30 BP") != 3 {
      panic("the certificate for Pit {number} lacks a measurement: {page}")
    }
  }
}

// Runs the longest curve that's allowed, zigzagging so that every other year is a separate range.
import io
import ./driver { Driver }

fn main() {
  var curve = ""
  for years_ago in -98_050..=101_949 {
    curve.add("{years_ago},{5000 * years_ago.floor_mod(2)},10\n")
  }

  var form = Driver.new(curve)
  form.press("rr", "Rounding (r) 1 year")
  form.press("a\r5000\r30\r", "100000 cal BC or earlier")
  for count in 2..=20 { form.press("a\r5000\r30\r", "df {count - 1})") }
  form.press("wLongest\r\r", "Certificate written")
  form.quit()

  ranges = io.read_text("certificates/Longest.txt").count("<0.1%")
  if ranges != 2 * 100_000 {
    panic("expected 100,000 ranges at each level, but found {ranges}")
  }
}

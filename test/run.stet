// Takes one sample from its measurements to a certificate on disk.
import io
import ./driver { Driver }

fn main() {
  var form = Driver.new("3000,3000,10\n2600,2400,10\n2400,2600,10\n2200,2200,10\n0,0,10\n")
  form.press("a\r2490\r20\ra\r2510\r20\ra\r2900\r20\r", "FAILED")
  form.press("xrootlets\r", "The repeats agree")
  form.press("wHearth 3\r\r", "Certificate written")
  form.quit()

  page = io.read_text("certificates/Hearth-3.txt")
  for wanted in ["44.3%  585–515 cal BC", "M3: 2900 ± 20 BP. Reason: rootlets", "curve.14c"] {
    if not page.contains(wanted) { panic("the certificate lacks {wanted}: {page}") }
  }
}

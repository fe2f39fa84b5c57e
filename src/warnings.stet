// The warnings that the screen gives in brief, and each place where it draws them.
import extra/term_ui as ui
import ./sample { Sample }
import ./styles

table Warning   | title: Str {
  incomplete    | "INCOMPLETE"
  failed_test   | "FAILED TEST"
  made_up_curve | "MADE-UP CURVE"
  changed       | "CHANGED"
}

// CHANGED is about a sample's certificates, and the rest are about its result.
const about_result = Warning.all.filter(warning => warning is not :changed)

const width_of_all = width_on_one_line(Warning.all)
const width_about_result = width_on_one_line(about_result)

fn width_on_one_line(listed: [Warning]) -> Size {
  listed.map(warning => warning.title).join(", ").size
}

fn Warning.applies_to(self, member: Sample) -> Bool {
  match self {
    :incomplete => member.form.is_incomplete()
    :failed_test => member.form.outcome.agreement is :failed(_) | :overridden(_, _, _)
    :made_up_curve => member.form.curve.origin is :made_up
    :changed => member.changed_by is not none
  }
}

// Draws a sample's cell in the list. Unless there's room on one line for all that it could have,
// each has a line of its own, so that none is cut off.
pub fn in_list(member: Sample, room: Int) {
  // Nothing that's typed can make a sample CHANGED, so the others need no room for that.
  needed = if Warning.changed.applies_to(member) { width_of_all } else { width_about_result }
  ui.text(
    titles(member, Warning.all, if needed <= room { ", " } else { "\n" }),
    style: styles.alarm,
  )
}

// A dialog can cover the warnings and not the dates, and the certificate's own warnings scroll
// away. So the result's are repeated on the last row, which is drawn over any dialog.
pub fn over_dialog(member: Sample) {
  found = titles(member, about_result, ", ")
  if found.is_empty() { return }
  ui.overlay(:bottom_left, () => ui.label(" {found} ", style: styles.banner))
}

// On a form and in its preview, CHANGED has a line that names the file. It's worded to stay true
// whatever is typed after the sheet opens.
pub fn changed_line(member: Sample) {
  path = member.changed_by else return
  why = "{path} differs from what the sheet gives"
  ui.text("{Warning.changed.title}  {why}", style: styles.alarm)
}

// Returns the titles of those among these that the sample has.
fn titles(member: Sample, among: [Warning], separator: Str) -> Text {
  among.filter(warning => warning.applies_to(member)).map(warning => warning.title).join(separator)
}

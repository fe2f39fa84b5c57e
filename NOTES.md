# Notes

## Rules that must always hold
1. Measurements that fail the agreement test are never averaged without my say-so, and never
   without the certificate saying so.
2. Every measurement that I exclude is on the certificate with my reason, and has no effect on the
   dates.
3. The ranges are the most probable years, and hold at least the probability that they state.
   Rounding only ever widens them.
4. No calendar label is a year zero: 1 BC is followed by AD 1.
5. A result that runs off the end of the curve is marked incomplete wherever I see it.
6. The certificate is for what's on the form now. It names the curve, and says if that's made up.
7. Writing a certificate never replaces a file, and opening a sheet never creates, changes or removes
   a file or a folder.
8. Each sample's result and certificate are just what they'd be if I had typed it alone. Rounding
   aside, work on one sample never changes another.
9. No measurement in a sheet is lost, counted twice or given to the wrong sample. Invisible
   characters, read or typed, never split a sample or let a measurement count twice.
10. Certifying together never writes for a sample that failed the test, is incomplete, is already
    certified or is CHANGED. A sample whose latest certificate, when the sheet opened, differed in
    more than its day and rounding is CHANGED until I've certified it from its own preview.
11. If I open a sheet, choose any rounding, certify together and quit, and then do just the same
    again, the second time writes nothing.

## Other rules that a user would notice

### Entries
- Ages and uncertainties are whole years. An age is from -100000 to 100000, and an uncertainty from
  1 to 100000. There's no reservoir correction, so marine ages have to be corrected beforehand.
- Case, extra spaces and invisible characters don't make a code or a name different. Text with
  nothing but spaces and invisible characters is blank, whether it's a name, a reason, a sheet's cell
  or what follows a ditto mark. Direction marks and control characters are dropped from any text,
  though a tab or a line break is a space. The other invisible characters stay in its spelling, so a
  certificate differs if a name or a code has gained or lost one.
- Deleting is for rows that were entered by mistake, and leaves no trace on the certificate.

### Results
- Repeats are tested all together, and not in pairs.
- "Off by" is how many of its own uncertainties a measurement lies from the weighted mean.
- An override multiplies the combined uncertainty by √(T/df). It lapses when any measurement is
  added, edited, excluded, included or deleted.
- T and its limit are shown to two decimal places, or more if a failure would look like a tie.
- The combined age is shown to one decimal place, and calibrated unrounded.
- An end of a range that would round to year zero becomes 1 BC or AD 1, whichever is on its own side.
  Ranges that touch once they're rounded become one.
- A range's percentage is that of its rounded years. One that reaches an end of the curve reads
  "or earlier" or "or later".
- An age more than three standard deviations above or below the whole curve gets no ranges. It can
  still be certified, as incomplete, and that certificate counts for all three roundings.

### Curve files
- If any curve on the command line can't be read, the program exits with 2.
- A curve file's years are whole, within 100000 BC to AD 100000, and all rising or all falling. The
  years between rows are filled in along straight lines.
- Every row has the same number of columns. Those after the third are ignored.
- The certificate identifies a curve file by its name, opening comment and SHA-256.

### Sheets
- `--run` can be given only once.
- A row is blank if all its cells are, however many it has, even above the header.
- A faulty line is counted in the file, with any blank lines and line breaks in cells. It's the one
  on which the row starts, or that isn't UTF-8. No measurements is a fault of the header's.
- A ditto mark is called one even if its quote is never closed.
- The list names an ignored column with no heading by its number. The names are cut short if they'd
  take more than a third of the list's room.

### Certificates
- A certificate is dated in UTC when it's written. Those that are written together all have the day
  on which Enter was pressed.
- Samples such as "Pit 2" and "Pit/2" get the same file name, and so share its numbers.
- A change to a sample's entries drops its certificates at every rounding, even if it's then undone.
  Accepting the name, curve or figures that it already has isn't a change, unless that makes an
  override lapse.
- A file is a certificate if it has the title or an `Issued:` line, and a `Sample:` line near its top.
  One with a name that the program never gives, such as Pit.1.txt or Pit.02.txt, is passed over, as
  is a link that leaves the folder.
- A certificate differs if its measurements are in another order, or if it has been cut short or
  edited in more than its day of issue, its line endings or a byte-order mark.
- Once a CHANGED sample has been certified, the older certificates that fit it count again at their
  own roundings, as they would at the next opening.

### The screen
- While a dialog or the preview is open over a form, the last row repeats the result's warnings:
  INCOMPLETE, FAILED TEST and MADE-UP CURVE.
- The samples that `w` says it leaves include those with no measurements. Those that `q` counts
  don't, though an excluded measurement counts.
- Alt with a key counts as Esc and then that key, so it cancels an open prompt.

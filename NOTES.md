# Notes

## Open questions
- **Should a new certificate be numbered above the highest?** The highest number counts as the latest,
  but a new file still takes the first number that's free, as the owner's earlier cases ask. So after
  a file has been removed, a new one can fill the gap and not count as the latest. Then CHANGED comes
  back at the next opening, or a typed exclusion goes unnoticed. README.md gives this limit.

## Rules that must always hold
1. Measurements that fail the agreement test are never averaged without my say-so, and never
   without the certificate saying so.
2. Every measurement that I exclude is on the certificate with my reason, and has no effect on the
   dates.
3. The ranges are the most probable years, and hold at least the probability that they state.
   Rounding only ever widens them.
4. No calendar label is a year zero: 1 BC is followed by AD 1.
5. A result that runs off the end of the curve is marked incomplete wherever I see it.
6. The certificate is for what's on the form now. It names the curve, and says if that's made up.
7. Writing a certificate never replaces a file.
8. Each sample's result and certificate are just what they'd be if I had typed it alone. Rounding
   aside, work on one sample never changes another.
9. No measurement in a sheet is lost, counted twice or given to the wrong sample.
10. Certifying together never writes for a sample that failed the test, is incomplete or is already
    certified.
11. If I open a sheet, choose any rounding, certify together and quit, and then do just the same
    again, the second time writes nothing.
12. Opening a sheet never creates, changes or removes a file or a folder.
13. Invisible characters never split a sample, or let a measurement count twice.
14. Certifying together never writes for a sample whose latest certificate, when the sheet opened,
    differed in more than its day and rounding, until I've certified it from its own preview.

## Other rules that a user would notice
- Ages and uncertainties are whole years. An age is from -100000 to 100000, and an uncertainty from
  1 to 100000. There's no reservoir correction, so marine ages have to be corrected beforehand.
- A lab code or a sample name can be in the run only once, whatever its case.
- In a run of one, a typed code that's blank becomes M1, M2 and so on, passing over those in use.
  Once there's a second sample, even an empty or unnamed one, it's refused.
- A sheet is refused if an `excluded` cell says only no, n, none, n/a, false, 0 or -, whatever its
  case, spaces or invisible characters. A typed reason can be any of those.
- Invisible characters don't make a code or a name different, or stop a name or a reason being blank.
  Direction marks and control characters are dropped from any text, though a tab or a line break is a
  space. The others stay in its spelling.
- Repeats are tested all together, and not in pairs.
- "Off by" is how many of its own uncertainties a measurement lies from the weighted mean.
- An override multiplies the combined uncertainty by √(T/df). It lapses when any measurement is
  added, edited, excluded, included or deleted.
- Deleting is for rows that were entered by mistake, and leaves no trace on the certificate.
- T and its limit are shown to two decimal places, or more if a failure would look like a tie.
- The combined age is shown to one decimal place, and calibrated unrounded.
- Rounding starts at 5 years. An end that would round to year zero becomes 1 BC or AD 1, whichever
  is on its own side. Ranges that then touch become one.
- A range's percentage is that of its rounded years. Equally probable years are all in or all out.
- A range that reaches an end of the curve reads "or earlier" or "or later".
- While a dialog or the preview is open, the last row repeats the warnings: INCOMPLETE, FAILED TEST
  and MADE-UP CURVE.
- An age more than three standard deviations above or below the whole curve gets no ranges. It can
  still be certified, as incomplete.
- The starting curve is the first that's named. If any can't be read, the program exits with 2.
- A curve file's years are whole, within 100000 BC to AD 100000, and all rising or all falling. The
  years between rows are filled in along straight lines. Any file counts as supplied, and the
  certificate identifies it by its name, opening comment and SHA-256.
- Every row of a curve file has the same number of columns. Those after the third are ignored.
- A certificate needs a sample name, and is dated in UTC when it's written. Its file is named after
  the sample, with .2, .3 and so on if that's taken, even by a sample such as "Pit/2" for "Pit 2".
- Each sample has its own measurements, exclusions, override and curve. Rounding is shared.
- A change to a sample's entries drops its certificates at every rounding, even if it's then undone.
  Accepting the name, curve or figures that it already has isn't a change, unless that makes an
  override lapse.
- A certificate with no ranges is the same at every rounding, so it counts for all three.
- Those that `w` says it leaves include samples with no measurements. Those that `q` counts don't,
  though an excluded measurement counts.
- Certificates that are written together all have the day on which Enter was pressed. The first
  write that fails stops the rest, and those already written stay certified.
- A file is a certificate if it has the title or an `Issued:` line, and a `Sample:` line near its top.
  One with a name that the program never gives, such as Pit.1.txt or Pit.02.txt, is passed over, as
  is a link that leaves the folder.
- A certificate differs if its measurements are in another order, if a name or a code has gained or
  lost an invisible character that's kept, or if it has been cut short or edited in more than its day
  of issue, its line endings or a byte-order mark.
- Once a CHANGED sample has been certified, the older certificates that fit it count again at their
  own roundings, as they would at the next opening.
- Ctrl-C quits at once, though not in the middle of certifying together.
- A sheet's faulty line is counted in the file, with any blank lines and line breaks in cells. It's
  the one on which the row starts, or that isn't UTF-8. No measurements is a fault of the header's.
- After a quote, anything that looks blank counts as spaces in telling a ditto mark. One that's never
  closed is called a ditto mark too.
- The list names an ignored column with no heading by its number. The names are cut short if they'd
  take more than a third of the list's room.
- `--run` can be given only once.
- A sheet's row is blank if all its cells look blank, however many it has, even above the header.
- Alt with a key counts as Esc and then that key, so it cancels an open prompt.

# Notes

## Open questions
- **Which curves are "supplied"?** The published curves (IntCal20 and its kin) weren't among the
  given files, and an imitation under their names would give false dates. So a supplied curve is a
  `.14c` file that the laboratory names on the command line. The curves that come with the program
  are made up, and say so. Should a published curve ship with it? As it is, even a toy file gets no
  MADE-UP warning.
- **Should a result that's merely near an end of the curve be marked?** Here it isn't, if the age is
  more than three standard deviations inside that end's. But a curve can turn back just past its
  end. Make up the usual curve, starting at 1239 BC, and 3200 ± 20 gets 1225–1180 cal BC (97.2%),
  unmarked. On the whole curve that range has 38.7%. A margin of some years at each end would catch
  it, and would mark some sound results too.
- **Should a deleted or corrected measurement be on the certificate?** Here it leaves no trace, even
  if it had been excluded or had failed the test. It could be listed, with a reason.
- **Should repeats also be tested in pairs?** Here there's one test of them all, so a vague one can
  hide a failure. 2500 ± 20 and 2565 ± 20 fail, but pass once 2500 ± 1000 is added.
- **May repeats that disagree be averaged at all?** The spec says "never silently". Here they can
  be, but only if the technician gives a reason, and the certificate then says that they failed.
- **The spec names no test, probabilities or rounding step.** These are the field's usual ones:
  Ward and Wilson's test at 5%, ranges of 68.3% and 95.4%, and a step of 1, 5 or 10 years.
- **Is a number enough to tell certificates apart?** The second one for "Pit" is Pit-2.txt, which
  looks like the first for "Pit 2". The file's name could have the time of issue instead.
- **Should Ctrl-C ask before losing work, as `q` does?** Here it quits at once.

## Rules that must always hold
1. Measurements that fail the agreement test are never averaged without my say-so, and never
   without the certificate saying so.
2. Every measurement that I exclude is on the certificate with my reason, and has no effect on the
   dates.
3. The ranges are the most probable years, and hold at least the probability that they state.
   Rounding only ever widens them.
4. No calendar label is a year zero: 1 BC is followed by AD 1.
5. A result that runs off the end of the curve is marked incomplete wherever I see it.
6. The certificate is for what's on the form now. It names the curve, and says if that's made up.
7. Writing a certificate never replaces a file.

## Other rules that a user would notice
- Ages and uncertainties are whole years. An age is from -100000 to 100000, and an uncertainty from
  1 to 100000. There's no reservoir correction, so marine ages have to be corrected beforehand.
- A lab code can be on the form only once, whatever its case. A blank one becomes M1, M2 and so on.
- Invisible characters don't make a lab code different, or stop a name or a reason being blank.
- "Off by" is how many of its own uncertainties a measurement lies from the weighted mean.
- An override multiplies the combined uncertainty by √(T/df). It lapses when any measurement is
  added, edited, excluded, included or deleted.
- Deleting is for rows that were entered by mistake, and leaves no trace on the certificate.
- T and its limit are shown to two decimal places, or more if a failure would look like a tie.
- The combined age is shown to one decimal place, and calibrated unrounded.
- Rounding starts at 5 years. An end that would round to year zero becomes 1 BC or AD 1, whichever
  is on its own side. Ranges that then touch become one.
- A range's percentage is that of its rounded years. Equally probable years are all in or all out.
- A range that reaches an end of the curve reads "or earlier" or "or later".
- While a dialog or the preview is open, the last row repeats the warnings: INCOMPLETE, FAILED TEST
  and MADE-UP CURVE.
- An age more than three standard deviations above or below the whole curve gets no ranges. It can
  still be certified, as incomplete.
- The form starts on the first curve that's named. If any can't be read, the program exits with 2.
- A curve file's years are whole, within 100000 BC to AD 100000, and all rising or all falling. The
  years between rows are filled in along straight lines. Any file counts as supplied, and the
  certificate identifies it by its name, opening comment and SHA-256.
- Every row of a curve file has the same number of columns. Those after the third are ignored.
- A certificate needs a sample name, and is dated in UTC when it's written. Its file is named after
  the sample, with -2, -3 and so on if that's taken.
- The form holds one sample, and isn't saved. `q` asks before losing uncertified measurements.
- Alt with a key counts as Esc and then that key, so it cancels an open prompt.

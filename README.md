# Radiocarbon Result Form

A full-screen terminal form for a radiocarbon laboratory. It tests whether a sample's repeated
measurements agree, combines them, plots the probability of each calendar year, and writes a
certificate with the most probable ranges, the curve and any excluded measurements. Samples can be
typed in, or opened as a whole run from a sheet.

    stet build
    tmp/main

It wants a terminal of at least 80 by 24. To try it, press `a` and enter a measurement of 2650 ± 30,
then add 2600 ± 30. Add 2900 ± 30 to see the test fail, `x` to exclude that one, and `w` for the
certificate.

| Key | What it does |
|-|-|
| `a` `e` `d` | Add, edit or delete a measurement. `↑` and `↓` select one |
| `x` | Exclude the selected measurement for a stated reason, or include it again |
| `o` | Average repeats that disagree, for a stated reason, or undo that |
| `n` | Name the sample |
| `c` | Choose a curve. There, `m` makes one up |
| `r` | Round outward to 1, 5 or 10 years, for every sample. It starts at 5 |
| `p` | Enlarge the plot, with the curve above it |
| `w` | Preview the certificate. There, Enter writes it to `certificates/` in the working folder |
| `s` | Show the list of samples |
| `q` | Quit. It asks first if any samples have uncertified measurements. Ctrl-C doesn't ask |

## A run of samples
    tmp/main intcal20.14c --run run.csv

The sheet is a UTF-8 CSV file, with a row for each measurement:

    Sample,Code,Age,Uncertainty,Excluded,Curve
    Pit,L-1,2650,30,,
    "Hearth, east",L-2,2500,20,,Wiggles
    pit,L-3,2900,30,rootlets,

- The columns can be in any order or case, and `excluded` and `curve` can be left out. Other columns
  are ignored, and the list names them. Blank rows are skipped.
- If there's no `excluded` column, a heading that contains "exclu", in any case, is a mistake. Only
  that is caught. A column headed `Omit`, `Rejected` or `Excl.` is ignored, as is `Exclude` beside an
  `excluded` column, and the rows that it marks are averaged in.
- Rows whose sample names differ only in case, extra spaces or invisible characters make one sample.
  No code can repeat.
- `excluded` is blank, or a reason to exclude that row. A cell that says only `no`, `n`, `none`,
  `n/a`, `false`, `0` or `-`, in any case, is a mistake. Only those seven are caught: anything else,
  even `no.`, `keep`, `NA` or a long dash, is a reason, and excludes the row.
- `curve` is blank or a curve's exact name, which for a file is its name without the folder. A sample
  can name only one. If it names none, it gets the first on the command line, or else Wiggles.
- A `"` that's typed as a ditto mark would swallow the rows below. So a quoted cell that runs over
  several lines is a mistake if its opening quote is followed, spaces aside, by a comma or the line's
  end, even in a real note that starts that way. Only that is caught: `" again` can still swallow
  rows, up to a later cell that ends in a quote. No ditto mark ever means "as above". One that a
  spreadsheet saved, as `""""`, or one like `''` or `〃`, is text, and so can be a name or a reason.
- Any mistake refuses the whole sheet. The program exits with 2, and names the first faulty line.

A sheet opens on the list of samples. A lab code or a sample name can be in the run only once. In a
run of one, a code that you leave blank becomes M1, M2 and so on, passing over those in use. Once
there's a second sample, even an empty or unnamed one, a code can't be blank.

| Key | What it does in the list |
|-|-|
| Enter | Open a sample's form. `↑` and `↓` select one |
| `n` | Name and open a new sample |
| `w` | Certify all the READY samples, after saying how many. It stops if a write fails |
| `q` | Quit, as from the form |

Each row has its warnings (INCOMPLETE, FAILED TEST, MADE-UP CURVE, CHANGED), and the first state that
applies:

| State | What it means |
|-|-|
| EMPTY | No measurements are in use |
| DISAGREE | The repeats failed the test, and that hasn't been overridden |
| UNNAMED | It needs a name |
| CERTIFIED | It isn't CHANGED, and its certificate for this rounding has been written or found since its entries last changed |
| CHECK | It's incomplete, overridden or CHANGED, so it can be certified only from its own preview |
| READY | `w` in the list will certify it |

A certificate never replaces another: after Pit.txt comes Pit.2.txt.

### Coming back to a sheet
When a sheet opens, each sample's certificates are looked for in `certificates/`. They go by the file's
name, such as Pit.txt or Pit.7.txt, and the sample's name inside. The highest number is the latest.

- **If the latest differs** from what the sample would get, in more than its day and rounding, the
  sample is CHANGED. It isn't certified, even if an older certificate fits, and `w` in the list passes
  it by. Its form and preview name the file. That lasts, whatever you change, until you certify it
  from its own preview. No certificate mentions it.
- **Otherwise it's CERTIFIED at each rounding** for which a certificate fits, so `w` doesn't write that
  again. Its form names the file, or of several, the one with the highest number. A sheet opens at 5
  years, so a sample that was certified only at 10 is READY until you press `r`.

That has its limits:
- A run isn't saved, and the sheet is never changed. CHANGED doesn't bring back what you typed, or say
  what differs, so read the file. Put an exclusion in the sheet to keep it. An override can't go
  there, so an overridden sample always comes back CHANGED.
- A sample under another name, even in another case, has no certificates, and gets no warning. That
  includes one that you renamed on its form before certifying it. An invisible character that alters
  the file's name does the same.
- A file that's been moved or renamed, can't be read, or has lost the sample's name is passed over.
- A new certificate takes the first free number. If you've removed a file, that may not be the
  highest, and then it doesn't count as the latest.
- Another run's sample of the same name, certified in the same folder, makes yours CHANGED.
- The folder is looked at only as a sheet opens, and never without `--run`.

## Curves
**The three curves that come with the program are made up,** and so are any that you make in the
form. For real dates, name one or more published curves, such as `intcal20.14c`, on the command
line. Each row has a year in cal BP, a radiocarbon age and its uncertainty, as in this toy:

    printf '# A toy\n3000,3000,10\n2600,2400,10\n2400,2600,10\n0,0,10\n' > toy.14c
    tmp/main toy.14c

A curve from a file is never marked MADE-UP, even a toy like this one.

## Method
Repeats are tested by Ward and Wilson's chi-square at 5%, and combined as a weighted mean. Each year
of the curve gets a normal likelihood from the age's and the curve's uncertainties together. The
68.3% and 95.4% ranges are the most probable years that add up to that much. A result is marked
INCOMPLETE if the age is within three standard deviations of an end of the curve or past it, or if a
range reaches an end. That can't foresee a curve that turns back just past its end, so use one that
goes on well beyond the sample.

## Other limits
- Names and codes that merely look alike are different, such as `Pit-1` with a non-breaking hyphen.
  So are the Turkish `IŞIK` and `Işık`. Their repeats aren't tested together.
- Long names that differ only at the end look the same in the list, and their files differ only in
  number. The name inside tells them apart.
- A curve that leaps past an age within one year loses that date, or gives a narrow range that fits no
  year, with no warning.
- Unquoted decimal commas in a curve are read as more columns, so the uncertainty is wrong. Use points.
- Ctrl-C doesn't stop certifying together. The program quits once the rest are written.

## What's proved
The proofs take the calculated figures as given, such as the test's statistic and each year's
probability. They don't cover which key does what, or what the screen shows, including the states in
the list. Those are only tested. The proofs don't rule out a panic, either.

- **Agreement.** Repeats that fail the test get no average, dates or certificate unless a reason is
  given. That reason never carries over to other measurements.
- **The result** is always that of the current curve, rounding and measurements. Each measurement in
  use is passed to the calculation once, and an excluded one leaves the result as if it had never
  been entered.
- **Ranges.** Between them, the ranges hold at least the 68.3% or 95.4% that they state. They're just
  the most probable years that it takes to reach that, with any ties, rounded outward. No two of the
  same level touch.
- **Labels.** The text for a year or a range names those same years, and never a year zero. A range
  that reaches an end of the curve says that it may go on.
- **A result is marked incomplete** if its age gets no ranges, or a range reaches an end of the
  curve. Marking one because its age is merely near an end, or past it, is only tested.
- **A certificate's text** has the sample, every range of the result and no others, each measurement
  used, each one excluded with its reason, any override's reason, and the curve's name and details.
  It has a warning exactly when the result is marked incomplete, the test was overridden or the curve
  is marked MADE-UP. Its percentages, statistic and combined age are only tested, as are its
  sentences on which years the curve covers and which end a result runs off.
- **Entries.** A prompt that's accepted puts its fields' lab code, age, uncertainty, reason or
  sample name on the form, in the row that it was opened for, and changes no other row. One that's
  refused leaves the form alone. Including a row again changes no other. In a run of several
  samples, no code is supplied for a blank one. Which other entries are refused, such as a repeated
  lab code, is only tested, as are what looks blank and tidying spaces.
- **Writing.** What's written is the certificate for the form as it stands. That its date is today's
  is only tested. A sample counts as certified at a rounding only once its certificate for that
  rounding has been written or found, and stays so just until its entries change. One with no ranges
  may count at the other roundings too, and that it's the same there is only tested. The program
  changes the disk only by making folders and creating new certificates.
- **Coming back to a sheet.** Opening one changes nothing on the disk. Given a sample's files, the
  latest first, it takes at each rounding the first whose text is the certificate that it would get,
  apart from the day of issue. Nothing else makes a sample start out certified. It's CHANGED exactly
  when the latest fits at no rounding, and then only writing its certificate clears that. Finding and
  reading the files, telling whose they are, and putting them in order are only tested. So it's only
  tested that certifying together a second time writes nothing, and that a certificate in the folder
  that differs is noticed.
- **Samples.** A sample's result and certificate follow from its own entries, whether they were typed
  or read. Changing, adding or certifying one leaves the others as they were, except that a change of
  rounding reaches them all.
- **A sheet's rows,** once they've been read, each go to just one sample, whose name matches. It has
  those rows in order and no others, under their first spelling. Reading the rows from the file,
  which names match, and the order of the samples are only tested.
- **Certifying together** writes only for samples that are named, complete and uncertified, haven't
  failed the test and aren't CHANGED. It writes once for each of those, unless a write fails. Then it
  writes no more, those before it are certified, and the rest are unchanged.

## What's only tested
- **The floating-point arithmetic:** the test's statistic and limit, the mean and its uncertainty,
  each year's probability, and the rule of three standard deviations. Drawn curves and measurements
  are taken through to a certificate, and compared with a plain model that shares no code with the
  program. There are published values and worked examples too, but it hasn't been compared with OxCal
  or CALIB on a published curve.
- **The keys and the screen.** The same model follows drawn work at the keyboard, and checks the
  rows, ranges and warnings on screen, each file that's written, and whether `q` asks. Another test
  types drawn keys on screens from 40 by 8 up, and checks that no dialog or scrolling hides a
  warning. Others scroll through the ranges, and check that keys do the same at any speed.
- **Sheets and the list.** Drawn sheets are opened and worked through, and the model, which works out
  each sample alone, checks the list, the counts and each certificate. They're also opened again,
  to check at every rounding which certificates are found and which samples are CHANGED. Examples
  cover each kind of mistake in a sheet, and that a code or a name is in the run only once. Every
  invisible character is tried in a name and a code, and headings and ditto marks are drawn.
- **Reading curves, making them up, the plot, and a certificate's file name.** Saving is also tried
  several times at once, and both saving and finding certificates on a failing disk.
- The scripts in test/ drive the built program on the longest curve that it allows, and on a sheet of
  500 samples, with and without 5,000 files in the folder, and with every sample CHANGED.

## What's checked as it runs
Ages, uncertainties and years are checked against their limits as they're read. An index or a sum
that isn't proved safe has a guard. If one fails once the form is open, the key that caused it is
undone, though any files that it wrote stay.

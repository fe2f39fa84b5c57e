# Radiocarbon Result Form

This is a full-screen terminal program for a radiocarbon laboratory. It tests whether a sample's
repeated measurements agree, combines them, and converts the age into calendar years through a
reference curve. The curve wiggles, so one age can fit several separate periods. The program plots
the probability of each year, and writes a certificate with the most probable ranges, the curve and
any excluded measurements.

## Date a run of samples
In a terminal of at least 80 by 24, build the program, make a sheet with a row for each measurement,
and open it:

```sh
stet build
cat > run.csv <<'END'
Sample,Code,Age,Uncertainty,Excluded
Pit,L-1,2650,30,
Pit,L-2,2600,30,
Pit,L-3,2900,30,rootlets
Ditch,L-4,1500,25,
END
tmp/main --run run.csv
```

The list shows that Pit and Ditch are READY. Press `w` and then Enter to write both certificates,
and `q` to quit. Then read Pit's:

```sh
cat certificates/Pit.txt
```

Among its lines are these:

    *** MADE-UP CURVE: these are not real dates ***

    Calendar ranges
      At least 95.4% probability:
         42.5%  785–680 cal BC
         54.9%  675–560 cal BC

    Measurements excluded
      L-3: 2900 ± 30 BP. Reason: rootlets

**The three curves that come with the program are made up.** For real dates, get a published curve
such as IntCal20, and name its file before `--run`.

You can also type a sample in. Run `tmp/main` alone, press `a` to add each measurement, and press `w`
for the certificate.

## What's proved
Stet's compiler proves these rules for every input. It takes the calculated figures as given, and
[the fine print](#where-the-proofs-stop) says where each proof stops.

- Repeats that fail the test get no average, dates or certificate unless you give a reason, and that
  reason never carries over to other measurements.
- A result is always that of the current curve, rounding and measurements. Each measurement in use is
  passed to the calculation once, and an excluded one has no effect.
- The ranges hold at least the 68.3% or 95.4% that they state. They're just the most probable years
  that it takes, with any ties, rounded outward, and no two of the same level touch.
- A label names the right years, and never a year zero.
- A result is marked incomplete if it has no ranges, or if a range reaches an end of the curve. Such
  a range says that it may go on.
- A prompt puts the lab code, age, uncertainty, reason or sample name that you typed in its place on
  the form, and changes no other row. One that's refused leaves the form alone.
- A certificate is for the form as it stands. It has the sample, every range and no others, each
  measurement, any reason for an exclusion or an override, and the curve. It has a warning exactly
  when the result is marked incomplete, the test was overridden or the curve is marked MADE-UP.
- The program changes the disk only by making folders and new certificates. Opening a sheet changes
  nothing there.
- Once a sheet's rows have been read, each goes to just one sample. A sample's result and certificate
  follow from its own entries, and work on one leaves the others alone, apart from their rounding.
- Certifying together writes only for samples that are named, complete and uncertified, haven't
  failed the test and aren't CHANGED. It writes once for each of those, unless a write fails.
- A sample counts as certified only once its certificate has been written or found. Given its files
  as a sheet opens, it's CHANGED exactly when the latest no longer fits its entries.

## What's only tested
- The floating-point arithmetic is only tested. That includes the agreement test's statistic and
  limit, the combined age and its uncertainty, and each year's probability. **The dates haven't been
  compared with OxCal or CALIB on a published curve.**
- So are what each key does and what the screen shows, including the plot and the list's states.
- So are reading sheets and curves, making curves up, and naming and finding certificates' files.

`stet prove` checks the proofs, and `stet test --scripts` runs the tests. The rest of this page is
for reference.

## Using it

### The form
| Key | What it does |
|-|-|
| `a` `e` `d` | Add, edit or delete a measurement. `↑` and `↓` select one |
| `x` | Exclude the selected measurement for a stated reason, or include it again |
| `o` | Average repeats that disagree, for a stated reason, or undo that |
| `n` | Name the sample |
| `c` | Choose a curve. There, `m` makes one up |
| `r` | Round outward to 1, 5 or 10 years, for every sample. It starts at 5 |
| `p` | Enlarge the plot, with the curve above it |
| `w` | Preview the certificate. There, Enter writes it to `certificates/` in the working folder |
| `s` | Show the list of samples |
| `q` | Quit. It asks first if any samples have uncertified measurements. Ctrl-C doesn't ask |

A certificate's file is named after its sample, and never replaces another: after Pit.txt comes
Pit.2.txt.

A lab code or a sample name can be in the run only once. In a run of one, a code that you leave blank
becomes M1, M2 and so on, passing over those in use. Once there's a second sample, even an empty or
unnamed one, a code can't be blank.

### The list
| Key | What it does |
|-|-|
| Enter | Open a sample's form. `↑` and `↓` select one |
| `n` | Name and open a new sample |
| `w` | Certify all the READY samples, after saying how many. It stops if a write fails |
| `q` | Quit, as from the form |

Each row has its warnings (INCOMPLETE, FAILED TEST, MADE-UP CURVE, CHANGED), and the first state that
applies:

| State | What it means |
|-|-|
| EMPTY | No measurements are in use |
| DISAGREE | The repeats failed the test, and that hasn't been overridden |
| UNNAMED | It needs a name |
| CERTIFIED | It isn't CHANGED, and its certificate for this rounding has been written or found since its entries last changed |
| CHECK | It's incomplete, overridden or CHANGED, so it can be certified only from its own preview |
| READY | `w` in the list will certify it |

### Sheets
A sheet is a UTF-8 CSV file. Any mistake refuses all of it: the program exits with 2, and names the
first faulty line.

- The columns are `sample`, `code`, `age` and `uncertainty`, and optionally `excluded` and `curve`, in
  any order or case. Others are ignored, and the list names them. Blank rows are skipped.
- Rows whose sample names differ only in case, extra spaces or invisible characters make one sample.
- `excluded` is blank, or a reason to exclude that row. A cell that says only `no`, `n`, `none`,
  `n/a`, `false`, `0` or `-` is a mistake, whatever its case, spaces or invisible characters. A reason
  that you type on the form can be any of those.
- If there's no `excluded` column, a heading that contains "exclu", in any case, is a mistake.
- `curve` is blank or a curve's exact name, which for a file is its name without the folder. A sample
  can name only one. If it names none, it gets the starting curve.
- A `"` that's typed as a ditto mark would swallow the rows below. So a quoted cell that runs over
  several lines is a mistake if its opening quote is followed, spaces aside, by a comma or the line's
  end, even in a real note that starts that way.

### Coming back to a sheet
When a sheet opens, each sample's certificates are looked for in `certificates/`. They go by the file's
name, such as Pit.txt or Pit.7.txt, and the sample's name inside. The highest number is the latest.

- **If the latest differs** from what the sample would get, in more than its day and rounding, the
  sample is CHANGED. It isn't certified, even if an older certificate fits, and `w` in the list passes
  it by. Its form and preview name the file. That lasts, whatever you change, until you certify it
  from its own preview. No certificate mentions it.
- **Otherwise it's CERTIFIED at each rounding** for which a certificate fits, so `w` doesn't write that
  again. Its form names the file, or of several, the one with the highest number. A sheet opens at 5
  years, so a sample that was certified only at 10 is READY until you press `r`.

### Curves
You can name several curves on the command line. The starting curve is the first, or else the made-up
Wiggles. Each row of a file has a year in cal BP, a radiocarbon age and its uncertainty, as in this toy:

```sh
printf '# A toy\n3000,3000,10\n2600,2400,10\n2400,2600,10\n0,0,10\n' > toy.14c
tmp/main toy.14c
```

### The method
Repeats are tested by Ward and Wilson's chi-square at 5%, and combined as a weighted mean. Each year
of the curve gets a normal likelihood from the age's and the curve's uncertainties together. The
68.3% and 95.4% ranges are the most probable years that add up to that much. A result is marked
INCOMPLETE if the age is within three standard deviations of an end of the curve or past it, or if a
range reaches an end.

## The fine print

### Limits of curves
- A curve that you make in the form is marked MADE-UP, but one from a file never is, even a toy.
- INCOMPLETE can't foresee a curve that turns back just past its end, so use one that goes on well
  beyond the sample.
- A curve that leaps past an age within one year loses that date, or gives a narrow range that fits no
  year, with no warning.
- Unquoted decimal commas in a curve are read as more columns, so the uncertainty is wrong. Use points.

### Limits of sheets and the list
- Only headings with "exclu" are caught. A column headed `Omit`, `Rejected` or `Excl.` is ignored, as
  is `Exclude` beside an `excluded` column, and the rows that it marks are averaged in.
- Only those seven words are caught under `excluded`. Anything else, even `no.`, `keep`, `NA` or a long
  dash, is a reason, and excludes the row.
- Only a bare ditto mark is caught, so `" again` can still swallow rows, up to a later cell that ends
  in a quote. No ditto mark ever means "as above". One that a spreadsheet saved, as `""""`, or one like
  `''` or `〃`, is text, and so can be a name or a reason.
- Names and codes that merely look alike are different, such as `Pit-1` with a non-breaking hyphen.
  So are the Turkish `IŞIK` and `Işık`. Their repeats aren't tested together.
- Long names that differ only at the end look the same in the list, and their files differ only in
  number. The name inside tells them apart.
- Ctrl-C doesn't stop certifying together. The program quits once the rest are written.

### Limits of coming back
- A run isn't saved, and the sheet is never changed. CHANGED doesn't bring back what you typed, or say
  what differs, so read the file. Put an exclusion in the sheet to keep it. An override can't go
  there, so an overridden sample always comes back CHANGED.
- A sample under another name, even in another case, has no certificates, and gets no warning. That
  includes one that you renamed on its form before certifying it. An invisible character that alters
  the file's name does the same.
- A file that's been moved or renamed, can't be read, or has lost the sample's name is passed over.
- A new certificate takes the first free number. If you've removed a file, that may not be the
  highest, and then it doesn't count as the latest. So CHANGED can come back at the next opening, or a
  typed exclusion can go unnoticed.
- Another run's sample of the same name, certified in the same folder, makes yours CHANGED.
- The folder is looked at only as a sheet opens, and never without `--run`.

### Where the proofs stop
The proofs don't rule out a panic. Ages, uncertainties and years are checked against their limits as
they're read, and an index or a sum that isn't proved safe is checked as the program runs. If such a
check fails once the form is open, the key that caused it is undone, though any files that it wrote
stay.

- **Incomplete results.** Marking a result because its age is merely near an end of the curve, or
  past it, is only tested.
- **Entries.** It's proved that including a row again changes no other, and that no code is supplied
  for a blank one in a run of several. Which other entries are refused, such as a repeated code or
  name, is only tested, as are what looks blank and tidying spaces.
- **A certificate's text.** Its percentages, statistic and combined age are only tested. So are its
  sentences on which years the curve covers and which end a result runs off, and that its date is
  today's.
- **Being certified.** It's proved that a certificate counts for its own rounding, until the sample's
  entries change. One with no ranges may count at the other roundings too, and that it's the same
  there is only tested.
- **A sheet's rows.** It's proved that a sample has the rows whose name matches, in order and under
  their first spelling, and no others. Which names match, and the order of the samples, are only
  tested.
- **Certifying together.** It's proved that a failed write stops it, with the samples before that one
  certified and the rest unchanged.
- **Coming back.** Given a sample's files, the latest first, it's proved to take at each rounding the
  first that has the text that it would get, apart from the day of issue. Nothing else makes it start
  out certified, and only writing its certificate clears CHANGED. Finding and reading the files,
  telling whose they are, and putting them in order are only tested. So it's only tested that
  certifying together a second time writes nothing, and that a certificate that differs is noticed.

### How it's tested
- Random curves and measurements are taken through to a certificate, and compared with a plain model
  that shares no code with the program. There are published values and worked examples too.
- The same model follows random work at the keyboard, on one sample and on sheets that are opened
  again and again. It checks the screen, each file that's written, which certificates are found at
  each rounding, which samples are CHANGED, and whether `q` asks.
- Other tests type on screens from 40 by 8 up, and check that no dialog or scrolling hides a warning,
  and that keys do the same at any speed.
- Examples cover each kind of mistake in a sheet. Every invisible character is tried in a name and a
  code, and so are random headings and ditto marks.
- Certificates are saved several at once, and are saved and found on a failing disk.
- The scripts in test/ drive the built program on the longest curve that it allows, and on a sheet of
  500 samples, with and without 5,000 files in the folder, and with every sample CHANGED.

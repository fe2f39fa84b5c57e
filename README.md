# Radiocarbon Result Form

A full-screen terminal form for a radiocarbon laboratory. It tests whether a sample's repeated
measurements agree, combines them, plots the probability of each calendar year, and writes a
certificate with the most probable ranges, the curve and any excluded measurements.

    stet build
    tmp/main

It wants a terminal of at least 80 by 24. To try it, press `a` and enter a measurement of 2650 ± 30,
then add 2600 ± 30. Add 2900 ± 30 to see the test fail, `x` to exclude that one, and `w` for the
certificate.

| Key | What it does |
|-|-|
| `a` `e` `d` | Add, edit or delete a measurement. `↑` and `↓` select one |
| `x` | Exclude the selected measurement for a stated reason, or include it again |
| `o` | Average repeats that disagree, for a stated reason, or undo that |
| `n` | Name the sample |
| `c` | Choose a curve. There, `m` makes one up |
| `r` | Round outward to 1, 5 or 10 years |
| `p` | Enlarge the plot, with the curve above it |
| `w` | Preview the certificate. There, Enter writes it to `certificates/` in the working folder |
| `q` | Quit |

## Curves
**The three curves that come with the program are made up,** and so are any that you make in the
form. For real dates, name one or more published curves, such as `intcal20.14c`, on the command
line. Each row has a year in cal BP, a radiocarbon age and its uncertainty, as in this toy:

    printf '# A toy\n3000,3000,10\n2600,2400,10\n2400,2600,10\n0,0,10\n' > toy.14c
    tmp/main toy.14c

## Method
Repeats are tested by Ward and Wilson's chi-square at 5%, and combined as a weighted mean. Each year
of the curve gets a normal likelihood from the age's and the curve's uncertainties together. The
68.3% and 95.4% ranges are the most probable years that add up to that much. A result is marked
INCOMPLETE if the age is within three standard deviations of an end of the curve or past it, or if a
range reaches an end.

## What's proved
- Repeats that fail the test get no average, dates or certificate unless a reason is given. That
  reason never carries over to other measurements.
- The result is always that of the current curve, rounding and measurements, and no excluded
  measurement goes into it.
- Given each year's probability, the ranges hold at least their stated share, and contain all of the
  most probable years. They're separate, and their ends are round. Rounding a year moves it only
  outward, and by less than one step.
- A year's label is never zero, and stands for that same year.
- A result is incomplete if it has no dates, or a range that reaches an end of the curve.
- A certificate's text lists each excluded measurement. It has a warning if the result is
  incomplete, the test was overridden or the curve is made up.
- The only ways that the program changes the disk are making folders and creating new files.

## What's only tested
- The floating-point arithmetic: the test's statistic and limit, the mean, each year's probability,
  and the rule of three standard deviations. It's compared with published values and worked
  examples, but hasn't been compared with OxCal or CALIB on a published curve.
- That the ranges are no wider than they need to be, which is compared with a plain model.
- Reading curves and typed entries, the wording of labels and certificates, the screen, the plot and
  saving. The scripts in test/ drive the built program, once on the longest curve that it allows.

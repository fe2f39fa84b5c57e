# Reviews

## 2027-01-08, at d2cff15
**No bug found,** beyond the gaps below. The first matters most, since it departs from TICKET.md and
can issue a wrong certificate.

### What was tried
All of it was on the built program, in a terminal.
- **The dates.** 840 drawn samples on 14 drawn curves, against a separate model. The same ones failed
  the test or were incomplete, and the other 499 had the same ranges and percentages.
- **Coming back.** Certificates that were cut short, doubled, edited, a year old, renumbered, or saved
  with CR LF or a byte-order mark. A link, pipe or folder in a certificate's place, and a link or file
  in the folder's. 608 samples with odd or long names, some like a certificate's own lines.
- **Writing.** A write that fails, a kill partway through 4,000, and two copies of the program at
  once. Nothing was replaced or cut short, though the two copies each wrote a full set.
- **Sheets and keys.** Other encodings, separators and line endings, and a sheet from a pipe. 30,000
  drawn keys, pastes and extreme entries, on screens from 1 by 1 up, with no panic seen.
- **Size,** on curves of 55,000 years. 500 samples open in 1 s, or in 5 s with their certificates on
  a curve with thousands of spikes. 5,000 samples take 10 s. A sample of 20,000 measurements, and a
  folder of 200,000 files, each take under a second.

### Gaps for the owner to decide
These use the ticket's line.14c, and its header for run.csv. README.md or NOTES.md gives the rule
behind each but the last.

1. **Coming back to a sheet can undo a typed exclusion or correction, in a newer certificate.** Open
   `Pit,L-1,2650,30,` and `Pit,L-2,2600,30,`. Exclude L-1 for "rootlets", and certify: Pit.txt says
   715–585 cal BC. Open the sheet again. Pit is READY, with no warning, and `w` writes Pit.2.txt. That
   says 725–625 cal BC, uses L-1, and lists no exclusions. By the ticket, Pit would be CERTIFIED and
   nothing would be written.
   - An age that was corrected on the form goes back to the sheet's in the same way.
   - If Pit was certified before the exclusion and again after it, it opens CERTIFIED, but its form
     names the superseded Pit.txt, and not Pit.2.txt.
   - A sample that was certified with an override opens as DISAGREE, and `q` calls it uncertified.

   Going by name alone has its own harm, which NOTES.md gives. Should a sample with a certificate
   that no longer fits be flagged, and left out of `w`?
2. **Anyone who rounds to 1 or 10 years still gets duplicates.** Open the ticket's sheet, press `r` in
   a form, certify together and quit. Doing just the same again writes all three a second time, though
   identical certificates are in the folder. Pressing `r` three times, back to 5 years, also makes
   every CERTIFIED sample READY. Should must-hold 1 cover these?
3. **`NA` in `excluded` drops a good measurement.** R writes that for an empty cell. With
   `Pit,L-1,2650,30,NA` and `Pit,L-2,2600,30,`, Pit is READY, and is certified on L-2 alone, with
   "Reason: NA". A long dash (`–`) excludes its row too. Should those be refused, like `n/a` and `-`?
4. **A column headed `Exclude` is ignored, so its rows are averaged in.** The list says "Columns
   ignored: Exclude", but the sample is READY. Should so near a miss refuse the sheet?
5. **A made-up curve in a file gets no MADE-UP warning.** README.md's own toy.14c gives a certificate
   with none. Should a file have a way to say that it's made up?
6. **A curve that stops just before it turns back gives no INCOMPLETE.** On `1300,1100,10`,
   `1000,1000,10` and `0,0,10`, 1000 ± 30 is READY, with only cal AD 760–1015. Put `1400,1000,10` first,
   and a second range holds 19.5%. Should a range near a curve's end get a caution?
7. **Ditto marks in a hand-typed sheet can swallow a row.** With `Notes` for the last column, and the
   rows `Pit,L-1,2650,30,charcoal`, `Pit,L-2,2600,30,"` and `Pit,L-3,2900,30,"`, L-3 becomes part of
   L-2's note. Pit is certified as agreeing, where the three would fail. That's a correct reading of
   CSV. Should a cell that holds what looks like a whole row refuse the sheet?

## 2027-01-08, at 861dad7
A second look at the same code, where the first didn't go. **One bug found,** which needs rare input.
The examples use the ticket's line.14c, and its header for run.csv, unless they give another curve.

### Bug: an invisible direction mark splits a sample, or lets a code in twice
**Input.** This sheet's two names look the same, but the second holds a left-to-right mark (U+200E),
as text that's copied from a document with Hebrew or Arabic in it can.

    printf 'Sample,Code,Age,Uncertainty\nPit/2,L-1,2650,30\nPit\342\200\216/2,L-2,2900,30\n' > run.csv
    tmp/main line.14c --run run.csv

**The right answer** is one sample, with 2 in use, DISAGREE and FAILED TEST, and nothing for `w` to
write. NOTES.md says "Invisible characters don't make a code or a name different", and its rule 9
says that no measurement goes to the wrong sample. A zero-width space (U+200B) there gives just that.

**What it did.** It listed `Pit/2` and `Pit /2`, both READY, so the repeats were never tested. `w`
wrote two certificates with no warning, for 765–635 cal BC and 1015–885 cal BC.

**Codes go the same way.** Give Pit two rows of 2650 ± 30, both `L-1`, with the mark after the second
one's hyphen. That should be refused as a repeated code. It opened READY, and was certified on `L-1`
and `L- 1` as 2650 ± 21.2 BP, so one measurement counted twice. Pasting that code into the form is
accepted too. U+200F, U+061C, U+202A, U+202C, U+2066 and U+2069 also get a code past the sheet's check.

A comment in src/prompt.tests expects such a mark to show as a space, and that test leaves it out of
the middle of a code. Neither README.md nor NOTES.md makes that exception.

### What was tried
All of it was on the built program, in a terminal.
- **The plot.** 200 drawn samples on the three practice curves, against a separate model. The bars,
  peak, range marks and shading all matched, to within a few columns of the axis's labels. Made-up
  curves of 2 and 200,000 years, and ranges across 1 BC and AD 1, were checked by eye.
- **Curve files.** 22 kinds, including IntCal's layout, files that were cut short or doubled, and
  other encodings and separators. There was still no published curve to try.
- **Permissions and a changing disk.** An unreadable certificate or sheet, and a folder that's closed,
  read-only or write-only. A folder that's linked, or moved or removed while in use, a sheet and curve
  that are replaced while in use, and stray files with odd names. Each failed write was reported.
- **The terminal.** Clicks and the wheel, also behind a dialog, and resizing in a prompt. SIGTERM,
  SIGHUP and closing the terminal while certifying left no partial or stray file.
- **Names.** Invisible and look-alike characters, and 500 long names that share one file name, which
  are certified in under 2 s and found again in under 1 s.

### Gaps for the owner to decide
The owner has already settled the first review's gaps 5 and 6, in the ticket at 47b3089. These are new.

1. **Names and codes that a reader takes for the same can still differ.** `Pit-1` and `Pit‑1`, with a
   non-breaking hyphen, are two samples, and `L-1` and `L‑1` are two codes. So are the Turkish `IŞIK`
   and `Işık` two samples, though they differ only in case: at 2650 ± 30 and 2900 ± 30, both are READY.
   Should such near matches be merged, or flagged?
2. **A curve that leaps past an age within one year loses that date.** On `5000,5000,10`,
   `2001,3000,10`, `2000,2000,10` and `0,0,10`, 2450 ± 30 is READY with 51–45 cal BC, though it's 14
   standard deviations from every year. On a bomb curve in whole years, -3600 ± 30 got only cal AD 1969
   (>99.9%), though the curve also passes it between 1962 and 1963. That was INCOMPLETE, but only for
   the curve's young end. Should an age that falls between two years be flagged?
3. **Long names that differ only at the end can't be told apart on the list or the form.** Forty
   samples named `Новгород, Троицкий раскоп XVI, усадьба Ж, ярус 23, пласт 14, образец 0` to `39` show
   as forty identical rows at 80 columns. Their files share a name too, and are numbered in order of
   writing, so the one ending `.2.txt` is for sample 1. Should a long name be shortened in the middle?
4. **Ctrl-C doesn't stop certifying together.** It was pressed with about 30 of 4,000 written, and the
   program wrote all the rest before it quit, 3 s later. Should "quits at once" cover that?
5. **Unquoted decimal commas in a curve are read as more columns.** If every row is like
   `2500,2500,5,60,4`, for 2500.5 ± 60.4, the uncertainty is taken as 5. The ranges are then too
   narrow, with no warning. Should the form show a row of the curve as it was read?

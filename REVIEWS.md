# Reviews

## 2027-01-08, at d2cff15
**No bug found,** beyond the gaps below. The first matters most, since it departs from TICKET.md and
can issue a wrong certificate.

### What was tried
All of it was on the built program, in a terminal.
- **The dates.** 840 drawn samples on 14 drawn curves, against a separate model. The same ones failed
  the test or were incomplete, and the other 499 had the same ranges and percentages.
- **Coming back.** Certificates that were cut short, doubled, edited, a year old, renumbered, or saved
  with CR LF or a byte-order mark. A link, pipe or folder in a certificate's place, and a link or file
  in the folder's. 608 samples with odd or long names, some like a certificate's own lines.
- **Writing.** A write that fails, a kill partway through 4,000, and two copies of the program at
  once. Nothing was replaced or cut short, though the two copies each wrote a full set.
- **Sheets and keys.** Other encodings, separators and line endings, and a sheet from a pipe. 30,000
  drawn keys, pastes and extreme entries, on screens from 1 by 1 up, with no panic seen.
- **Size,** on curves of 55,000 years. 500 samples open in 1 s, or in 5 s with their certificates on
  a curve with thousands of spikes. 5,000 samples take 10 s. A sample of 20,000 measurements, and a
  folder of 200,000 files, each take under a second.

### Gaps for the owner to decide
These use the ticket's line.14c, and its header for run.csv. README.md or NOTES.md gives the rule
behind each but the last.

1. **Coming back to a sheet can undo a typed exclusion or correction, in a newer certificate.** Open
   `Pit,L-1,2650,30,` and `Pit,L-2,2600,30,`. Exclude L-1 for "rootlets", and certify: Pit.txt says
   715–585 cal BC. Open the sheet again. Pit is READY, with no warning, and `w` writes Pit.2.txt. That
   says 725–625 cal BC, uses L-1, and lists no exclusions. By the ticket, Pit would be CERTIFIED and
   nothing would be written.
   - An age that was corrected on the form goes back to the sheet's in the same way.
   - If Pit was certified before the exclusion and again after it, it opens CERTIFIED, but its form
     names the superseded Pit.txt, and not Pit.2.txt.
   - A sample that was certified with an override opens as DISAGREE, and `q` calls it uncertified.

   Going by name alone has its own harm, which NOTES.md gives. Should a sample with a certificate
   that no longer fits be flagged, and left out of `w`?
2. **Anyone who rounds to 1 or 10 years still gets duplicates.** Open the ticket's sheet, press `r` in
   a form, certify together and quit. Doing just the same again writes all three a second time, though
   identical certificates are in the folder. Pressing `r` three times, back to 5 years, also makes
   every CERTIFIED sample READY. Should must-hold 1 cover these?
3. **`NA` in `excluded` drops a good measurement.** R writes that for an empty cell. With
   `Pit,L-1,2650,30,NA` and `Pit,L-2,2600,30,`, Pit is READY, and is certified on L-2 alone, with
   "Reason: NA". A long dash (`–`) excludes its row too. Should those be refused, like `n/a` and `-`?
4. **A column headed `Exclude` is ignored, so its rows are averaged in.** The list says "Columns
   ignored: Exclude", but the sample is READY. Should so near a miss refuse the sheet?
5. **A made-up curve in a file gets no MADE-UP warning.** README.md's own toy.14c gives a certificate
   with none. Should a file have a way to say that it's made up?
6. **A curve that stops just before it turns back gives no INCOMPLETE.** On `1300,1100,10`,
   `1000,1000,10` and `0,0,10`, 1000 ± 30 is READY, with only cal AD 760–1015. Put `1400,1000,10` first,
   and a second range holds 19.5%. Should a range near a curve's end get a caution?
7. **Ditto marks in a hand-typed sheet can swallow a row.** With `Notes` for the last column, and the
   rows `Pit,L-1,2650,30,charcoal`, `Pit,L-2,2600,30,"` and `Pit,L-3,2900,30,"`, L-3 becomes part of
   L-2's note. Pit is certified as agreeing, where the three would fail. That's a correct reading of
   CSV. Should a cell that holds what looks like a whole row refuse the sheet?

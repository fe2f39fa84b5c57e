# Notes

## Open questions
- **Which curves are "supplied"?** The published curves (IntCal20 and its kin) weren't among the
  given files, and an imitation under their names would give false dates. So a supplied curve is a
  `.14c` file that the laboratory names on the command line. The curves that come with the program
  are made up, and say so. Should a published curve ship with it?
- **May repeats that disagree be averaged at all?** The spec says "never silently". Here they can
  be, but only if the technician gives a reason, and the certificate then says that they failed.
- **The spec names no test, probabilities or rounding step.** These are the field's usual ones:
  Ward and Wilson's test at 5%, ranges of 68.3% and 95.4%, and a step of 1, 5 or 10 years.

## Rules that must always hold
1. Measurements that fail the agreement test are never averaged without my say-so, and never
   without the certificate saying so.
2. Every measurement that I exclude is on the certificate with my reason, and has no effect on the
   dates.
3. The ranges are the most probable years, and hold at least the probability that they state.
   Rounding only ever widens them.
4. No calendar label is a year zero: 1 BC is followed by AD 1.
5. A result that runs off the end of the curve is marked incomplete wherever I see it.
6. The certificate is for what's on the form now. It names the curve, and says if that's made up.
7. Writing a certificate never replaces a file.

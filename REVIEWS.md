# Reviews

## 2027-01-07, at afaa0e2: no bug found

### What I tried, all through the built server
- **Right answers.** About 118,000 drawn uploads of up to 12 parts, in chains of up to four batches,
  with both kinds of band, ties, band edges and values from 0.1 pF to 1 F. Each agreed with a separate
  model that tries every pairing in exact fractions. So did the parts and values on each sheet.
- **Size.** 1,041 bags of about 5,000 parts, of which the slowest took 2.1 s. A chain of 500 full
  batches took under 0.3 s an upload, and as long to restart. The limits on parts and on a
  percentage's band hold at their edges.
- **Odd input.** Odd, blank and repeated fields, two files, UTF-16, Latin-1, byte-order marks, broken
  quotes, decimal commas, formulas, lines of 1 MB, and the sheet itself as an upload. README.md's
  examples run as written.
- **Callers.** A stranger, another builder, a deleted account's name taken again, a repeated
  `idempotency-key`, drawing on and deleting one batch at once, and a race for the quota.
- **Stored data.** Eight kills during uploads lost no accepted batch. A data folder behind a link
  works. A second server on it, or a journal that's cut short, refuses to start, and replacing the
  folder in use makes an upload get 503. Data from two earlier releases opens with the same stages
  and can be drawn on, and uploads with two ends get those releases' pairs.

### For the owner to decide
Each of these follows README.md or NOTES.md, so none is a bug. The design is 10nF, `tolerance` 5 and
`ratio_tolerance` 1.

1. **Batches outside one chain can use the same part.** Upload `1,10000` and `2,10010`, and then
   again with `from_batch` left out or blank. Both sheets put parts 1 and 2 in a stage, with no
   warning. A script whose `$ID` is empty does this.
2. **Some ordinary files give no stages.** A line with a third cell is unreadable even if that cell is
   empty (`1,10000,`), as when a spreadsheet has a column of notes. So is a space before a quoted
   value (`4, "10000"`), a µ that's saved as Windows-1252, and any line in UTF-16. Each is listed with
   a reason, but that reason doesn't point to the comma or the encoding.

I also saw two that the owner has already settled, and which still hold:
- With the lines `1 10000`, `1,10400` and `2,10400`, part 1 goes into a stage at 10400 pF, though the
  unreadable line gives it another value.
- Measuring a carried part again sets both readings aside, even if they agree. The part is then on no
  later sheet of the chain until it's uploaded once more.

### Small things
- Percentages and ratios may have a sign or an exponent, so `ratio_tolerance=1e1` is taken as 10%.
- A field that isn't UTF-8 gets a 400 whose message names a library function, `Reader.finish_as_bytes`.

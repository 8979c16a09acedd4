# Reviews

## 2027-01-07, at afaa0e2: no bug found

### What I tried, all through the built server
- **Right answers.** About 118,000 drawn uploads of up to 12 parts, in chains of up to four batches,
  with both kinds of band, ties, band edges and values from 0.1 pF to 1 F. Each agreed with a separate
  model that tries every pairing in exact fractions. So did the parts and values on each sheet.
- **Size.** 1,041 bags of about 5,000 parts, of which the slowest took 2.1 s. A chain of 500 full
  batches took under 0.3 s an upload, and as long to restart. The limits on parts and on a
  percentage's band hold at their edges.
- **Odd input.** Odd, blank and repeated fields, two files, UTF-16, Latin-1, byte-order marks, broken
  quotes, decimal commas, formulas, lines of 1 MB, and the sheet itself as an upload. README.md's
  examples run as written.
- **Callers.** A stranger, another builder, a deleted account's name taken again, a repeated
  `idempotency-key`, drawing on and deleting one batch at once, and a race for the quota.
- **Stored data.** Eight kills during uploads lost no accepted batch. A data folder behind a link
  works. A second server on it, or a journal that's cut short, refuses to start, and replacing the
  folder in use makes an upload get 503. Data from two earlier releases opens with the same stages
  and can be drawn on, and uploads with two ends get those releases' pairs.

### For the owner to decide
Each of these follows README.md or NOTES.md, so none is a bug. The design is 10nF, `tolerance` 5 and
`ratio_tolerance` 1.

1. **Batches outside one chain can use the same part.** Upload `1,10000` and `2,10010`, and then
   again with `from_batch` left out or blank. Both sheets put parts 1 and 2 in a stage, with no
   warning. A script whose `$ID` is empty does this.
2. **Some ordinary files give no stages.** A line with a third cell is unreadable even if that cell is
   empty (`1,10000,`), as when a spreadsheet has a column of notes. So is a space before a quoted
   value (`4, "10000"`), a µ that's saved as Windows-1252, and any line in UTF-16. Each is listed with
   a reason, but that reason doesn't point to the comma or the encoding.

I also saw two that the owner has already settled, and which still hold:
- With the lines `1 10000`, `1,10400` and `2,10400`, part 1 goes into a stage at 10400 pF, though the
  unreadable line gives it another value.
- Measuring a carried part again sets both readings aside, even if they agree. The part is then on no
  later sheet of the chain until it's uploaded once more.

### Small things
- Percentages and ratios may have a sign or an exponent, so `ratio_tolerance=1e1` is taken as 10%.
- A field that isn't UTF-8 gets a 400 whose message names a library function, `Reader.finish_as_bytes`.

## 2027-01-07, at a5ac11b: no bug found

### What I tried, all through the built server, and chosen as what the review above left out
- **Middling bags.** About 74,000 drawn bags of 13 to 600 parts, most with a band that leaves out 1,
  were all accepted. For 13,207 of up to 50 parts, a separate model (the rank of a Tutte matrix)
  agreed on the number of stages and the largest error. The stages' order and positions were right.
- **Slow bags.** Breeding 1,305 full bags for slowness reached about 3 s. Of that slowest bag, 32 at
  once were all saved, while another builder's uploads took under 0.1 s. Of 64 at once, 36 got 503,
  and just the others were saved.
- **A change during a slow upload.** Deleting its source, logging out or deleting the account makes
  it fail with 404 or 401. After SIGTERM, just those that got 201 were kept. Of eight at once with
  one `idempotency-key`, one was saved.
- **The list and accounts.** Paging through 500 batches, deleting between pages, another builder's
  cursor, odd paths, names and labels, a session that ended before a kill, and deleting an account
  that has 500 full batches.
- **Forms.** Chunked, cut short, sent twice in one body, and marked as compressed.
- **Stored data.** Ten kills while the journal was being rewritten lost no batch, and brought no
  deleted one back. A write that the disk refuses gets 507, and reading and deleting still work. Each
  of 150 flipped bits in the journal made the server refuse to start. So does the release before
  `ratio_tolerance` on today's data, which it leaves usable.

### For the owner to decide
Each of these follows README.md or NOTES.md, so none is a bug. Unless it's given, the design is 10nF,
`tolerance` 5 and `ratio_tolerance` 1.

1. **A misread value can reach a stage in a later batch.** A file that's cut short, so that `2,10010`
   ends as `2,1001`, has part 2 set aside as out of tolerance. It's then carried as 1001 pF, and a
   later design of 10nF and 1nF puts that 10 nF part in a stage as C2, with no warning.
2. **A line inside a quoted cell is read as a part.** A spreadsheet's note that has line breaks gives
   the lines `5,OL,"old reading:`, `2,10010` and `scrapped"`. With `1,10000` above them, part 2 goes
   into a stage, though the lines on each side of it are set aside.
3. **Without `stages_wanted`, two parts can go in the worse way round.** With 11nF and 10nF,
   `tolerance` 10 and `ratio_tolerance` 20, the lines `1,11000` and `2,10000` put the 10 nF part in C1
   and the 11 nF part in C2. The ratio is 0.909091, which is in the band, but the other order is exact.
4. **One account can use up a small machine's memory.** 500 files of 5,000 long, unreadable lines
   took about 400 MB. With `STET_MEMORY=200M`, after 174 of them, large uploads got 500, even another
   builder's, and a large sheet got 503. Small ones still worked, and nothing was lost.

### Small things
- `GET /batches` takes a `from` that isn't a cursor, such as `null` or a batch's id, as the first
  page. So a script that sends back the last page's `null` never ends.
- A no-break space before the unit makes a value unreadable, though the sheet's copy of the line
  looks just like `1,10 nF`, which is read.

# Matched capacitor binning

An HTTP service for builders of state-variable filters. Upload a list of measured capacitors with a
stage design and a band for the ratio C1/C2. It builds as many stages as the bag allows, or the
closest few, keeps the batch, and gives you a sheet that shows where each numbered part goes.

## Running it

    stet build
    tmp/main

It listens on `HOST` (127.0.0.1) and `PORT` (8080), and keeps its data in the folder `DATA` (data).
Back that up before you upgrade, since an earlier release may not open it afterwards.

The server is for one workshop's trusted builders. Anyone who can reach it may sign up, and one
account within its quota can take several hundred MB of memory, so don't open it to strangers.

    TOKEN=$(curl -s 127.0.0.1:8080/join --json '{"name": "ann", "password": "a long password"}' |
      sed 's/.*"token":"\([^"]*\)".*/\1/')

    printf 'part,value\n1,10.05nF\n2,9.70nF\n3,10.01nF\n4,11.2nF\n5,OL\n6,10400\n7,9.75nF\n' > bag.csv

    ID=$(curl -s 127.0.0.1:8080/batches -H "Authorization: Bearer $TOKEN" -F measurements=@bag.csv \
      -F c1_nominal=10nF -F tolerance=5 -F ratio_min=0.99 -F ratio_max=1.01 | cut -d '"' -f 4)

    curl -s 127.0.0.1:8080/batches/$ID/sheet.csv -H "Authorization: Bearer $TOKEN"

The sheet:

    status,stage,position,part,value_pf,line,reason,text,ratio,carried
    assigned,1,C1,2,9700.0,3,,,0.994872,
    assigned,1,C2,7,9750.0,8,,,0.994872,
    assigned,2,C1,3,10010.0,4,,,0.996020,
    assigned,2,C2,1,10050.0,2,,,0.996020,
    left over,,,6,10400.0,7,,,,
    set aside,,,4,11200.0,5,The value is outside the nominal tolerance.,"4,11.2nF",,
    set aside,,,5,,6,The rest of the line isn't one value in whole tenths of a picofarad.,"5,OL",,

A stage's `ratio` is C1/C2 to six decimal places, with halves rounded up, and is only for display.
Its error is the exact distance of C1/C2 from the middle of the band. If its two parts fit either way
round, they go in the order with less error, and on a tie the smaller one is C1.

## The band as a percentage

For "22 nF and 10 nF, matched to 1%", send `ratio_tolerance` in place of `ratio_min` and
`ratio_max`:

    printf '1,21.78nF\n2,10nF\n' > mixed.csv

    curl -s 127.0.0.1:8080/batches -H "Authorization: Bearer $TOKEN" -F measurements=@mixed.csv \
      -F c1_nominal=22nF -F c2_nominal=10nF -F tolerance=5 -F ratio_tolerance=1

The band's middle is C1's nominal value divided by C2's, and it reaches that percentage of the
middle each way, here from 2.178 to 2.222. Neither the middle nor the ends are rounded. The batch's
`design` then has `ratio_tolerance_percent` in place of the two ends.

## One bag for several filters

With `stages_wanted`, a batch has that many stages, or as many as possible if that's fewer. They
are chosen so that the largest error is as small as it can be. The other good parts are left over.

With `from_batch`, a batch carries an earlier one's leftovers and its parts that were out of
tolerance, and judges them by its own design. A file is then optional, and adds parts.

    curl -s 127.0.0.1:8080/batches -H "Authorization: Bearer $TOKEN" -F from_batch=$ID \
      -F stages_wanted=1 -F c1_nominal=11nF -F tolerance=10 -F ratio_min=1.05 -F ratio_max=1.1

A carried part keeps its number, value and line, and is marked `carried`. Batches that are linked
this way form a chain, and a line whose number is in an earlier stage of the chain is set aside as
`already_used`. While a batch is drawn on, deleting it or drawing on it again gets 409, with the id
of the batch that draws on it.

## Routes

| Route | What it does |
|-|-|
| `POST /batches` | Takes the form below, and returns the batch with its `id`, `stages`, `leftovers` and `set_aside` |
| `GET /batches` | Lists your batches, newest first. Takes `limit` (up to 100), and `from`, which is the previous page's `next`. That's null on the last page, and `from=null` gets 400 |
| `GET /batches/:id` | Returns a batch |
| `GET /batches/:id/sheet.csv` | Downloads its sheet |
| `DELETE /batches/:id` | Deletes it, unless another batch draws on it |
| `POST /join`, `POST /login` | Take a `name` and a `password`, and return a `token` |
| `POST /logout`, `DELETE /me` | End the session, or delete the account and its batches |
| `GET /healthz` | Says that the server is up |

| Form field | Value |
|-|-|
| `measurements` | The file: a part's number and its value on each line, with an optional header `part,value`. Empty cells after those are ignored. Optional with `from_batch` |
| `c1_nominal` | C1's nominal value |
| `c2_nominal` | C2's, if it differs |
| `tolerance` | How far a part may be from nominal, in percent, with up to 2 decimal places |
| `ratio_min`, `ratio_max` | The band for C1/C2, with up to 6 decimal places. Both ends are inside it, and it needn't include 1 |
| `ratio_tolerance` | In place of those two: how far C1/C2 may be from the nominal values' ratio, written as `tolerance` is. The band's ends have to be from 0.000001 to 1,000,000 |
| `stages_wanted` | Optional: how many stages to build, from 1 to 2,500 |
| `from_batch` | Optional: the id of the batch to draw on |
| `name`, `target_q` | Optional labels, which don't affect the pairing. `target_q` is a number with up to 6 decimal places |

A value is in picofarads, unless it ends in `nF`, `uF` or `µF`. An upload may have 1 MiB, a batch
may have 5,000 parts counting those that it carries, and a builder may keep 500 batches.

The reader has these limits:
- **Two stray quotes set aside the lines between them.** A file can't always tell them from a note
  with line breaks, so lines with an odd number of `"` pair off from the top. Each line after the
  first of a pair, up to and including the second, is set aside as `inside_quotes`.
- **The file must be UTF-8.** In another encoding, a `µ` or every line may be unreadable.
- **A value that's cut short is taken as written,** also when it's carried. If the file ends partway
  through `2,10010`, part 2 may be read as 1001 pF, and a later design may put it in a stage.

## What's proved, checked and tested

**Proved of the file:**
- Every line is read, in order, except blank ones and a `part,value` header at the top. A file has
  too many parts just when more than 5,000 lines remain.
- A line counts as inside quotes just when the rule above says so, and then gives no part number or
  value. The line that's kept as its open quote is the first of its pair.
- Any other line's part number is read exactly from its first cell, however damaged the rest is.
- Its value is read exactly from its second cell, if that's a plain decimal in pF, nF or µF, in
  whole tenths of a picofarad and at most 1 F. Any other value is unreadable. So is the value on a
  line with broken quotes, over 100 cells, or anything but spaces in a cell after the second.
- A cell is read without the spaces around its contents, outside its quotes or before a unit. U+00A0,
  U+2009 and U+202F count as spaces.

**Proved of drawing on a batch:**
- What's carried is just that batch's leftovers and its parts that were out of tolerance, with the
  same numbers, values and lines.
- A part counts as already used just when its number is in a stage of that batch, or of any earlier
  one in its chain. Batches outside that chain aren't looked at, so they may use the same part.

**Proved of every batch that's saved,** given its design, its parts and the numbers already used:
- No part that's already used is in a stage or left over.
- Each line that's read and each carried part is listed once: in a stage, left over, or set aside.
- A part is set aside only for a reason that's true of it, and a leftover is within tolerance for
  C1 or C2. Neither is also in a stage.
- The tests of tolerance and of the band, and comparisons of errors, are exact, with no rounding,
  whichever way the band is given.
- No stage would have less error with its two parts swapped, if they fit that way, and on a tie the
  smaller part is C1. That needn't be so in a batch that an earlier release saved.
- No stage's ratio is below 0.000001 or above 1,000,000. With `ratio_tolerance`, two parts at
  exactly their nominal values always pass the test of the band.
- The batch has passed the three checks below, for the design that's saved with it.

**Checked on every upload.** The search for pairs isn't proved, but the checks of its answer are. If
one failed, the upload would get a 500 and nothing would be saved.
- No part is used twice, and every stage has two of the batch's parts, within tolerance and the band.
- There are as many stages as were wanted, or else no other assignment has more.
- With `stages_wanted`, there are no more than that, and no assignment with as many has a smaller
  largest error.

A batch doesn't keep its file. When the server starts, it checks what it can of each one again: its
stages are within tolerance and the band, and no part in one is listed anywhere else. If a batch
failed that, the server would refuse to start.

**Proved of the sheet, and of the data that's sent as JSON:**
- They show just the batch's stages, then its leftovers, and then what's set aside.
- Stages are numbered from 1, with each part in its position and the ratio rightly rounded.
- Just the carried parts are marked.
- The JSON has the band that was saved: the two ends or the percentage, and never both.

The sheet's column headings and the wording of each reason, including the open quote's line, aren't
proved. The sheet may add a `'` to a cell, so that a spreadsheet won't run or convert it.

**Proved of who may do what,** trusting sign-in and the store:
- No route edits a saved batch, and only its owner adds or removes it.
- A saved batch is opened only for its owner, except that the store reads its `from_batch` to keep
  track of chains.
- Looking up a batch for its JSON or its sheet gives the same answer or refusal whatever batches
  others have. That says nothing of timing.

**Checked on every change to the data:**
- The quota holds.
- A new batch's stages have no part number that's in an earlier stage of its chain.
- Only one batch draws on a batch, which has to exist, and can't be removed without that one.

**Only tested:**
- That the search always passes its checks, against trying every way and another implementation.
- That a valid upload is accepted, splitting the form into fields, reading the design,
  `stages_wanted` and `from_batch` from them, spaces in a nominal value, keeping the name and the
  target Q, and the excerpt of a line's text.
- That the band that's kept is the one in the form, and which bands are refused.
- That a design that an earlier release saved is read with the same band, and a batch with the same
  sheet.
- That the routes pass the caller's own upload, batch and chain to the proved code, and that the
  data is written out as JSON. Random bags and chains go through the whole server, and are checked as
  a builder would.
- The order of the stages and of the other lists, which reason is given if several apply, the entries
  in the list of batches, and which values of `from` are refused.
- The id in a 409, and that the checks on chains hold for requests at once and after a crash.
- That listing, uploading, drawing on and deleting give away nothing about others' batches.
- That a batch is only removed when its owner asks, and survives crashes and disk faults.

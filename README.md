# Matched capacitor binning

This is an HTTP service for builders of state-variable filters. A stage's resonance depends on the
ratio of its two capacitors, C1 and C2, so they have to be matched. You number and measure a bag of
parts, and upload the list with your design and the band that C1/C2 has to be in. The service builds
as many stages as the bag allows, or the closest few, and keeps the result as a *batch*. You can
then download a sheet that shows where each numbered part goes.

## Running it

Build the server and start it. It stays running until you press Ctrl-C, so leave this terminal open.

    stet build
    tmp/main

It listens on `HOST` (127.0.0.1) and `PORT` (8080), and keeps its data in the folder `DATA` (data).
**Back that folder up before you upgrade,** since an earlier release may not open it afterwards.

**Don't open the server to strangers.** It's for one workshop's trusted builders. Anyone who can
reach it may sign up, and one account within its quota can take several hundred MB of memory.

## Pairing a bag

Type the commands in this section and the next two in a second terminal, while the server runs in
the first. Begin by signing up, which gives you a token. If you've signed up before, put `/login` in
place of `/join`.

    TOKEN=$(curl -s 127.0.0.1:8080/join --json '{"name": "ann", "password": "a long password"}' |
      sed 's/.*"token":"\([^"]*\)".*/\1/')

Write a file with a part's number and its value on each line.

    printf 'part,value\n1,10.05nF\n2,9.70nF\n3,10.01nF\n4,11.2nF\n5,OL\n6,10400\n7,9.75nF\n' > bag.csv

Upload it with the design, which here has parts of 10 nF and 5%, and a band from 0.99 to 1.01. Then
download the batch's sheet.

    ID=$(curl -s 127.0.0.1:8080/batches -H "Authorization: Bearer $TOKEN" -F measurements=@bag.csv \
      -F c1_nominal=10nF -F tolerance=5 -F ratio_min=0.99 -F ratio_max=1.01 | cut -d '"' -f 4)

    curl -s 127.0.0.1:8080/batches/$ID/sheet.csv -H "Authorization: Bearer $TOKEN"

The sheet has two stages, a good part that's left over, and two parts that are set aside.

    status,stage,position,part,value_pf,line,reason,text,ratio,carried
    assigned,1,C1,2,9700.0,3,,,0.994872,
    assigned,1,C2,7,9750.0,8,,,0.994872,
    assigned,2,C1,3,10010.0,4,,,0.996020,
    assigned,2,C2,1,10050.0,2,,,0.996020,
    left over,,,6,10400.0,7,,,,
    set aside,,,4,11200.0,5,The value is outside the nominal tolerance.,"4,11.2nF",,
    set aside,,,5,,6,The rest of the line isn't one value in whole tenths of a picofarad.,"5,OL",,

A stage's `ratio` is C1/C2 to six decimal places, with halves rounded up, and is only for display.
Its *error* is the exact distance of C1/C2 from the middle of the band. If its two parts fit either
way round, they go in the order with less error, and on a tie the smaller one is C1. The sheet may
add a `'` to a cell, so that a spreadsheet won't run or convert it.

## The band as a percentage

For "22 nF and 10 nF, matched to 1%", send `ratio_tolerance` in place of `ratio_min` and
`ratio_max`.

    printf '1,21.78nF\n2,10nF\n' > mixed.csv

    curl -s 127.0.0.1:8080/batches -H "Authorization: Bearer $TOKEN" -F measurements=@mixed.csv \
      -F c1_nominal=22nF -F c2_nominal=10nF -F tolerance=5 -F ratio_tolerance=1

The band's middle is C1's nominal value divided by C2's, and it reaches that percentage of the
middle each way, here from 2.178 to 2.222. Neither the middle nor the ends are rounded. The batch's
`design` then has `ratio_tolerance_percent` in place of the two ends.

## One bag for several filters

With `stages_wanted`, a batch has that many stages, or as many as possible if that's fewer. They
are chosen so that the largest error is as small as it can be. The other good parts are left over.

With `from_batch`, a batch *draws on* an earlier one. It carries that one's leftovers and its parts
that were out of tolerance, and judges them by its own design. A file is then optional, and adds
parts. This makes a stage of the first bag's parts 4 and 6.

    curl -s 127.0.0.1:8080/batches -H "Authorization: Bearer $TOKEN" -F from_batch=$ID \
      -F stages_wanted=1 -F c1_nominal=11nF -F tolerance=10 -F ratio_min=1.05 -F ratio_max=1.1

A carried part keeps its number, value and line, and is marked `carried`. Batches that are linked
this way form a *chain*, and a line whose number is in an earlier stage of the chain is set aside as
`already_used`. Batches that aren't in one chain may use the same part. While a batch is drawn on,
deleting it or drawing on it again gets 409, with the id of the batch that draws on it.

## The file

Every line stands for a part, except blank ones and a `part,value` header at the top. A line's first
cell is the part's number, however damaged the rest is.

Its second cell is the value, which is a plain decimal. That's in picofarads, unless it ends in
`nF`, `uF` or `µF`, and has to be in whole tenths of a picofarad and at most 1 F. Any other value is
unreadable. So is the value on a line with broken quotes, over 100 cells, or anything but spaces in
a later cell, since `7,100,5` may mean 100.5. Nothing is rounded.

Spaces are ignored around a cell's contents, inside or outside its quotes, and before a unit.
No-break and thin spaces (U+00A0, U+2009 and U+202F) count as spaces.

The reader has three limits:
- **Two stray quotes set aside the lines between them.** A file can't always tell them from a note
  with line breaks, so lines with an odd number of `"` pair off from the top. Each line after the
  first of a pair, up to and including the second, is set aside as `inside_quotes`, with no number
  or value. The first of a pair, and a last one with no partner, are read by themselves.
- **The file must be UTF-8.** In another encoding, a `µ` or every line may be unreadable.
- **A value that's cut short is taken as written,** also when it's carried. If the file ends partway
  through `2,10010`, part 2 may be read as 1001 pF, and a later design may put it in a stage.

## Routes

| Route | What it does |
|-|-|
| `POST /batches` | Takes the form below, and returns the batch with its `id`, `stages`, `leftovers` and `set_aside` |
| `GET /batches` | Lists your batches, newest first. Takes `limit` (from 1 to 100, and 50 by default), and `from`, which is the previous page's `next`. That's null on the last page, and `from=null` gets 400 |
| `GET /batches/:id` | Returns a batch |
| `GET /batches/:id/sheet.csv` | Downloads its sheet |
| `DELETE /batches/:id` | Deletes it, unless another batch draws on it |
| `POST /join`, `POST /login` | Take a `name` and a `password`, and return a `token` |
| `POST /logout`, `DELETE /me` | End the session, or delete the account and its batches |
| `GET /healthz` | Says that the server is up |

| Form field | Value |
|-|-|
| `measurements` | The file, which is optional with `from_batch` |
| `c1_nominal` | C1's nominal value, written as a value in the file is |
| `c2_nominal` | C2's, if it differs |
| `tolerance` | How far a part may be from nominal, in percent, with up to 2 decimal places |
| `ratio_min`, `ratio_max` | The band for C1/C2, with up to 6 decimal places. Both ends are inside it, and it needn't include 1 |
| `ratio_tolerance` | In place of those two: how far C1/C2 may be from the nominal values' ratio, written as `tolerance` is. The band's ends have to be from 0.000001 to 1,000,000 |
| `stages_wanted` | Optional: how many stages to build, from 1 to 2,500 |
| `from_batch` | Optional: the id of the batch to draw on |
| `name`, `target_q` | Optional labels, which don't affect the pairing. `target_q` is a number with up to 6 decimal places |

An upload may have 1 MiB, a batch may have 5,000 parts counting those that it carries, and a builder
may keep 500 batches. NOTES.md has the finer rules.

## What you can rely on

What's proved holds for every input, trusting Stet's libraries. What's checked is tested by the
server as it works, and nothing is saved if the check fails. The rest has only been tried on
examples and random inputs. `stet prove` runs the proofs, and `stet test --scripts` runs the tests.

### What's proved

- **Each number and value is just what you wrote,** by the rules under "The file". Every line that
  stands for a part is read, and one that's inside quotes gives no number or value. The reader
  refuses a file only if it has over 5,000 parts.
- **Every part is listed once,** in a stage, left over, or set aside for a reason that's true of it.
  A leftover is within tolerance for C1 or C2.
- **Nothing is rounded** when a part is compared with the tolerance, a stage with the band, or one
  error with another. No ratio is below 0.000001 or above 1,000,000, and two parts at exactly their
  nominal values are always inside a band that you give as a percentage.
- **Each new stage is the better way round,** if its parts fit both ways, and on a tie the smaller
  one is C1. That needn't be so in a batch that an earlier release saved.
- **A chain hands on the right parts.** Just the leftovers and the parts that were out of tolerance
  are carried, with the same numbers, values and lines. A part that's in an earlier stage of the
  chain is never used again or left over, and no other part is called `already_used`.
- **The sheet and the JSON show what was saved.** Stages are numbered from 1, each part is in its
  position, ratios are rightly rounded, and just the carried parts are marked. The JSON has the band
  that was saved.
- **Your batches are yours,** trusting sign-in and the store. No route edits one, and only you can
  add, read or remove one, though the store reads its `from_batch` to keep track of chains. Asking
  for a batch or its sheet gets the same answer whatever batches others have, but may not take the
  same time.

### What's checked

The search for pairs isn't proved, so its answer is checked on every upload, and those checks are
proved. If one failed, the upload would get a 500.
- No part is used twice, and each stage has two of the batch's parts, within tolerance and the band.
- There are as many stages as you wanted, or else no other assignment has more.
- With `stages_wanted`, there are no more than that, and no assignment with as many has a smaller
  largest error.

Every change to the data is checked too. The quota has to hold, and a new batch can't reuse a part
of its chain. Only one batch may draw on a batch, which has to exist and stay for as long as that
one does.

When the server starts, it checks that each saved stage is within tolerance and the band, and that
its parts aren't listed elsewhere in the batch. It refuses to start if that fails. It can't check
them against your file, which isn't kept.

### What's only tested

- The search always finds an answer that passes its checks.
- A valid upload is accepted, and a bad one is refused. The design, the band and the form's other
  fields are read as you wrote them.
- The routes hand your own upload, batch and chain to the proved code, and write its answer as JSON.
  Random bags and chains go through the whole server, and are checked as a builder would.
- The stages and the other lists are in the right order, and the right reason is given if several
  apply. The sheet's headings, each reason's wording and the copy of a line's text are right.
- The list of batches and its pages are right, and so is the id in a 409.
- A batch stays until you delete it, and a chain keeps its rules, through crashes, disk faults and
  requests at the same time.
- A design or a batch that an earlier release saved has the same band and sheet.
- Listing, uploading, drawing on and deleting give away nothing about other builders' batches.

# Notes

## Open questions
None.

## Rules that must always hold
1. No part number is twice in a stage, or in two stages anywhere in a chain of batches, even after
   simultaneous requests or a crash.
2. Every stage's C1/C2 is inside my band, exactly, with no rounding. That goes for the middle and
   the ends of a band that I give as a percentage too.
3. No other way of pairing my parts would build more stages. If I give `stages_wanted`, none gets
   nearer that number, and none with as many stages has a smaller largest error.
4. A part that's out of tolerance, or whose line can't be read, never goes into a stage. A line
   that's inside quotes never gives a part.
5. Every part that I upload or carry is on the sheet once: in a stage, left over, or set aside with
   a reason.
6. A batch that was accepted stays as it was until I delete it, so the sheet on my bench stays right.
   Drawing on it doesn't change it.
7. Nobody else can see, draw on or delete my batches.
8. Each part has the number and the exact value that I wrote on its line, whatever the unit, and
   however often it's carried.
9. The sheet and the JSON put each part in the stage and the position that it was assigned to.
10. Only one batch at a time draws on a batch, which stays for as long as it's drawn on.
11. A batch has one band, from `ratio_tolerance` or from the two ends, and its JSON shows the one
    that I gave.
12. No new stage would have less error with its two parts swapped, if they fit that way. On a tie,
    the smaller part is C1.

## Other rules

### Numbers
- A part number is a whole number from 0 to 999,999,999, and 007 is 7. It and `stages_wanted` are
  digits alone, so `4.0` and `+4` won't do.
- A capacitance takes a decimal point, and no sign or exponent. Its unit may be in either case, and
  may leave out its F.
- A percentage is from 0 to 99.99, and may end in `%`. A ratio or a target Q is from 0.000001 to
  1,000,000.

### The file
- Any line ending will do, and a byte-order mark at the start of a line is ignored.
- The header is skipped only if it's the first line that isn't blank. Any other header is set aside,
  and so is a line of nothing but empty cells, such as `,,`.
- A line's cells, even the header's, are separated by a comma, a semicolon or a tab, whichever comes
  first in it, and may be quoted. A tab that isn't the separator counts as a space.
- No-break and thin spaces count as spaces in both nominal values, as they do in the file, so a
  nominal value of nothing else is blank. In other fields they don't.

### Sorting the parts
- A part may take either position whose tolerance it meets, and is out of tolerance only if it meets
  neither. A value at either end of the tolerance is inside it.
- If a part number is on two lines, or on a line and a carried part, all of them are set aside, even
  if they agree. None is carried any further, so that number is free in the next batch. A line whose
  number can't be read, such as `7 1040`, isn't a repeat, so another line's part 7 is still used.
- What's set aside gets one reason, the first of `inside_quotes`, `unreadable_number`,
  `unreadable_value`, `already_used`, `repeated_number` and `out_of_tolerance` that applies. The
  explanation of `inside_quotes` gives the line where the quotes open.
- A line that's set aside keeps the first 80 bytes of its text, with U+FFFD in place of control
  characters and of bytes that aren't UTF-8. A carried part's text is empty.
- Without `stages_wanted`, any assignment with the most stages may be chosen, however far it is from
  the band's middle. With it, only the largest error counts.
- Stages are in order of their smaller value. Among leftovers and parts set aside, carried parts
  come first, by number, and then the rest in the file's order.
- A batch with no stages is still saved, so that its reasons can be read.

### Requests
- A refused upload gets the first of these that applies. A blank field counts as missing, and a line
  that's set aside counts as a part.
  1. 400, naming the field, if one is missing, bad or unknown, or the name has over 200 characters.
     It names `ratio_tolerance` if that comes with `ratio_min` or `ratio_max`, whatever they hold, or
     if an exact end of its band is out of range. With none of the three, it names `ratio_min`.
  2. 413 if the file alone has too many parts, or 400 if it has none and there's no `from_batch`.
  3. 404 if `from_batch` is unknown.
  4. 400 or 413 if the file's parts and the carried ones together are too few or too many.
  5. 409 if that batch is already drawn on, or the builder is at the quota.
- A request that's too large gets 413, and someone else's batch gets 404 on every route.
- For a day after an upload, any other with the same `idempotency-key` saves nothing, and gets 409.
- Deleting the last batch of a chain frees the parts in its stages.
- A `next` still works after its batch is deleted. A `from` that's blank gives the first page, and
  so does a `next` that wasn't given to me, such as another builder's. Anything without the form of
  a `next`, such as a batch's id, gets a 400 that names `from`.

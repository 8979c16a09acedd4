# Notes

## Open questions
None.

## Rules that must always hold
1. No part number is twice in a stage, or in two stages anywhere in a chain of batches, even after
   simultaneous requests or a crash.
2. Every stage's C1/C2 is inside my band, exactly, with no rounding. That goes for the middle and
   the ends of a band that I give as a percentage too.
3. No other way of pairing my parts would build more stages. If I give `stages_wanted`, none gets
   nearer that number, and none with as many stages has a smaller largest error.
4. A part that's out of tolerance, or whose line can't be read, never goes into a stage. A line
   that's inside quotes never gives a part.
5. Every part that I upload or carry is on the sheet once: in a stage, left over, or set aside with
   a reason.
6. A batch that was accepted stays as it was until I delete it, so the sheet on my bench stays right.
   Drawing on it doesn't change it.
7. Nobody else can see, draw on or delete my batches.
8. Each part has the number and the exact value that I wrote on its line, whatever the unit, and
   however often it's carried.
9. The sheet and the JSON put each part in the stage and the position that it was assigned to.
10. Only one batch at a time draws on a batch, which stays for as long as it's drawn on.
11. A batch has one band, from `ratio_tolerance` or from the two ends, and its JSON shows the one
    that I gave.
12. No new stage would have less error with its two parts swapped, if they fit that way. On a tie,
    the smaller part is C1. A batch that an earlier release saved keeps its order.

## Other rules
- A design is C1's and C2's nominal values, a tolerance and a band. A part may take either position
  whose tolerance it meets, and is out of tolerance only if it meets neither.
- With `ratio_tolerance`, the band's middle is C1's nominal value divided by C2's, and it reaches
  that percentage of the middle each way. The field is written as `tolerance` is, so `1%` is 1.
- A 400 names `ratio_tolerance` if it comes with `ratio_min` or `ratio_max`, whatever they hold, or
  if an exact end of its band is below 0.000001 or above 1,000,000. With none of the three, it names
  `ratio_min`.
- Without `stages_wanted`, any assignment with the most stages may be chosen, however far it is from
  the band's middle.
- With it, only the largest error is made as small as it can be. The field is digits alone, so `4.0`
  and `+4` get 400.
- Stages are numbered from 1, in order of their smaller value. Among leftovers and parts set aside,
  carried parts come first, by number, and then the rest in the file's order.
- If a part number is on two lines, all of them are set aside, even if they agree. A line whose
  number can't be read, such as `7 1040`, isn't a repeat, so another line's part 7 is still used.
- A line with a carried part's number is a repeat too. Neither is carried any further, so that number
  is free in the next batch. A carried part that's set aside has empty text.
- Deleting the last batch of a chain frees the parts in its stages. Batches that aren't in one chain
  know nothing of each other's numbers.
- A reading that's finer than a tenth of a picofarad is set aside, and never rounded.
- A value at either end of the tolerance is inside it. The tolerance is from 0 to 99.99%.
- A part number is a whole number from 0 to 999,999,999, and 007 is 7.
- A capacitance is at most 1 F, with a decimal point, and no sign or exponent. A unit may be in
  either case, and may leave out its F. A ratio or a target Q is from 0.000001 to 1,000,000.
- The file is UTF-8, with any line ending. A line's two cells are separated by a comma, a semicolon
  or a tab, whichever comes first in it, and may be quoted. A line's part number is what's before its
  first separator, however damaged the rest is.
- On a line of up to 100 cells, even the header, the cells after the second are ignored if they're
  all empty or hold only spaces. Otherwise the value is unreadable, since `7,100,5` may mean 100.5.
  A line of nothing but empty cells, such as `,,`, isn't blank, and is set aside.
- Spaces are ignored around a cell's contents, inside or outside its quotes, and before a unit.
  U+00A0, U+2009 and U+202F count as spaces in the file and in both nominal values, so a nominal
  value of nothing else is blank. In other fields they don't. A tab counts unless it's the separator.
- Lines with an odd number of `"` pair off from the top. Each line after the first of a pair, up to
  and including the second, is inside quotes. It has no part number or value, and counts toward the
  5,000. Its explanation gives the line of the open quote. The first of a pair, and a last one with
  no partner, are read by themselves.
- Only blank lines are skipped, and `part,value` if it's the first line that isn't blank. Any other
  header is set aside. A byte-order mark at the start of a line is ignored.
- A line that's set aside gets one reason, the first of `inside_quotes`, `unreadable_number`,
  `unreadable_value`, `already_used`, `repeated_number` and `out_of_tolerance` that applies. The
  first 80 bytes of its text are kept, with U+FFFD in place of control characters and of bytes that
  aren't UTF-8.
- An upload is refused with 400 if it has no parts, a bad field, an unknown field or a name of over
  200 characters. It gets 413 if it's too large, and 409 at the quota. A blank field counts as missing.
- With `from_batch`, a bad field or file is refused first, then an unknown batch (404), then too few
  or too many parts in all (400 or 413), and then a batch that's already drawn on (409).
- A batch with no stages is still saved, so that its reasons can be read.
- For a day after an upload, any other with the same `idempotency-key` saves nothing, and gets 409.
- Someone else's batch gets 404.
- A `from` that's blank gives the first page, and a `next` still works after its batch is deleted.
  Anything that hasn't the form of a `next`, such as `null` or a batch's id, gets a 400 that names
  `from`. One that has the form but wasn't given to me, such as another builder's, gives the first
  page.

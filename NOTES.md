# Notes

## Open questions
- **Will strangers be able to reach the server?** Anyone may sign up, and one account's 500 largest
  batches take about 400 MB of memory. Once memory is full, everyone's uploads get 507 until someone
  deletes theirs. Sign-up by invitation would stop that, and a quota on total parts would slow it.
- **What is a "stage design"?** SPEC.md doesn't say. Here it's the nominal value of C1, that of C2
  (the same unless it's given), and a tolerance. The builder gives the band for C1/C2, so the target
  Q is only kept as a label, and nothing is worked out from it.
- **Which nominal value is a part's own, if C1's and C2's differ?** The file doesn't say. A part may
  take either position whose tolerance it meets, and is set aside only if it meets neither.
- **What if a part number is on two lines?** Nobody can tell which reading belongs to the part on
  the bench, so all of those lines are set aside, even if they agree. That can cost a stage. A line
  whose number can't be read, such as `7 1040`, isn't a repeat, so another line's part 7 is still used.
- **What if a reading is finer than a tenth of a picofarad?** Rounding it could put a pair inside
  the band that isn't, so the line is set aside.

## Rules that must always hold
1. No part of mine is in two stages, or twice in one.
2. Every stage's C1/C2 is inside my band, exactly, with no rounding.
3. No other way of pairing my parts would build more stages.
4. A part that's out of tolerance, or whose line can't be read, never goes into a stage.
5. Every part that I upload is on the sheet once: in a stage, left over, or set aside with a reason.
6. A batch that was accepted stays as it was until I delete it, so the sheet on my bench stays right.
7. Nobody else can see or delete my batches.
8. Each part has the number and the exact value that I wrote on its line, whatever the unit.
9. The sheet and the JSON put each part in the stage and the position that it was assigned to.

## Other rules
- Of the assignments with the most stages, any may be chosen. It doesn't aim for the band's middle.
- Stages are numbered from 1, in order of their smaller value. If both orders fit, the smaller part
  is C1. Leftovers and parts set aside are in the file's order.
- A value at either end of the tolerance is inside it. The tolerance is from 0 to 99.99%.
- A part number is a whole number from 0 to 999,999,999, and 007 is 7.
- A capacitance is at most 1 F, with a decimal point, and no sign or exponent. A unit may be in
  either case, and may leave out its F. A ratio or a target Q is from 0.000001 to 1,000,000.
- The file is UTF-8, with any line ending. A line's two cells are separated by a comma, a semicolon
  or a tab, and may be quoted. A line with a third cell is unreadable, since `7,100,5` may mean 100.5.
  A line's part number is what's before its first separator, however damaged the rest is.
- Only blank lines are skipped, and `part,value` if it's the first line that isn't blank. Any other
  header is set aside. A byte-order mark at the start of a line is ignored.
- A line that's set aside gets one reason, the first of `unreadable_number`, `unreadable_value`,
  `repeated_number` and `out_of_tolerance` that applies. The first 80 bytes of its text are kept,
  with U+FFFD in place of control characters and of bytes that aren't UTF-8.
- An upload is refused with 400 if it has no parts, a bad field, an unknown field or a name of over
  200 characters. It gets 413 if it's too large, and 409 at the quota. A blank field counts as missing.
- A batch with no stages is still saved, so that its reasons can be read.
- For a day after an upload, any other with the same `idempotency-key` saves nothing, and gets 409.
- Anyone may sign up. Someone else's batch gets 404.

# Notes

## Open questions
- **What is a "stage design"?** SPEC.md doesn't say. Here it's the nominal value of C1, that of C2
  (the same unless it's given), and a tolerance. The builder gives the band for C1/C2, so the target
  Q is only kept as a label, and nothing is worked out from it.
- **Which nominal value is a part's own, if C1's and C2's differ?** The file doesn't say. A part may
  take either position whose tolerance it meets, and is set aside only if it meets neither.
- **What if a part number is on two lines?** Nobody can tell which reading belongs to the part on
  the bench, so all of those lines are set aside, even if they agree. That can cost a stage.
- **What if a reading is finer than a tenth of a picofarad?** Rounding it could put a pair inside
  the band that isn't, so the line is set aside.

## Rules that must always hold
1. No part of mine is in two stages, or twice in one.
2. Every stage's C1/C2 is inside my band, exactly, with no rounding.
3. No other way of pairing my parts would build more stages.
4. A part that's out of tolerance, or whose line can't be read, never goes into a stage.
5. Every part that I upload is on the sheet once: in a stage, left over, or set aside with a reason.
6. A batch that was accepted stays as it was until I delete it, so the sheet on my bench stays right.
7. Nobody else can see or delete my batches.

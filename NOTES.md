# Notes

## Open questions
None.

## Rules that must always hold
1. My seams still sew together: edges that join keep their intended difference in length, to the
   millimeter, after every alteration.
2. I'm never told to treat a symptom while an alteration that could cure it is still untried. No
   step leaves me waiting for a try-on unless there is such an alteration.
3. I'm never told to alter past the publisher's limit. I'm prompted to start from another size.
4. I'm asked about fit from the shoulders down, and no question is skipped.
5. The fabric that I'm told to buy has room for every altered piece. The estimate never counts an
   alteration as making a piece smaller in a direction in which it makes one of its edges longer.
6. Nobody else can see or change my measurements and fittings, not even by withdrawing the pattern.
7. The size I'm told to start from, and how far beyond the limits it leaves me, allow for every part
   that I've said fits in this size, at whichever try-on I said it, unless it then had an untried
   correction. No answer teaches an amount that came from a correction which I haven't tried on.
8. An answer that I took back has no effect on the suggestion.
9. In a newly published pattern, no measurement that picks my size falls as the sizes go up. One
   picks my size if its weight isn't 0, or if an alteration follows it.
10. Changing size with `keep` loses nothing that I've learned: for each learned alteration, its need
    plus the size's `graded_mm` stays the same.
11. If I take a suggested size, my `unmatched_mm` is exactly what the suggestion said. With `keep`,
    my leftovers, ignoring signs, also add up to exactly what it said.
12. Paper alterations never pass a limit, spoil a seam or make a symptom wait.
13. A correction changes no learned alteration, and loses no answer but a waiting one that it leaves
    with no untried cure. If I put the figure straight back, my alteration list is what it was.

## Other rules
### A fitting
- **What counts as learned.** An alteration is learned once a symptom that it remedies is absent,
  tolerated or treated, at any try-on, or while it's the one now past its limit. An answer doesn't
  count if it was undone, or if it only waited or passed a limit at an earlier try-on. Nor does one
  that I gave while its remedy had an untried correction. That one is listed as usual and never
  comes to count, even after a try-on or once the figure is put back, though a later answer does.
- **Needs.** A learned alteration needs its running total plus any leftover, or the amount needed if
  it's now past its limit. Any other that follows a measurement needs its percentage of my
  difference in that size, and halves round away from 0. The rest don't count. My difference is my
  measurement less the chart's, or 0 if that's within the tolerance, either way, inclusive.
- **Leftovers.** A leftover ends with the next answer that counts for its alteration and is absent,
  tolerated or treated, even if that symptom pulls the other way. It returns if that answer is
  undone. It doesn't stop the questions, and isn't added to the amount needed.
- **Corrections.** After one, each alteration that follows a measurement, and isn't learned, is made
  at its new need as far as its limit allows, and the rest is its leftover. The same happens at once
  to one that stops being learned, by an undo or by a try-on that ends its being past a limit.
  Either change is untried, even before my first answer, but one that moves only a leftover leaves
  nothing untried. A waiting answer that's taken back has its question asked again in the same
  try-on.
- **Ties between sizes.** Of the starting sizes that leave equally little beyond the limits, I get
  the one with the smallest weighted sum of distances from my body, with no tolerance. Of suggested
  sizes, I get the nearest to my present one. If there's still a tie, I get the larger.
- **Changing size.** Try-ons and questions start again, and my present size is refused. With `keep`,
  a learned alteration stays learned even if it needs 0 in the new size.
- A fitting needs every measurement in the size chart, and no others.
- I may report a try-on or change size at any time.
- A symptom waits for its own remedy if that's untried in either direction. Its limit isn't looked
  at until it's treated.
- No last try-on is demanded. A finished fitting lists what's untried.
- A publisher's limit applies to each alteration's running total, in each direction. There's no
  separate limit on what several alterations add to one seam.
- An alteration's share for an edge is taken from its running total, and halves round away from 0.

### The fabric estimate
- It lays rectangles in rows, longest as printed first, on one layer and along the grain. It allows
  nothing for shrinkage or for matching a print.
- Where an alteration's percentage for a piece's width or length is missing or set aside, it adds
  all that the piece's edges gain in that direction, and takes nothing away. Whether one is set
  aside goes by the rounded shares of the running total, of either sign, and counts the edges that
  only follow by a seam.

### A pattern
- Any member may publish, and every member may read and fit every published pattern.
- A published pattern can't be edited, and withdrawing it changes none of its fittings.
- A seam joins one edge to one, so a sleeve cap is entered as two edges that meet at the shoulder
  notch. An edge may be in several seams.
- An alteration follows its measurement even at 0 percent, so that row may not fall, and is never
  listed as unmatched.
- A pattern needs a measurement whose weight isn't 0, limits that allow each alteration to be 0, and
  usual amounts that are within their remedies' limits and aren't 0. It's refused if a seam joins an
  edge to itself or doesn't match its ease as printed, if an alteration gives joined edges different
  percentages, or if its limits could shrink an edge or a piece to nothing. That last check counts
  every percentage as entered, even one that would be set aside.
- A member may have 500 patterns and 200 fittings. A pattern may take 256 KiB, with 40 sizes, 40
  measurements, 100 pieces, 500 edges, 500 seams, 100 alterations and 200 symptoms. An alteration
  names up to 50 edges, widths and lengths each, a piece is cut up to 20 times, and no length that's
  entered is over 10 m. A name may take 100 bytes, and a question or instructions 2,000. A
  percentage is from -1,000 to 1,000, a weight from 0 to 100, and a tolerance from 0 to 10,000.

### Data from earlier builds
- It's used as it was saved, even where today's rules wouldn't have made it. So a falling chart's
  sizes count as larger in the order that they were entered, what was learned from an untried
  correction stays learned, and a wait for nothing lasts until the next correction, undo, try-on or
  change of size. A pattern from before paper alterations follows no measurement and has the default
  tolerance, and a fitting from then has no paper alterations until it changes size. One that was
  saved without its earlier try-ons' answers counts as learned what it has on record: its
  alterations, and its answers from the try-on that it was saved in onward.

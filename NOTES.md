# Notes

## Open questions
None.

## Rules that must always hold
1. My seams still sew together: edges that join keep their intended difference in length, to the
   millimeter, after every alteration.
2. I'm never told to treat a symptom while an alteration that could cure it is still untried.
3. I'm never told to alter past the publisher's limit. I'm prompted to start from another size.
4. I'm asked about fit from the shoulders down, and no question is skipped.
5. The fabric that I'm told to buy has room for every altered piece. The estimate never counts an
   alteration as making a piece smaller in a direction in which it makes one of its edges longer.
6. Nobody else can see or change my measurements and fittings, not even by withdrawing the pattern.
7. The size I'm told to start from, and how far beyond the limits it leaves me, allow for every part
   that I've said fits in this size, at whichever try-on I said it.
8. An answer that I took back has no effect on the suggestion.
9. In a newly published pattern, no measurement that picks my size falls as the sizes go up.

## Other rules
- The starting size has the smallest weighted sum of differences from the body. A tie goes to the
  larger size, and a body beyond the chart gets the size at that end.
- A fitting needs every measurement in the size chart, and no others.
- Symptoms in one zone are asked in the publisher's order. Each try-on starts again from the top.
- A symptom also waits for its own remedy, if that was made in either direction and is untried.
- A symptom that's waiting stops the questions, and its limit isn't looked at until it's treated.
- A publisher's limit applies to each alteration's running total, in each direction. There's no
  separate limit on what several alterations add to one seam.
- No last try-on is demanded. One is called for only when an untried alteration could explain a
  symptom. A finished fitting lists what's untried.
- A sewist may report a try-on or change size at any time.
- A new size starts as printed, with no alterations, and the questions start again.
- The suggested size leaves the least beyond the limits, over all the alterations that count. A tie
  goes to the nearest size, and then to the larger. If no size does better than the present one,
  there's no suggestion.
- The alteration that's now past its limit counts, at the amount needed. Another counts, at its
  running total, if it has been made, or if a symptom that it remedies was absent or tolerated at any
  try-on in the present size. An answer that was undone, or that only waited or passed a limit at an
  earlier try-on, doesn't make one count. Changing size forgets all of this.
- A fitting that was saved without its earlier try-ons' answers counts what it has on record: its
  alterations, and its answers from the try-on that it was saved in onward.
- An alteration's share for an edge is taken from its running total, and halves round away from 0.
- A seam joins one edge to one, so a sleeve cap is entered as two edges that meet at the shoulder
  notch. An edge may be in several seams.
- A pattern is refused if a seam joins an edge to itself or doesn't match its ease as printed, if an
  alteration gives joined edges different percentages, or if its limits could shrink an edge or a
  piece to nothing. That check counts every percentage as entered, even one that would be set aside.
- Where an alteration gives no percentage for a piece's width or length, the fabric estimate adds
  all that the piece's edges gain in that direction, and takes nothing away.
- A percentage is set aside, as if it weren't given, where it would take millimeters from a piece
  while that alteration adds some to any of the piece's edges in that direction, named or following
  by a seam. This goes by the rounded shares of the running total, of either sign.
- The fabric estimate is generous. It lays rectangles in rows, longest as printed first, on one
  layer and along the grain, and rounds up to 100 mm. It allows nothing for shrinkage or for
  matching a print.
- Any member may publish, and every member may read and fit every published pattern.
- A published pattern can't be edited. Its fittings go on unchanged, even if it's withdrawn, and a
  copy of it is kept until the last of them is deleted.
- A pattern that was published with a falling size chart can still be read, fitted and withdrawn.
  Its sizes count as larger in the order that they were entered.
- A member may have 500 patterns and 200 fittings. A pattern may take 256 KiB, with 40 sizes, 40
  measurements, 100 pieces, 500 edges, 500 seams, 100 alterations and 200 symptoms. An alteration
  names up to 50 edges, widths and lengths each, a piece is cut up to 20 times, and no length that's
  entered is over 10 m. A name may take 100 bytes, and a question or instructions 2,000. A
  percentage is from -1,000 to 1,000, and a weight from 0 to 100.
- A pattern needs a measurement whose weight isn't 0, limits that allow each alteration to be 0, and
  usual amounts that are within their remedies' limits and aren't 0.

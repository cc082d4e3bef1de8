# Notes

## Open questions
None.

## Rules that must always hold
1. My seams still sew together: edges that join keep their intended difference in length, to the
   millimeter, after every alteration.
2. I'm never told to treat a symptom while an alteration that could cure it is still untried.
3. I'm never told to alter past the publisher's limit. I'm prompted to start from another size.
4. I'm asked about fit from the shoulders down, and no question is skipped.
5. The fabric that I'm told to buy has room for every altered piece. The estimate never counts an
   alteration as making a piece smaller in a direction in which it makes one of its edges longer.
6. Nobody else can see or change my measurements and fittings, not even by withdrawing the pattern.
7. The size I'm told to start from, and how far beyond the limits it leaves me, allow for every part
   that I've said fits in this size, at whichever try-on I said it, unless it then had an untried
   correction.
8. An answer that I took back has no effect on the suggestion.
9. In a newly published pattern, no measurement that picks my size falls as the sizes go up. One
   picks my size if its weight isn't 0, or if an alteration follows it.
10. Changing size with `keep` loses nothing that I've learned: for each learned alteration, its need
    plus the size's `graded_mm` stays the same.
11. If I take a suggested size with `keep`, my leftovers, ignoring signs, add up to exactly what the
    suggestion said.
12. Paper alterations never pass a limit, spoil a seam or make a symptom wait.
13. A correction changes no learned alteration, and loses no answer but a waiting one that it leaves
    with no untried cure.
14. If I correct a figure and put it straight back, my alteration list is what it was.
15. No answer teaches an amount that came from a correction which I haven't tried on.
16. If I take a suggested size, my `unmatched_mm` is exactly what the suggestion said.
17. No step leaves me waiting for a try-on unless something untried could cure that symptom.

## Other rules
- My difference in a size is my measurement less the chart's, or 0 if that's within the
  measurement's tolerance, either way, inclusive.
- An alteration is learned once a symptom that it remedies is absent, tolerated or treated, at any
  try-on, or while it's the one now past its limit. An answer that was undone, or that only waited
  or passed a limit at an earlier try-on, doesn't count.
- If I deny or tolerate a symptom while its remedy has an untried correction, the answer is listed
  as usual and the questions go on, but it teaches nothing and ends no leftover. It never comes to
  count, even after a try-on or once the figure is put back. A later answer counts as usual.
- A learned alteration needs its running total plus any leftover, or the amount needed if it's now
  past its limit. In another size, that shifts by `graded_mm`. Any other that follows a measurement
  needs its percentage of my difference in that size, and halves round away from 0. The rest don't
  count.
- The starting size leaves the least of my needs beyond the limits. Among equals, it has the
  smallest weighted sum of distances from the body, with no tolerance, and then it's the larger.
- A fitting needs every measurement in the size chart, and no others.
- Symptoms in one zone are asked in the publisher's order. Each try-on starts again from the top.
- A symptom also waits for its own remedy, if that was made in either direction and is untried.
- A symptom that's waiting stops the questions, and its limit isn't looked at until it's treated.
- A publisher's limit applies to each alteration's running total, in each direction. There's no
  separate limit on what several alterations add to one seam.
- No last try-on is demanded. One is called for only when an untried alteration could explain a
  symptom. A finished fitting lists what's untried.
- A sewist may report a try-on or change size at any time.
- When a fitting starts or changes size, each need is made on the paper, as far as its limit allows.
  That starts the running total and counts as tried. Only a correction or a treatment moves it on.
- The rest of a need, with its sign, is the leftover. It ends when any symptom that its alteration
  remedies is next absent, tolerated or treated, even one that pulls the other way, and returns if
  that answer is undone. It doesn't stop the questions, and isn't added to the amount needed.
- A change of size is with `keep` unless I send `"keep": false`, which forgets all that was learned.
  With `keep`, every learned alteration stays learned, at its need in the new size, even if
  that's 0. Either way the rest go by my measurements, try-ons and questions start again, and the
  present size is refused.
- The suggested size leaves the least of my needs beyond the limits. A tie goes to the nearest size,
  and then to the larger. If no size does better than the present one, there's no suggestion.
- An alteration follows its measurement even at 0 percent, so that row may not fall, and is never
  listed as unmatched.
- I may correct measurements at any step. My size and my try-on number stay. Each alteration that
  follows one, and isn't learned, is then made at its new need as far as its limit allows, and the
  rest is its leftover. A correction with any mistake in it corrects nothing.
- What a correction changes is untried until my next try-on or change of size, even before my first
  answer, so a symptom that it could cure waits. The paper alterations still say what the garment
  was cut with. A correction that moves only a leftover, and not the total, leaves nothing untried.
- An alteration that stops being learned goes by my latest figures at once, and that change is
  untried too. That happens when its answer is undone, or when a try-on ends its being past a limit.
- If a correction leaves a waiting symptom with no untried cure, that answer is taken back, and its
  question is asked again in the same try-on. A fitting that was saved while waiting for nothing
  goes on waiting until its next correction, undo, try-on or change of size.
- A pattern that was saved before alterations could follow measurements follows none, and has the
  default tolerance. A fitting that was saved then has no paper alterations until it changes size.
- A fitting that was saved without its earlier try-ons' answers counts what it has on record: its
  alterations, and its answers from the try-on that it was saved in onward.
- What a saved fitting has learned stays learned, even if it came from an untried correction.
- An alteration's share for an edge is taken from its running total, and halves round away from 0.
- A seam joins one edge to one, so a sleeve cap is entered as two edges that meet at the shoulder
  notch. An edge may be in several seams.
- A pattern is refused if a seam joins an edge to itself or doesn't match its ease as printed, if an
  alteration gives joined edges different percentages, or if its limits could shrink an edge or a
  piece to nothing. That check counts every percentage as entered, even one that would be set aside.
- Where an alteration gives no percentage for a piece's width or length, the fabric estimate adds
  all that the piece's edges gain in that direction, and takes nothing away.
- A percentage is set aside, as if it weren't given, where it would take millimeters from a piece
  while that alteration adds some to any of the piece's edges in that direction, named or following
  by a seam. This goes by the rounded shares of the running total, of either sign.
- The fabric estimate is generous. It lays rectangles in rows, longest as printed first, on one
  layer and along the grain, and rounds up to 100 mm. It allows nothing for shrinkage or for
  matching a print.
- Any member may publish, and every member may read and fit every published pattern.
- A published pattern can't be edited. Its fittings go on unchanged, even if it's withdrawn, and a
  copy of it is kept until the last of them is deleted.
- A pattern that was published with a falling size chart can still be read, fitted and withdrawn.
  Its sizes count as larger in the order that they were entered.
- A member may have 500 patterns and 200 fittings. A pattern may take 256 KiB, with 40 sizes, 40
  measurements, 100 pieces, 500 edges, 500 seams, 100 alterations and 200 symptoms. An alteration
  names up to 50 edges, widths and lengths each, a piece is cut up to 20 times, and no length that's
  entered is over 10 m. A name may take 100 bytes, and a question or instructions 2,000. A
  percentage is from -1,000 to 1,000, a weight from 0 to 100, and a tolerance from 0 to 10,000.
- A pattern needs a measurement whose weight isn't 0, limits that allow each alteration to be 0, and
  usual amounts that are within their remedies' limits and aren't 0.

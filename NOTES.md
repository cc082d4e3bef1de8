# Notes

## Open questions
SPEC.md is silent on these. Each says what the service does until the owner decides.
- **What does the publisher's limit apply to?** To each alteration's running total, in each
  direction. There's no separate limit on what several alterations add to one seam.
- **Do alterations follow the sewist to a new size?** No. The new size is cut as printed, and the
  questions start again.
- **Does a fitting need a last try-on?** No. One is called for only when an untried alteration could
  explain a symptom. A finished fitting lists what's untried, and the sewist may try it on anyway.
- **Can a seam join one edge to two?** It joins one edge to one. A sleeve cap is entered as two
  edges that meet at the shoulder notch. An edge may be in several seams.
- **Who is a publisher?** Any member, and every member may read and fit every published pattern.

## Rules that must always hold
1. My seams still sew together: edges that join keep their intended difference in length, to the
   millimeter, after every alteration.
2. I'm never told to treat a symptom while an alteration that could cure it is still untried.
3. I'm never told to alter past the publisher's limit. I'm prompted to start from another size.
4. I'm asked about fit from the shoulders down, and no question is skipped.
5. The fabric that I'm told to buy has room for every altered piece.
6. Nobody else can see or change my measurements and fittings, not even by withdrawing the pattern.

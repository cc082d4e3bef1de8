# Reviews

## 2027-01-08, at a72fbe1
**No bug found.** All of this went through the built server:
- 200 random patterns with 64 moves each, against a model written for this review: the reply, the
  alteration list and the pieces to cut matched after every answer, undo, try-on, change of size and
  correction. Putting figures straight back, and eight restarts (four by a kill), changed nothing.
- 150 fittings saved by each of three earlier builds (5ba1f94, a4cd0cf, 2e31b79), then carried on.
- Malformed, repeated, misspelled and out-of-range fields, odd names, paging, a stranger, 16 copies
  of a request at once, retries across a restart, and withdrawing or leaving while others fit.
- Patterns near 256 KiB, whose 7 MB alteration list took under 0.1 s, both quotas, and full memory.

### For the owner to decide
These could hurt a sewist, worst first. README.md or NOTES.md names all but the last. Bodies are
bust, waist, hip, and symptoms that are passed over are answered absent.

1. **A corrected figure can be learned without ever being tried on** (NOTES.md's second question).
   Tunic, 870, 700, 1002, so the garment is cut with hip width 21. Correct the hip to 842 by
   mistake, answer every symptom absent, and correct it back to 1002. The fitting is `done` with hip
   width -20, though both the tape and the garment that fitted say 21. Only `untried_mm` shows it.
   A change to size 14 with `keep` then cuts -20, where 8 is right, and counts that as tried.
   Should an answer teach only what the garment had?
2. **A publisher's 0 percent can leave the fabric short.** Give the blouse's body length a
   `length_percent` of 0 for the front and back. With 870, 670, 920, report a short hem of 100. The
   side seams grow by 100, but the pieces are laid out as printed, and the estimate is 1000 where
   1100 is needed. Should a 0 be set aside when an edge grows, as a wrong sign is?
3. **A repeated try-on without an `idempotency-key` counts an untried change as tried.** Tunic, 870,
   700, 1002. Narrow shoulders, tight back (which waits), a try-on, and tight back again. If the
   try-on now arrives a second time, tight bust is treated, though the wider back was never worn.
4. **A change of size forgets all that was learned unless it has `keep`, and can't be undone.**
   Tunic, 870, 700, 1002. Tight bust, 38, suggests size 14. `{"size": "14"}` cuts bust fullness -13,
   where the try-on showed 26. README.md's row for `change_size` doesn't mention `keep`.
5. **One member can fill the memory.** With `STET_MEMORY=256M`, their 247th large pattern got a 507.
   Nothing was lost, and a restart and deleting both worked.
6. **A wait can outlast its cause.** Tunic, 870, 700, 1002. Correct the hip to 1042, report tight
   hips, and put 1002 back. The step stays `try_on`, with nothing to try. An undo gets out of it.
7. **A misspelled query is ignored, though a misspelled field in a body gets a 400.** Tunic, 870,
   700, 1002. `/fabric?width=900` says to buy 1000, and `?width_mm=900` says 1700. The first reply
   does say that it's for a width of 1150.

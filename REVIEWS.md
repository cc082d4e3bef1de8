# Reviews

## 2027-01-08, at a72fbe1
**No bug found.** All of this went through the built server:
- 200 random patterns with 64 moves each, against a model written for this review: the reply, the
  alteration list and the pieces to cut matched after every answer, undo, try-on, change of size and
  correction. Putting figures straight back, and eight restarts (four by a kill), changed nothing.
- 150 fittings saved by each of three earlier builds (5ba1f94, a4cd0cf, 2e31b79), then carried on.
- Malformed, repeated, misspelled and out-of-range fields, odd names, paging, a stranger, 16 copies
  of a request at once, retries across a restart, and withdrawing or leaving while others fit.
- Patterns near 256 KiB, whose 7 MB alteration list took under 0.1 s, both quotas, and full memory.

### For the owner to decide
These could hurt a sewist, worst first. README.md or NOTES.md names all but the last. Bodies are
bust, waist, hip, and symptoms that are passed over are answered absent.

1. **A corrected figure can be learned without ever being tried on** (NOTES.md's second question).
   Tunic, 870, 700, 1002, so the garment is cut with hip width 21. Correct the hip to 842 by
   mistake, answer every symptom absent, and correct it back to 1002. The fitting is `done` with hip
   width -20, though both the tape and the garment that fitted say 21. Only `untried_mm` shows it.
   A change to size 14 with `keep` then cuts -20, where 8 is right, and counts that as tried.
   Should an answer teach only what the garment had?
2. **A publisher's 0 percent can leave the fabric short.** Give the blouse's body length a
   `length_percent` of 0 for the front and back. With 870, 670, 920, report a short hem of 100. The
   side seams grow by 100, but the pieces are laid out as printed, and the estimate is 1000 where
   1100 is needed. Should a 0 be set aside when an edge grows, as a wrong sign is?
3. **A repeated try-on without an `idempotency-key` counts an untried change as tried.** Tunic, 870,
   700, 1002. Narrow shoulders, tight back (which waits), a try-on, and tight back again. If the
   try-on now arrives a second time, tight bust is treated, though the wider back was never worn.
4. **A change of size forgets all that was learned unless it has `keep`, and can't be undone.**
   Tunic, 870, 700, 1002. Tight bust, 38, suggests size 14. `{"size": "14"}` cuts bust fullness -13,
   where the try-on showed 26. README.md's row for `change_size` doesn't mention `keep`.
5. **One member can fill the memory.** With `STET_MEMORY=256M`, their 247th large pattern got a 507.
   Nothing was lost, and a restart and deleting both worked.
6. **A wait can outlast its cause.** Tunic, 870, 700, 1002. Correct the hip to 1042, report tight
   hips, and put 1002 back. The step stays `try_on`, with nothing to try. An undo gets out of it.
7. **A misspelled query is ignored, though a misspelled field in a body gets a 400.** Tunic, 870,
   700, 1002. `/fabric?width=900` says to buy 1000, and `?width_mm=900` says 1700. The first reply
   does say that it's for a width of 1150.

## 2027-01-08, at 7a7f715, where the first review didn't look
**No bug found.** All of this went through the built server:
- 1,200 simulated sewists, each with true needs of their own, who did just what they were told.
  Their seams matched at the end. All 600 who used `keep` finished within three changes of size.
- One data folder taken through five builds in turn (59d9935, 08d0da6, 71cc6dc, 2e31b79 and this),
  with 180 fittings carried on, corrected, put back and resized. Going back a build lost nothing.
- 25 kills during writes, a write that the disk refused, each data file cut short, changed and
  removed, the folder replaced in use or reached by a link, and two servers on it. Each time it kept
  all that it had confirmed, or refused to start and said why.
- Different corrections, answers and a deletion racing on one fitting, and a race at the quota.
- Leaving with both quotas full, with memory full and just before a kill. Taking a leaver's name.
- A key reused by a stranger or for another request, a pattern read back and published again or
  entered in reverse, and README.md's examples as written.

### For the owner to decide
The first review's points stand. These are new, worst first, and all but the last two follow the
rules in NOTES.md. Bodies are bust, waist, hip, and symptoms that are passed over are answered
absent.

1. **A suggestion ignores any measurement that no alteration follows.** Blouse, 970, 760, 1020,
   which is exactly size 16. Wide shoulders, 22, suggests size 10 with 0 beyond, though its bust and
   hip are 140 too small. `unmatched_mm` shows that only after the change of size. Should the
   suggestion show it too?
2. **Without `keep`, suggestions can go in a circle, at a trial garment each time.** Blouse, 920,
   710, 970. Wide shoulders, 17, suggests size 12. Take it. Wide shoulders, 14, and tight bust, 37,
   suggest size 14, where the same 17 suggests size 12 again, with 0 beyond. Of the 600 who left out
   `keep`, 25 hadn't finished after eight changes. This adds weight to the first review's fourth
   point.
3. **The alteration list never says how a piece's width or length changes.** Add a piece "tie", 800
   long, to the sash, with a `length_percent` of 50 for the sash and -100 for the tie. With a waist
   of 700, report "short". Both pieces list `amount_mm` 100 and no other figure, while the fabric
   layout has the sash 50 longer and the tie 100 shorter. Only the publisher's instructions can
   explain that.
4. **A try-on at a limit forgets the amount needed, and can't be undone.** Blouse, 870, 670, 920.
   Tight bust, 38, suggests size 14. Report a try-on, and then take size 14 with `keep`. It's cut
   with no bust fullness, where the first try-on showed 26.
5. **The generous estimate can refuse fabric that's wide enough.** Take a skirt that's 520 wide on
   the fold, whose waist and hem both run across and gain 100 percent, with no `width_percent`. Let
   out by 30, it's 1100 across. Both edges are counted, so a width of 1150 gets a 422 that asks for
   1160.
6. **README.md is too hopeful about memory.** It says 780 MB for a member's 500 patterns, but 500 of
   240 KiB with short names took 1.0 GB, and 1.3 GB with 200 fittings. It also says that members can
   still read when memory is full. With `STET_MEMORY=256M`, the list for 100 alterations to 500
   joined edges then got a 503, even after a restart, until another member left. One for 50 and 200
   still came. That's the server library holding off callers, so it isn't counted as a bug.
7. **Accounts have two gaps.** A publisher is shown only by name, and "ann" with a Cyrillic first
   letter can publish a "Tunic" beside ann's. And no route changes or resets a password, so a sewist
   who forgets theirs loses every fitting when their session ends, 30 days after logging in.

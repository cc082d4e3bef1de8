# Fitting a Sewing Pattern

An HTTP service that guides a home sewist through fitting a pattern. It picks a starting size, alters
the paper for what's known of the sewist, asks about the trial garment from the shoulders down, and
carries each alteration to every piece that it affects. The sewist ends with an alteration list for
each piece, and a revised fabric estimate.

    stet build
    tmp/main    # listens on 127.0.0.1:8080 and saves in data/. HOST, PORT and DATA change those.

**Anyone who can reach the service may join, and fill its memory.** Publishing needs no approval and
has no quota in bytes. One member's 500 patterns can take about 780 MB, and the replies that are
kept for a day for retries add to that. So limit who can reach it, if you can't trust everyone.

Once three quarters of its memory is in use, every member's writes that add data get a 507 and save
nothing. That includes publishing, starting a fitting and answering, and joining or logging in can
fail too. Nothing that's saved is lost, and members who are signed in can still read and delete.
The log warns of it, but `/healthz` may still say `ok`. A restart alone doesn't help: the data's
owners have to delete some, or you have to give it more memory, as with `STET_MEMORY=2G`. Without
that setting, its limit is the container's or the machine's memory.

## A fitting
```sh
field() { python3 -c "import json, sys; print(json.load(sys.stdin)['$1'])"; }
TOKEN=$(curl -s 127.0.0.1:8080/join --json '{"name": "ann", "password": "a long password"}' | field token)
api() { route=$1; shift; curl -s -w '\n' -H "Authorization: Bearer $TOKEN" "127.0.0.1:8080$route" "$@"; }

P=/patterns/$(api /patterns --json @examples/blouse.json | field id)
F=/fittings/$(api $P/fittings --json '{"body_mm": {"bust": 880, "waist": 700, "hip": 930}}' | field id)

api $F/answers --json '{"symptom": "wide shoulders", "present": false}'
api $F/answers --json '{"symptom": "narrow shoulders", "present": true, "amount_mm": 8}'
api $F/answers --json '{"symptom": "tight back", "present": true}'  # Wider shoulders may cure it,
api $F/alterations                                                  # so make that alteration,
api $F/try-ons -X POST                                              # and try it on.
api "$F/fabric?width_mm=1400"
```
Each step's reply has the fitting's size, and `next.step` says what to do:

| `next.step` | What to do |
|-|-|
| `question` | Answer it. `amount_mm` is how much you pinched out or let out. Without it, the publisher's usual amount is used. To leave a symptom untreated, send `"tolerate": true` |
| `try_on` | An untried alteration could cure that symptom. Make the changes in `untried_mm`, and report a try-on |
| `change_size` | The remedy would pass the publisher's limit. Start over in the size in `next.suggestion`, or undo the answer and settle for less |
| `done` | Read the alteration list and the fabric estimate |

## Paper alterations
The tunic's bust and hips follow the sewist's measurements, so its paper is altered before anything
is cut. What its try-ons teach can be kept in another size.
```sh
P=/patterns/$(api /patterns --json @examples/tunic.json | field id)
F=/fittings/$(api $P/fittings --json '{"body_mm": {"bust": 870, "waist": 700, "hip": 1042}}' | field id)

api $F | field paper_mm  # {'hip width': 31}, in size 12
api $F/alterations       # Make these, and then cut the trial garment.

api $F/answers --json '{"symptom": "wide shoulders", "present": true, "amount_mm": 10}'
api $F/size --json '{"size": "14", "keep": true}' | field paper_mm
# {'shoulder width': -13, 'bust fullness': -13, 'hip width': 18}
```
The shoulders were learned, so they keep their fit in size 14. The other two go by the measurements.
NOTES.md has the exact rules. Every reply that has `next` also has these maps, by name and without
zeros:

| Field | |
|-|-|
| `paper_mm` | What was made before this garment was cut. The running totals start from it, and it counts as tried. A correction doesn't change it |
| `beyond_limits_mm` | The leftovers: what's needed beyond each limit, with its sign. One ends when a symptom that its alteration remedies is absent, tolerated or treated |
| `unmatched_mm` | The body's difference from this size, in each measurement that no alteration follows and that's outside its tolerance. Nothing on the paper allows for these |

While there's a leftover, the reply also has a top-level `suggestion` if another size would leave
less. Its `still_beyond_limits_mm` is what that size would leave, if it's taken with `keep`.

## Correcting a measurement
A figure can be corrected at any step. The size, the try-on number and the answers stay.
```sh
F=/fittings/$(api $P/fittings --json '{"body_mm": {"bust": 870, "waist": 700, "hip": 1002}}' | field id)
api $F/answers --json '{"symptom": "wide shoulders", "present": true, "amount_mm": 10}'

api $F/measurements --json '{"body_mm": {"hip": 1042}}' | field untried_mm
# {'hip width': 10, 'shoulder width': -10}
api $F/alterations  # Hip width was 21, and is now 31.
```
The trial garment was cut with 21, so the other 10 are untried, and tight hips would wait for a
try-on. If you hadn't cut it yet, cut it from the new list and report a try-on. An alteration that's
already learned stays as it is, since the garment knows better than the tape.

## Routes
All lengths are whole millimeters. All routes but `/join`, `/login` and `/healthz` need a token.
Send an `idempotency-key` header with a write that you may retry. Without one, a repeated try-on
counts as another, and so whatever was altered in between counts as tried.

| Route | Body or query | |
|-|-|-|
| `POST /join`, `/login` | `name`, `password` | Get a token |
| `POST /logout`, `DELETE /me` | | End the session, or the account and its data |
| `POST /patterns` | A pattern | Publish it |
| `GET /patterns`, `/fittings` | `from`, `limit` | List the catalog, or your fittings |
| `GET`, `DELETE /patterns/:id` | | Read a pattern, or withdraw your own |
| `POST /patterns/:id/fittings` | `body_mm` | Start a fitting |
| `GET`, `DELETE /fittings/:id` | | See where it stands, or delete it |
| `POST /fittings/:id/answers` | `symptom`, `present`, `amount_mm`, `tolerate` | Answer the current question |
| `POST /fittings/:id/undo` | `symptom` | Take back this try-on's last answer |
| `POST /fittings/:id/try-ons` | | Say that you've altered the garment and put it on again |
| `POST /fittings/:id/size` | `size`, `keep` | Start over in another size. Unless `keep` is true, all that was learned is forgotten |
| `POST /fittings/:id/measurements` | `body_mm` | Correct the measurements that it names, and leave the others |
| `GET /fittings/:id/alterations` | | Each piece's alterations and edge lengths, counted from the pattern as printed |
| `GET /fittings/:id/fabric` | `width_mm`, or 1150 | The length to buy, and a cutting layout |

## Entering a pattern
See examples/blouse.json or tunic.json, or sash.json for a very small one. A mistake gets a 400 that
names its field. Every list of millimeters has one value for each size.
- `sizes` go from smallest to largest.
- `measurements` is the size chart. A row's `weight` is how much it counts in picking a size.
  Unless that's 0 and no alteration follows the row, no value may be smaller than the one before it,
  and the 400 names the first that is. Equal values are allowed. The lists for pieces, edges, ease
  and grading may run in any order. A body within a row's `tolerance_mm` of a value, or 25 if that's
  left out, counts as not differing from it.
- `pieces` have a width and a length with seam allowances, a number to `cut`, and `on_fold`.
- `edges` are stretches of stitching line between corners or notches. Each `runs` `across` or `down`.
- `seams` each join two edges. `edge` is longer than the one it `joins` by `ease_mm`.
- `alterations` have `instructions` and limits. `edge_percent`, `width_percent` and `length_percent`
  say how much of the amount an edge or a piece gains. Name one side of a seam, and every edge joined
  to it follows. `graded_mm` is how much of the alteration each size already has. With
  `"follows": {"measurement": "hip", "percent": 25}`, it needs that much of the body's difference
  from the chart, until a try-on shows better.
- `symptoms` have a `question`, a `remedy`, and a `usual_mm` that's negative to take away.
  `also_cured_by` names other alterations that could explain one, when `adding`, `removing` or
  `either`. A `zone` is shoulders, neck, back, bust, arms, waist, hips, crotch, legs or hem.

Edges can curve, so a `width_percent` or `length_percent` isn't refused for disagreeing with the
piece's edges. But if one would take millimeters from a piece while the alteration adds some to any
of its edges in that direction, the fabric estimate sets it aside, and the piece gains all that
those edges do. **Every other percentage is trusted, even one that's 0 or less than an edge's,** so
one that's too small can still have a sewist buy too little fabric.

## What's proved, and what's tested
These follow the rules in NOTES.md, by their numbers. The proofs are about calls that return, and
they stop at the record that a reply is made from. It's only tested that each route passes on what
it was sent, saves the changed fitting, and sends that record as JSON.

A pattern's fittings share one stored copy of it. It's proved that a fitting which is saved, and then
opened with the same pattern, is just what it was. It's checked on every change that the copy stays
as it is for as long as it has fittings, and no longer, and on every opening that the fitting's size
and totals suit the copy. It's only tested that the routes pair each fitting with the right one.

It's proved that when a fitting starts, and after every step, each unlearned alteration that follows
a measurement has just what the present figures call for, made or left over. The proofs of 2, 8 and
14 rely on that. For a fitting that was saved before corrections, it was only checked by hand.

| | Proved | Only tested |
|-|-|-|
| 1. Seams | The alteration list has every piece, and each of its edges once. The lengths that it gives for a seam's edges differ by exactly its ease. An edge changes by its rounded share of each alteration that names it, or an edge grouped with it. The list names the fitting's size, and has the publisher's instructions for just the alterations whose totals aren't 0 | That edges are grouped only if seams join them, and that a pattern is refused if it gives a group two percentages. The entries that break a piece's changes down by alteration |
| 2. Untried cures | Asking to treat a symptom alters nothing, and calls for a try-on, just when its remedy or a cure that the publisher lists for it is untried. The reply names those. Whatever a treatment or a correction changes is untried until it's taken back, or there's a try-on or a change of size. Those leave nothing untried, except that a try-on applies a correction that a passed limit held back. No other answer changes an alteration, and an undo changes only its own answer's remedy | The reply's list of answers, and its number of try-ons |
| 3. Limits | No alteration's total is ever outside the publisher's limits. A remedy that needn't wait is made if it's within them, and otherwise the reply prompts another size, with the total needed and the limit that it passes. A fitting starts in the size that leaves the least of its measured needs beyond the limits, and in the nearest of those | That a body has just the chart's measurements, and that a change to any other size is accepted |
| 4. Order | Every symptom that was entered is kept, sorted by zone. An answer is accepted just for the next one, unless a try-on or another size is called for. A fitting is done only when all are answered | The order of the zones, and the publisher's order within one |
| 5. Fabric | Each piece is in the layout as often as it's cut, at its altered width and length, and opened out if it's on the fold. Every row has room for its pieces, and the length to buy is the rows' total, rounded up to 100 mm. An estimate is refused just if a piece is too wide. In a direction for which the publisher gives a piece no percentage, it never shrinks, or gains less than one of its edges that run that way. Whatever its percentage, no alteration makes a piece smaller in a direction in which it lengthens one of its edges. A percentage that would do that is set aside for all that those edges gain, and any other is used as it is | That no piece or edge can shrink to nothing, that no other breaks between rows would take less, and the unaltered length |
| 6. Privacy | A fitting is read and changed only for its owner, trusting sign-in and the store. Looking one up by its id gives the same fitting or refusal whatever happens to other members', given that the pattern's copy stays as it is | That it outlasts its pattern, and that no list or other reply shows that it exists |
| 7. Suggested size | An alteration is learned from when a symptom of it is denied, tolerated or treated, through every try-on, until that answer is undone or the size is changed without `keep`. It counts at its total plus any leftover, and the one that's past its limit at the amount needed. Any other counts at its share of the body's difference, if it follows a measurement. The reply's size leaves the least of that beyond the limits, with ties as in NOTES.md, and its millimeters are what's left. At a limit, or while there's a leftover, there's no suggestion just if no size does better | That no two sizes have the same name, and what counts as learned in a fitting that was saved before paper alterations |
| 8. Undo | Any answer can be undone straight away, and the fitting then equals what it was before, with the same alterations on record and the same ones learned and left over | Undoing several answers in a row |
| 9. Size chart | No route can add a pattern to the catalog if a measurement that's followed, or whose weight isn't 0, falls from one size to the next. The check for that refuses no other chart | The 400's field and message, and that a pattern which was published with a falling row can still be read, fitted and withdrawn |
| 10. Keeping | After a change of size with `keep`, just the same alterations are learned, and each one's need plus the size's `graded_mm` is what it was. Without `keep`, none is learned | |
| 11. Taking a suggestion | After a change of size with `keep`, the leftovers, ignoring signs, add up to the figure that a suggestion of that size gives. The reply lists just the leftovers | That the suggestion's name leads to that size |
| 12. Paper | When a fitting starts or changes size, each need is split into what's on paper and a leftover, and there's a leftover only at the limit on its side. The totals are then just what's on paper, and nothing is untried, so the proofs of 1, 2, 3 and 5 cover it. An undo goes back only to what was tried or cut, or what a corrected figure calls for. The reply's `paper_mm` is what was made, until the size changes, and its `unmatched_mm` is just the differences that nothing follows | That an alteration can follow only a measurement in the chart, and that a saved pattern follows none |
| 13. Correcting | A correction is accepted just if it names a measurement, and none outside the chart. It replaces just those figures, and one that's refused changes nothing. The size, the try-on number and the answers stay. Just the same alterations are learned, and each keeps its total, its leftover and its need. One that follows no measurement stays too | The range of a figure, the 400's field, the reply's `measurements`, and that sending the same figures changes nothing |
| 14. Putting back | After a correction, and another that restores the figures, the size and every alteration's total are what they were | That the list then reads the same, in the same order |

The tests compare whole fittings of generated patterns with a slow model: the starting size, the
paper, corrections, each next step, the alteration list and the fabric. They also simulate crashes
and races, and put patterns of the largest size through the built server, with a member's whole quota
of fittings. Quotas, and who may publish or withdraw a pattern, are checked on every change.

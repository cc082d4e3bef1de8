# Fitting a Sewing Pattern

This is an HTTP service that helps a home sewist make a sewing pattern fit. A sewist first sews the
pattern in cheap cloth, but the wrinkles in that trial garment are hard to read.

Here, a pattern's publisher enters its sizes, pieces and seams, and a remedy for each symptom, such
as a tight back. The service picks a starting size from your measurements, and asks about your trial
garment from the shoulders down. It calls for another try-on when one change could explain another
symptom. You end with a list of alterations for each piece, and a revised fabric estimate.

## Running it
    stet build
    tmp/main

It listens on 127.0.0.1:8080 and saves in data/. The settings `HOST`, `PORT` and `DATA` change
those. Anyone who can reach it may join, so read "Memory" before you open it to others.

## One fitting, from start to finish
Run these in a second shell, from the project's folder. They need curl and Python 3. A comment shows
what the command above it prints. All lengths are whole millimeters.

**1. Join, and publish the sample tunic.** `api` calls the service as you, and `field` picks one
field out of a reply.
```sh
field() { python3 -c "import json, sys; print(json.load(sys.stdin)['$1'])"; }
api() { route=$1; shift; curl -s -w '\n' -H "Authorization: Bearer $TOKEN" "127.0.0.1:8080$route" "$@"; }

TOKEN=$(curl -s 127.0.0.1:8080/join --json '{"name": "ann", "password": "a long password"}' | field token)
P=/patterns/$(api /patterns --json @examples/tunic.json | field id)
```

**2. Start a fitting with your measurements.**
```sh
F=/fittings/$(api $P/fittings --json '{"body_mm": {"bust": 870, "waist": 700, "hip": 1042}}' | field id)
api $F | field size
# 12
api $F | field paper_mm
# {'hip width': 31}
```
Your hips are larger than size 12's, so add 31 mm of hip width to the paper pattern. Then cut the
trial garment, and put it on.

**3. Answer the questions.** Each reply's `next` says what to do now. Suppose that the shoulders
need 8 mm more, and that the back is tight.
```sh
api $F/answers --json '{"symptom": "wide shoulders", "present": false}' | field next
# {'step': 'question', 'symptom': 'narrow shoulders', 'zone': 'shoulders', 'question': 'Is the top of the sleeve pulled up onto your shoulder?'}
api $F/answers --json '{"symptom": "narrow shoulders", "present": true, "amount_mm": 8}' | field untried_mm
# {'shoulder width': 8}
api $F/answers --json '{"symptom": "tight back", "present": true}' | field next
# {'step': 'try_on', 'symptom': 'tight back', 'could_be_cured_by': ['shoulder width']}
```

**4. Try it on again.** Wider shoulders may cure the back, so widen them, put the garment on, and
report that. The questions start again from the top. This time, only the hem is wrong.
```sh
api $F/try-ons -X POST | field try_on
# 2
for symptom in "wide shoulders" "narrow shoulders" "tight back" "tight bust" "tight sleeve" "tight hips"; do
  api $F/answers --json "{\"symptom\": \"$symptom\", \"present\": false}" > /dev/null
done
api $F/answers --json '{"symptom": "short hem", "present": true, "amount_mm": 30}' | field next
# {'step': 'done'}
```

**5. Read the results.** The first has each piece's alterations and new edge lengths. The second is
how much fabric to buy, if it's 1400 mm wide.
```sh
api $F/alterations | python3 -m json.tool
api "$F/fabric?width_mm=1400" | field length_mm
# 1000
```

## How a fitting works
These words are used in the rest of this page, and NOTES.md has their exact rules.
- An **alteration** is one way to change the pattern, such as hip width. The publisher gives it a
  **limit** in each direction, and may have it **follow** one of your measurements.
- You can **deny** a symptom, **tolerate** it or ask to **treat** it. The alteration that treats it
  is its **remedy**.
- A change is **untried** if the garment didn't have it when it was cut or last tried on.
- An alteration is **learned** when the garment has shown what it needs. That's once you've denied,
  tolerated or treated a symptom that it remedies, or while it's the one past its limit. An answer
  teaches nothing while its remedy has an untried correction, as "Correcting a measurement"
  explains.
- An alteration's **need** is what you've learned, or else what your measurements call for.
- A **leftover** is the part of a need that a limit keeps from being made.

Each step's reply has the fitting's size, and `next.step` says what to do.

| `next.step` | What to do |
|-|-|
| `question` | Answer it. `amount_mm` is how much you pinched out or let out. Without it, the publisher's usual amount is used. To leave a symptom untreated, send `"tolerate": true`. |
| `try_on` | An untried alteration could cure that symptom. Make the changes in `untried_mm`, and report a try-on. |
| `change_size` | The remedy would pass the publisher's limit. Start over in the size in `next.suggestion`, once you've read its `unmatched_mm`, or undo the answer and settle for less. |
| `done` | Read the alteration list and the fabric estimate. |

The reply also has these maps, by name and without zeros.

| Field | What it holds |
|-|-|
| `untried_mm` | It has the changes that are untried. |
| `paper_mm` | It has what was made on the paper before this garment was cut. Each alteration's running total starts from it, and it counts as tried. A correction doesn't change it. |
| `beyond_limits_mm` | It has the leftovers, each with its sign. |
| `unmatched_mm` | It has your body's difference from this size, in each measurement that no alteration follows and that's outside its tolerance. Nothing on the paper allows for these. |

### Changing size
What you've learned is kept in another size, unless you send `"keep": false`. Here the shoulders are
learned, so they keep their fit in size 14. The other two alterations go by the measurements.
```sh
F=/fittings/$(api $P/fittings --json '{"body_mm": {"bust": 870, "waist": 700, "hip": 1042}}' | field id)
api $F/answers --json '{"symptom": "wide shoulders", "present": true, "amount_mm": 10}' > /dev/null
api $F/size --json '{"size": "14"}' | field paper_mm
# {'shoulder width': -13, 'bust fullness': -13, 'hip width': 18}
```
While there's a leftover, the reply has a top-level `suggestion` if another size would leave less.
Its `still_beyond_limits_mm` is what that size would leave, unless `keep` is false.

Every suggestion, there or in `next`, also has the `unmatched_mm` that you'd have in its size.
**The choice of a suggested size ignores those measurements, so read them before you take it.** If
you're exactly size 16 in the sample blouse, wide shoulders of 22 suggest size 10 with 0 beyond, and
only its `unmatched_mm` says that the bust and hip would be 140 too small.

### Correcting a measurement
You can correct a figure at any step. The size and the try-on number stay, and so does every answer
but one that's left waiting for nothing. Here the hip was entered as 1002, and should be 1042.
```sh
F=/fittings/$(api $P/fittings --json '{"body_mm": {"bust": 870, "waist": 700, "hip": 1002}}' | field id)
api $F/measurements --json '{"body_mm": {"hip": 1042}}' | field untried_mm
# {'hip width': 10}
```
Hip width was 21, and is now 31. The trial garment was cut with 21, so the other 10 are untried, and
tight hips would wait for a try-on. If you hadn't cut it yet, cut it from the new list and report a
try-on. An alteration that's already learned stays as it is, since the garment knows better than the
tape.

If you deny or tolerate tight hips while those 10 are untried, the questions go on, but that answer
never teaches anything. Hip width still goes by your latest figure, so a slip can be put right. If
tight hips are waiting when you put 1002 back, there's nothing left to try, so you're asked again.

## Routes
All routes but `/join`, `/login` and `/healthz` need a token.
Send an `idempotency-key` header with a write that you may retry. Without one, a repeated try-on
counts as another, and so whatever was altered in between counts as tried.
The fabric estimate and the lists of patterns and fittings refuse a query name that they don't take,
with a 400 whose `field` is that name.

| Route | Body or query | |
|-|-|-|
| `POST /join`, `/login` | `name`, `password` | Get a token |
| `POST /logout`, `DELETE /me` | | End the session, or the account and its data |
| `POST /patterns` | A pattern | Publish it |
| `GET /patterns`, `/fittings` | `from`, `limit` | List the catalog, or your fittings |
| `GET`, `DELETE /patterns/:id` | | Read a pattern, or withdraw your own |
| `POST /patterns/:id/fittings` | `body_mm` | Start a fitting |
| `GET`, `DELETE /fittings/:id` | | See where it stands, or delete it |
| `POST /fittings/:id/answers` | `symptom`, `present`, `amount_mm`, `tolerate` | Answer the current question |
| `POST /fittings/:id/undo` | `symptom` | Take back this try-on's last answer |
| `POST /fittings/:id/try-ons` | | Say that you've altered the garment and put it on again |
| `POST /fittings/:id/size` | `size`, `keep` | Start over in another size. `keep` is true if it's left out. If it's false, all that was learned is forgotten |
| `POST /fittings/:id/measurements` | `body_mm` | Correct the measurements that it names, and leave the others |
| `GET /fittings/:id/alterations` | | Each piece's alterations and edge lengths, counted from the pattern as printed |
| `GET /fittings/:id/fabric` | `width_mm`, or 1150 | The length to buy, and a cutting layout |

## Entering a pattern
See examples/blouse.json or tunic.json, or sash.json for a very small one. A mistake gets a 400 that
names its field. Every list of millimeters has one value for each size.
- `sizes` go from smallest to largest.
- `measurements` is the size chart. A row's `weight` is how much it counts in picking a size.
  Unless that's 0 and no alteration follows the row, no value may be smaller than the one before it,
  and the 400 names the first that is. Equal values are allowed. The lists for pieces, edges, ease
  and grading may run in any order. A body within a row's `tolerance_mm` of a value, or 25 if that's
  left out, counts as not differing from it.
- `pieces` have a width and a length with seam allowances, a number to `cut`, and `on_fold`.
- `edges` are stretches of stitching line between corners or notches. Each `runs` `across` or
  `down`.
- `seams` each join two edges. `edge` is longer than the one it `joins` by `ease_mm`.
- `alterations` have `instructions` and limits. `edge_percent`, `width_percent` and `length_percent`
  say how much of the amount an edge or a piece gains. Name one side of a seam, and every edge
  joined to it follows. `graded_mm` is how much of the alteration each size already has. With
  `"follows": {"measurement": "hip", "percent": 25}`, it needs that much of the body's difference
  from the chart, until a try-on shows better.
- `symptoms` have a `question`, a `remedy`, and a `usual_mm` that's negative to take away.
  `also_cured_by` names other alterations that could explain one, when `adding`, `removing` or
  `either`. A `zone` is shoulders, neck, back, bust, arms, waist, hips, crotch, legs or hem.

Edges can curve, so a `width_percent` or `length_percent` isn't refused for disagreeing with the
piece's edges. But if one would take millimeters from a piece while the alteration adds some to any
of its edges in that direction, the fabric estimate sets it aside, and the piece gains all that
those edges do. **Every other percentage is trusted, even one that's 0 or less than an edge's,** so
one that's too small can still have a sewist buy too little fabric.

## Limits to know about
- **A try-on at a limit forgets the amount needed,** and can't be undone. So when you're prompted to
  change size, do that before you report a try-on.
- **The alteration list doesn't give a piece's own change in width or length.** It gives each
  alteration's amount and each edge's change, and leaves the rest to the publisher's instructions.
- **The fabric estimate is generous, and can refuse fabric that's wide enough.** Where the publisher
  gives no `width_percent`, it adds up what all of a piece's edges gain across. So a skirt whose
  waist and hem are both let out by 30 counts as 60 wider.
- **Names can look alike.** A publisher is shown only by name, and an "ann" with a Cyrillic first
  letter is a different member.
- **A password can't be changed or reset.** If you forget yours, you lose your fittings when your
  session ends, 30 days after you logged in.

### Memory
**Anyone who can reach the service may join, and fill its memory.** Publishing needs no approval and
has no quota in bytes. One member's 500 large patterns were measured at 1.0 GB, and at 1.3 GB with
200 fittings. That isn't an upper bound, and the replies that are kept for a day for retries add to
it. So limit who can reach the service, if you can't trust everyone.

Once three quarters of its memory is in use, every member's writes that add data get a 507 and save
nothing. That includes publishing, starting a fitting and answering, and joining or logging in can
fail too. Nothing that's saved is lost. Members who are signed in can still delete, and most reads
still work, but a very large alteration list can get a 503.

The log warns of it, but `/healthz` may still say `ok`. A restart alone doesn't help. The data's
owners have to delete some, or you have to give the service more memory, as with `STET_MEMORY=2G`.
Without that setting, its limit is the container's or the machine's memory.

## What's proved, and what's only tested
A proof covers every input, and a test covers only the cases that it tries. The numbers below are
those of the rules in NOTES.md.

Everything below is proved, unless it's marked otherwise. These gaps apply to all of it:
- The proofs cover calls that return, and stop at the record that a reply is made from. It's only
  tested that a route passes on what you sent, uses the right pattern, saves the result and sends
  it.
- It's only tested that a valid pattern, starting body or change of size is accepted. Apart from
  rule 9, it's also only tested that a pattern or a starting body with a mistake in it is refused.
- Some parts of the replies are only tested: `answers`, `try_on`, `measurements`, each piece's
  `alterations` (with the `amount_mm` to alter by), `unaltered_length_mm`, and the wording of a 400.
- The service can't see your garment. A try-on that you report counts everything so far as tried.

### 1. Joined edges keep their ease
- Edges that join differ by exactly their ease.
- An edge changes by its rounded share of each alteration that reaches it.
- The alteration list is for your size. It has every piece, each edge once, and the instructions for
  just the alterations that aren't 0.
- *Only tested:* an alteration reaches no edge but those that it names and those joined to them.

### 2. A symptom waits for its untried cures
- A symptom that you ask to treat waits for a try-on just when its remedy, or a cure that the
  publisher lists, is untried. The reply names those.
- After any step that's accepted, you're waiting only if something untried could cure that symptom.
- What a treatment or a correction changes stays untried until you take it back, report a try-on or
  change size.
- A try-on leaves nothing untried, except a correction that was held back while its alteration was
  past a limit.
- An answer that isn't treated alters nothing.

### 3. No limit is passed
- No alteration's total is ever outside the publisher's limits.
- A remedy that needn't wait is made if it's within them. If it isn't, you're prompted to change
  size, and told the total needed and the limit.
- You start in the size that leaves the least beyond the limits, and in the nearest to your body if
  several tie.

### 4. The questions go in order
- Every symptom is asked, zone by zone, and you're done only when all are answered.
- You can answer just the next one, and not while a try-on or another size is called for.
- *Only tested:* the zones run from the shoulders down, and keep the publisher's order within each.

### 5. The fabric has room for the pieces
- The layout has each piece as often as it's cut, at its altered size, and opened out if it's on the
  fold. **A publisher's percentage that's too small can still leave the fabric short,** as "Entering
  a pattern" explains.
- Every row has room for its pieces, and you buy the rows' total, rounded up to 100 mm.
- An estimate is refused just if a piece is too wide.
- No alteration shrinks a piece in a direction in which it lengthens one of its edges.
- If no alteration gives a piece a percentage for a direction, the piece gains at least as much that
  way as any of its edges, and never shrinks.
- *Only tested:* no piece or edge can shrink to nothing, and no other breaks between rows would take
  less fabric.

### 6. Your fitting is private
- Only you can read or change your fitting. The proof trusts sign-in and the store.
- Looking one up gives the same result whatever happens to other members' fittings.
- *Only tested:* it outlasts its pattern, and no list or other reply shows that it exists.

### 7. A suggestion goes by what you've learned
- The suggested size leaves the least of your needs beyond the limits, with ties as in NOTES.md, and
  the reply says how much that is.
- At a limit, or while there's a leftover, you get a suggestion just if another size does better.
- A symptom that you denied, tolerated or treated, with no correction to its remedy untried, counts
  through every try-on, until you undo that or change size with `"keep": false`.
- No step makes an alteration learned while it has an untried correction, and no step but an answer
  makes one learned at all. So an answer that taught nothing never comes to count.

### 8. An answer can be undone
- Any answer can be undone straight away, and the fitting is then just as it was.
- An undo changes no alteration but that answer's remedy, and that only to what was tried or cut, or
  to what a corrected figure calls for.
- *Only tested:* the whole fitting is restored after several undos in a row.

### 9. A size chart doesn't fall
- A pattern can't be published if a measurement that's followed, or whose weight isn't 0, falls from
  one size to the next. That check refuses no other chart.

### 10. A change of size keeps what you've learned
- With `keep`, just the same alterations are learned afterward, and each one's need shifts by
  exactly the grading between the two sizes.
- With `"keep": false`, none is learned.
- *Only tested:* leaving `keep` out means true.

### 11. A suggestion says what you'd get
- If you take a suggested size with `keep`, your leftovers, ignoring signs, add up to what the
  suggestion said. `beyond_limits_mm` lists just those leftovers.
- With or without `keep`, the reply then has just the `unmatched_mm` that the suggestion had.
- *Only tested:* no two sizes share a name, so that the suggested name leads to that size.

### 12. The paper is altered before you cut
- When you start or change size, each need is made on the paper as far as its limit allows, and the
  rest is a leftover.
- Nothing is then untried, and rules 1, 2, 3 and 5 cover these alterations too.
- `paper_mm` shows what was made until the size changes, and `unmatched_mm` shows just the
  differences that no alteration follows.

### 13. A correction keeps what you've learned
- A correction replaces just the figures that it names. It's refused, and changes nothing, if it
  names none, or one that isn't in the chart.
- Your size and try-on number stay, and so does every alteration that's learned or follows no
  measurement. The others go by the new figures.
- An answer is taken back just if it's waiting and is left with no untried cure.
- If you correct figures and put them back **with no other step in between,** your size and every
  alteration's total are what they were.
- *Only tested:* the list then reads the same, in the same order. A figure out of range is refused,
  and sending the same figures changes nothing else.

### Saved data
- A fitting that's saved, and then opened with the same pattern, is just what it was.
- *Checked on every change, and not proved:* the one stored copy that a pattern's fittings share
  stays as it is while it has fittings, and is kept no longer. Quotas, and who may publish or
  withdraw a pattern, are checked in the same way.
- *Only tested:* what counts as learned in a fitting that an earlier build saved. A pattern that was
  published with a falling row can still be used, and one from before paper alterations follows no
  measurement.
- Rules 2 and 7 are about each new step. A fitting that an earlier build saved keeps whatever it had
  learned, and if it was waiting for nothing, it stays so until its next step.
- Rules 2 and 8, and putting a figure back, assume that a fitting's unlearned alterations match your
  measurements. That's proved of newer fittings, and was *only checked by hand* for those that were
  saved before corrections.

### The tests
The tests compare whole fittings of generated patterns with a slow model: the starting size, the
paper, corrections, each next step, the alteration list and the fabric. They also simulate crashes
and races, and put patterns of the largest size through the built server, with a member's whole
quota of fittings.

// These tests run the real server on a simulated network, disk and clock.
import json
import tasks
import server/access_test { Customer }
import server/request_search
import server/scenarios { Reply, TestClient, anonymous, day, kill, start, wait }
import server/two_worlds
import ./clients {
  answer, as_ann, blamed, correct, deny, fit, log_in, new_blouse, new_tunic, path_of, publish,
  report, sign_up, start_afresh_in, start_fitting, try_on, undo, with_server,
}
import ./design { Follows, Length, Measurement, Weight }
import ./samples { blouse_json, body }

test "a member publishes a pattern, and is told where a bad one is wrong" with scenarios {
  as_ann(ann => {
    published = ann.post("/patterns", blouse_json())
    expect published.status() == 201 and published.text_at("publisher") == "ann"
    expect anonymous().post("/patterns", blouse_json()).status() == 401

    refused = ann.post("/patterns", blouse_json().replace("[830, 870, ", "["))
    expect blamed(refused) == "measurements.bust.body_mm"
    expect refused.contains("must have one value for each size")

    // A name that's entered twice mustn't silently replace the first.
    expect ann.post("/patterns", blouse_json().replace(`"hip":`, `"waist":`)).status() == 400
  })
}

test "a pattern isn't published if a measurement that picks the size falls" with scenarios {
  backward_sash =
    samples.sash_json().replace(`["S", "L"]`, `["L", "S"]`).replace("[700, 900]", "[900, 700]")
  (entered, field) = each(
    (blouse_json().replace("870, 920,", "870, 92,"), "measurements.bust.body_mm[2]"),
    (backward_sash, "measurements.waist.body_mm[1]"),
  )

  as_ann(ann => {
    refused = ann.post("/patterns", entered)
    expect blamed(refused) == field
    expect refused.text_at("message").contains("sizes go from smallest to largest")
    expect ann.get("/patterns").int_at("patterns.size") == 0
  })
}

test "a measurement may be equal in two sizes, and may fall if it has no weight" with scenarios {
  as_ann(ann => {
    for (row, weight) in [("[640,670,670,760]", 1), ("[640,670,660,760]", 0)] {
      entered = blouse_json().replace("[640, 670, 710, 760]", "{row}, \"weight\": {weight}")
      published = ann.post("/patterns", entered)
      expect published.status() == 201
      shown = ann.get("/patterns/{published.text_at("id")}")
      expect shown.json_at("pattern.measurements.waist.body_mm") == row
    }
  })
}

test "the lists for pieces, edges, ease and grading may fall" with scenarios {
  var design = samples.blouse().design
  for _, edit piece in design.pieces {
    piece.width_mm.reverse()
    piece.length_mm.reverse()
  }

  for _, edit edge in design.edges { edge.length_mm.reverse() }
  for edit seam in design.seams { seam.ease_mm.reverse() }
  for _, edit alteration in design.alterations { alteration.graded_mm.reverse() }
  as_ann(ann => {
    expect ann.post("/patterns", json.encode(design)).status() == 201
  })
}

// There are few girths, so that a row often stays level.
type Girth = Int where 800 <= it <= 802

data ChartRow { girths: [Girth; 4], weight: Weight, is_followed: Bool }

test "a chart is refused just if a weighted or followed row falls, and the reply says where" (
  waist: ChartRow,
  hip: ChartRow,
) with scenarios {
  var design = samples.blouse().design, faults = List<Text>()
  for (name, row, follower) in [("waist", waist, "back width"), ("hip", hip, "body length")] {
    body_mm = List<Length>.filled_by(4, size => row.girths[size])
    design.measurements[name] = Measurement { body_mm, weight: row.weight }
    if row.is_followed {
      design.alterations[follower].follows = Follows { measurement: name, percent: 0 }
    }

    picks_size = row.weight > 0 or row.is_followed
    falls = [1, 2, 3].filter(size => picks_size and row.girths[size - 1] > row.girths[size])
    if falls.first() is some(size) { faults.push("measurements.{name}.body_mm[{size}]") }
  }

  as_ann(ann => {
    reply = ann.post("/patterns", json.encode(design))
    if faults.is_empty() {
      expect reply.status() == 201
    } else {
      expect reply.status() == 400 and faults.has(reply.text_at("field"))
    }
  })
}

test "every member can browse the catalog, but only a publisher withdraws a pattern"
    with scenarios {
  as_ann(ann => {
    pat = sign_up("pat")
    (first, second) = (publish(pat, blouse_json()), publish(pat, blouse_json()))
    page = ann.get("/patterns?limit=1")
    expect page.text_at("patterns.0.id") == first
    expect ann.get("/patterns?from={page.text_at("next")}").text_at("patterns.0.id") == second
    expect ann.get("/patterns/{first}").int_at("pattern.measurements.bust.body_mm.1") == 870

    expect ann.delete("/patterns/{first}").status() == 403
    expect pat.delete("/patterns/{first}").status() == 204
    expect ann.get("/patterns/{first}").status() == 404
  })
}

test "a fitting starts in the nearest size, and is its sewist's alone" with scenarios {
  as_ann(ann => {
    pat = sign_up("pat")
    blouse = publish(pat, blouse_json())
    refused = ann.post("/patterns/{blouse}/fittings", `{"body_mm": {"bust": 880, "hip": 930}}`)
    expect blamed(refused) == "body_mm.waist"

    fitting = path_of(start_fitting(ann, blouse))
    expect ann.get(fitting).text_at("size") == "12"
    expect ann.get(fitting).json_at("measurements.1")
      == `{"name":"waist","body_mm":700,"chart_mm":670}`
    listed = ann.get("/fittings")
    expect listed.int_at("fittings.size") == 1 and listed.text_at("fittings.0.size") == "12"
    expect listed.text_at("fittings.0.pattern") == "Short-sleeved blouse"
    expect "/fittings/{listed.text_at("fittings.0.id")}" == fitting
    expect pat.get(fitting).status() == 404 and pat.delete(fitting).status() == 404
    expect ann.delete(fitting).status() == 204 and ann.get(fitting).status() == 404
  })
}

test "a fitting outlasts its pattern, its publisher and a crash" with scenarios {
  as_ann(ann => {
    pat = sign_up("pat")
    blouse = publish(pat, blouse_json())
    fitting = path_of(start_fitting(ann, blouse))
    before = ann.get(fitting).body
    expect pat.delete("/patterns/{blouse}").status() == 204 and pat.delete("/me").status() == 204

    kill()
    start([])
    expect ann.get(fitting).body == before
  })
}

test "a try-on is called for when one change could explain another symptom" with scenarios {
  as_ann(ann => {
    fitting = new_blouse(ann)
    expect ann.get(fitting).text_at("next.symptom") == "wide shoulders"
    expect answer(ann, fitting, "tight back", true).text_at("error") == "out_of_order"

    deny(ann, fitting, ["wide shoulders"])
    widened = answer(ann, fitting, "narrow shoulders", true)
    expect widened.json_at("untried_mm") == `{"shoulder width":10}`
    expect answer(ann, fitting, "tight back", true).json_at("next")
      == `{"step":"try_on","symptom":"tight back","could_be_cured_by":["shoulder width"]}`
    expect answer(ann, fitting, "tight bust", true).status() == 409

    tried = ann.post("{fitting}/try-ons", "")
    expect tried.int_at("try_on") == 2 and tried.json_at("untried_mm") == `{}`
    deny(ann, fitting, ["wide shoulders", "narrow shoulders"])
    expect answer(ann, fitting, "tight back", true).text_at("answers.2.outcome") == "treated"
  })
}

test "a change beyond the limit prompts another size" with scenarios {
  as_ann(ann => {
    fitting = new_blouse(ann)
    deny(ann, fitting, ["wide shoulders", "narrow shoulders"])
    prompt = ann.post("{fitting}/answers", `{"symptom":"tight back","present":true,"amount_mm":25}`)
    expect prompt.text_at("next.step") == "change_size" and prompt.json_at("untried_mm") == `{}`
    expect prompt.int_at("next.needed_mm") == 25 and prompt.int_at("next.limit_mm") == 20
    expect prompt.json_at("next.suggestion")
      == `{"size":"14","still_beyond_limits_mm":0,"unmatched_mm":{"bust":-40,"hip":-40}}`

    expect ann.post("{fitting}/size", `{"size":"13"}`).status() == 400
    expect ann.post("{fitting}/size", `{"size":"12"}`).text_at("error") == "same_size"
    restarted = ann.post("{fitting}/size", `{"size":"14"}`)
    expect restarted.text_at("size") == "14" and restarted.int_at("answers.size") == 0
  })
}

test "when no size would help, the sewist can undo and settle for the limit" with scenarios {
  as_ann(ann => {
    fitting = new_blouse(ann)
    expect ann.post("{fitting}/size", `{"size":"10"}`).status() == 200
    too_wide = `{"symptom":"wide shoulders","present":true,"amount_mm":20}`
    prompt = ann.post("{fitting}/answers", too_wide)
    expect prompt.int_at("next.limit_mm") == -15 and not prompt.contains("suggestion")

    expect ann.post("{fitting}/undo", `{"symptom":"wide shoulders"}`).status() == 200
    settled = ann.post("{fitting}/answers", too_wide.replace("20", "15"))
    expect settled.json_at("untried_mm") == `{"shoulder width":-15}`

    // They're still a little wide at the next try-on, and she needn't deny it to go on.
    _ = ann.post("{fitting}/try-ons", "")
    left = ann.post("{fitting}/answers", too_wide.replace(`"amount_mm":20`, `"tolerate":true`))
    expect left.text_at("answers.0.outcome") == "tolerated" and left.json_at("untried_mm") == `{}`
    expect left.text_at("next.symptom") == "narrow shoulders"
  })
}

const size_10 = body(830, 640, 880)

// Widens the shoulders by 10 mm, and says that the rest fits.
fn answer_full_round(ann: TestClient, fitting: Str) {
  _ = report(ann, fitting, "narrow shoulders")
  deny(ann, fitting, ["tight back", "tight bust", "tight sleeve", "short hem"])
}

// From a prompt at the shoulders' limit: what they need, the suggested size, and what that leaves.
fn advice(prompt: Reply) -> (Int, Text, Int) {
  expect prompt.text_at("next.step") == "change_size" and prompt.int_at("next.limit_mm") == 15
  (
    prompt.int_at("next.needed_mm"),
    prompt.text_at("next.suggestion.size"),
    prompt.int_at("next.suggestion.still_beyond_limits_mm"),
  )
}

test "a suggested size allows for what fitted at an earlier try-on" with scenarios {
  as_ann(ann => {
    fitting = path_of(fit(ann, samples.blouse().design, size_10))
    answer_full_round(ann, fitting)
    try_on(ann, fitting)
    if each(true, false) {
      expect advice(report(ann, fitting, "narrow shoulders")) == (20, "12", 2)
    } else {
      expect advice(report(ann, fitting, "narrow shoulders", 14)) == (24, "12", 6)
    }
  })
}

test "a suggested size allows for what fitted two try-ons and a restart ago" with scenarios {
  as_ann(ann => {
    fitting = path_of(fit(ann, samples.blouse().design, size_10))
    answer_full_round(ann, fitting)
    for _ in 0..2 { try_on(ann, fitting) }

    kill()
    start([])
    expect advice(report(ann, fitting, "narrow shoulders")) == (20, "12", 2)
  })
}

test "a suggested size allows for what was tolerated at an earlier try-on" with scenarios {
  as_ann(ann => {
    fitting = path_of(fit(ann, samples.blouse().design, size_10))
    _ = report(ann, fitting, "narrow shoulders")
    deny(ann, fitting, ["tight back"])
    _ = ann.post("{fitting}/answers", `{"symptom":"tight bust","present":true,"tolerate":true}`)
    try_on(ann, fitting)
    expect advice(report(ann, fitting, "narrow shoulders")) == (20, "12", 2)
  })
}

test "a suggested size ignores answers that were undone" with scenarios {
  as_ann(ann => {
    fitting = path_of(fit(ann, samples.blouse().design, size_10))
    answer_full_round(ann, fitting)
    undo(ann, fitting, ["short hem", "tight sleeve", "tight bust"])
    try_on(ann, fitting)
    expect advice(report(ann, fitting, "narrow shoulders")) == (20, "14", 0)
  })
}

test "a suggested size ignores a symptom that only waited" with scenarios {
  as_ann(ann => {
    fitting = path_of(fit(ann, samples.blouse().design, size_10))
    _ = report(ann, fitting, "narrow shoulders")
    expect answer(ann, fitting, "tight back", true).text_at("next.step") == "try_on"
    try_on(ann, fitting)
    expect advice(report(ann, fitting, "narrow shoulders", 14)) == (24, "16", 0)
  })
}

test "a suggested size ignores what was said before a change of size that kept nothing"
    with scenarios {
  as_ann(ann => {
    fitting = path_of(fit(ann, samples.blouse().design, size_10))
    answer_full_round(ann, fitting)
    try_on(ann, fitting)
    expect start_afresh_in(ann, fitting, "12").status() == 200
    expect start_afresh_in(ann, fitting, "10").status() == 200
    expect advice(report(ann, fitting, "narrow shoulders", 20)) == (20, "14", 0)
  })
}

test "a suggested size allows for an earlier answer whose repeat was undone" with scenarios {
  as_ann(ann => {
    fitting = path_of(fit(ann, samples.blouse().design, size_10))
    answer_full_round(ann, fitting)
    try_on(ann, fitting)
    deny(ann, fitting, ["wide shoulders"])
    deny(ann, fitting, ["narrow shoulders", "tight back", "tight bust", "tight sleeve"])
    undo(ann, fitting, ["tight sleeve", "tight bust", "tight back", "narrow shoulders"])
    expect advice(answer(ann, fitting, "narrow shoulders", true)) == (20, "12", 2)
  })
}

// Fits the blouse with 10 mm more in the back, 20 in the sleeve and 25 in length.
fn finished_fitting(ann: TestClient) -> Text {
  fitting = new_blouse(ann)
  deny(ann, fitting, ["wide shoulders", "narrow shoulders"])
  _ = answer(ann, fitting, "tight back", true)
  _ = ann.post("{fitting}/try-ons", "")
  deny(ann, fitting, ["wide shoulders", "narrow shoulders", "tight back", "tight bust"])
  _ = answer(ann, fitting, "tight sleeve", true)
  expect answer(ann, fitting, "short hem", true).json_at("next") == `{"step":"done"}`
  fitting
}

test "each piece's list combines its own alterations with those carried to it" with scenarios {
  as_ann(ann => {
    list = ann.get("{finished_fitting(ann)}/alterations")
    expect list.text_at("instructions.back width").starts_with("Slash the back")
    expect list.text_at("pieces.1.piece") == "back"
      and list.int_at("pieces.1.alterations.size") == 3
    expect list.json_at("pieces.1.alterations.0")
      == `{"alteration":"back width","amount_mm":10,"carried":false,"edges_mm":{"back armhole":4}}`
    expect list.json_at("pieces.1.edges.1")
      == `{"edge":"back armhole","printed_mm":216,"change_mm":9,"altered_mm":225}`
    expect list.json_at("pieces.2.edges.1")
      == `{"edge":"back cap","printed_mm":231,"change_mm":9,"altered_mm":240}`

    expect list.int_at("pieces.4.alterations.size") == 1
    expect list.json_at("pieces.4.alterations.0")
      == `{"alteration":"sleeve width","amount_mm":20,"carried":true,"edges_mm":{"facing edge":20}}`
  })
}

test "the fabric estimate grows by a whole row when a widened piece no longer fits across"
    with scenarios {
  as_ann(ann => {
    fabric = "{finished_fitting(ann)}/fabric"
    expect ann.get(fabric).int_at("width_mm") == 1_150
      and ann.get(fabric).int_at("length_mm") == 1_000

    // As printed, the two fronts and the back take just this width.
    narrow = ann.get("{fabric}?width_mm=1060")
    expect narrow.int_at("unaltered_length_mm") == 1_000 and narrow.int_at("length_mm") == 1_700
    expect ann.get("{fabric}?width_mm=510").contains("the widest piece needs 520 mm")
    expect ann.get("{fabric}?width_mm=0").status() == 400
  })
}

test "a measured amount is positive, and goes with a symptom that's present" with scenarios {
  as_ann(ann => {
    answers = "{new_blouse(ann)}/answers"
    measured = `{"symptom": "wide shoulders", "present": true, "amount_mm": 7}`
    for (from, to) in [("true", "false"), ("7", "0"), ("7", "-7"), ("7", "10001")] {
      expect ann.post(answers, measured.replace(from, to)).text_at("field") == "amount_mm"
    }

    expect ann.post(answers, measured).json_at("untried_mm") == `{"shoulder width":-7}`
  })
}

test "a tolerated symptom takes no amount, and one that's absent can't be tolerated"
    with scenarios {
  as_ann(ann => {
    fitting = new_tunic(ann)
    measured = `{"symptom": "wide shoulders", "present": true, "tolerate": true, "amount_mm": 5}`
    expect blamed(ann.post("{fitting}/answers", measured)) == "amount_mm"
    expect ann.get(fitting).int_at("answers.size") == 0

    absent = `{"symptom": "wide shoulders", "present": false, "tolerate": true}`
    expect ann.post("{fitting}/answers", absent).text_at("answers.0.outcome") == "absent"
  })
}

test "only this try-on's last answer can be undone" with scenarios {
  as_ann(ann => {
    fitting = new_tunic(ann)
    deny(ann, fitting, ["wide shoulders"])
    unanswered = ann.post("{fitting}/undo", `{"symptom": "narrow shoulders"}`)
    expect unanswered.status() == 409 and unanswered.text_at("error") == "not_last_answer"

    try_on(ann, fitting)
    earlier = ann.post("{fitting}/undo", `{"symptom": "wide shoulders"}`)
    expect earlier.status() == 409 and earlier.text_at("error") == "not_last_answer"
  })
}

test "when two devices send the same answer at once, it's treated once" with scenarios {
  as_ann(ann => {
    fitting = new_blouse(ann)
    statuses = simulate(only: [], () => {
      tasks.map_index(2, _ => answer(ann, fitting, "wide shoulders", true).status())
    })

    expect statuses.has(200) and statuses.has(409)
    expect ann.get(fitting).json_at("untried_mm") == `{"shoulder width":-10}`
  })
}

test "a fitting that starts as the last one is deleted and the pattern is withdrawn still opens"
    with scenarios {
  as_ann(ann => {
    (pat, bo) = (sign_up("pat"), sign_up("bo"))
    blouse = publish(pat, blouse_json())
    anns = path_of(start_fitting(ann, blouse))
    replies = simulate(only: [], () => {
      tasks.map_index(3, n => match n {
        0 => start_fitting(bo, blouse)
        1 => ann.delete(anns)
        else => pat.delete("/patterns/{blouse}")
      })
    })

    expect replies[1].status() == 204 and replies[2].status() == 204
    if replies[0].status() == 201 {
      deny(bo, path_of(replies[0]), ["wide shoulders"])
    } else {
      expect replies[0].status() == 404 and scenarios.stored_rows("fitted_patterns").is_empty()
    }
  })
}

test "whatever fails, an acknowledged answer is kept and a retry doesn't alter twice"
    with scenarios {
  as_ann(ann => {
    fitting = new_blouse(ann)
    retrying = ann.with_header("idempotency-key", "first answer")
    reply = simulate(() => answer(retrying, fitting, "wide shoulders", true))
    if reply.end is :status(200) { expect ann.get(fitting).int_at("answers.size") == 1 }

    expect answer(retrying, fitting, "wide shoulders", true).status() == 200
    expect ann.get(fitting).json_at("untried_mm") == `{"shoulder width":-10}`
  })
}

test "a try-on that's sent again under its key doesn't count later alterations as tried"
    with scenarios {
  as_ann(ann => {
    fitting = new_blouse(ann)
    retrying = ann.with_header("idempotency-key", "first try-on")
    try_on(retrying, fitting)
    _ = report(ann, fitting, "narrow shoulders")
    try_on(retrying, fitting)
    expect answer(ann, fitting, "tight back", true).text_at("next.step") == "try_on"
  })
}

// The tests that use this find each route by themselves, and copy the requests that it sends.
fn set_up_customer(name: Str) -> Customer {
  (owner, spare) = (sign_up(name), log_in(name))
  named_blouse = blouse_json()
    .replace("Move the shoulder", "{name} moves the shoulder")
    .replace("Short-sleeved blouse", "{name} blouse")
  fitting = path_of(start_fitting(owner, publish(owner, named_blouse)))
  expect owner.post("/patterns", samples.sampler_json()).status() == 201
  _ = owner.post("{fitting}/size", `{"size":"16","keep":true}`)
  _ = owner.post("{fitting}/size", `{"size":"14","keep":false}`)
  _ = answer(owner, fitting, "wide shoulders", false)
  _ = owner.post("{fitting}/undo", `{"symptom":"wide shoulders"}`)
  _ = answer(owner, fitting, "wide shoulders", true)
  _ = correct(owner, fitting, `{"waist": 710, "hip": 940}`)
  _ = owner.get("{fitting}/fabric?width_mm=1400")
  Customer { people: [owner], leavers: [(spare, spare.new_request("POST", "/logout", ""))] }
}

// The exceptions are for the catalog, which every member may read and fit.
test "each route keeps customers apart" with scenarios {
  set_time_limit(5m)
  access_test.run(with_server, set_up_customer, [
    :shared_reply("GET /patterns"),
    :shared("GET /patterns/:id"),
    :shared_input("POST /patterns/:id/fittings", "id"),
  ])
}

test "no sequence of requests breaks a rule" (seed: request_search.Seed) with scenarios {
  set_time_limit(5m)
  request_search.run(with_server, seed, set_up_customer)
}

// This varies each field of each request in turn, so it uses the smallest pattern.
test "not even the publisher can tell that Ann has a fitting" with scenarios {
  set_time_limit(5m)
  two_worlds.run(with_server, worlds => {
    (pat, ann) = (sign_up("pat"), sign_up("ann"))
    sash = publish(pat, samples.sash_json())
    pats = pat.post("/patterns/{sash}/fittings", `{"body_mm": {"waist": 900}}`).text_at("id")
    _ = answer(pat, "/fittings/{pats}", "short", true)
    _ = pat.post("/fittings/{pats}/undo", `{"symptom":"short"}`)
    _ = pat.post("/fittings/{pats}/size", `{"size":"S"}`)
    _ = correct(pat, "/fittings/{pats}", `{"waist": 800}`)
    _ = worlds.secretly(
      owner: ann,
      outsiders: [pat, anonymous()],
      () => ann.post("/patterns/{sash}/fittings", `{"body_mm": {"waist": 700}}`),
    )
  })
}

// Has a new member named Pat publish the blouse, which Ann then fits this many times. Returns all
// that Pat is told by every kind of write from then on, without the ids.
fn what_pat_is_told(ann: TestClient, fitting_count: Int) -> List<(Int, Text)> {
  pat = sign_up("pat")
  (blouse, spare) = (publish(pat, blouse_json()), publish(pat, blouse_json()))
  for _ in 0..fitting_count {
    for id in [blouse, spare] {
      deny(ann, path_of(start_fitting(ann, id)), ["wide shoulders"])
    }
  }

  published = pat.post("/patterns", blouse_json())
  started = start_fitting(pat, blouse)
  fitting = path_of(started)
  replies: List<Reply> = [
    published,
    started,
    answer(pat, fitting, "wide shoulders", true),
    pat.post("{fitting}/undo", `{"symptom":"wide shoulders"}`),
    pat.post("{fitting}/try-ons", ""),
    pat.post("{fitting}/size", `{"size":"14"}`),
    correct(pat, fitting, `{"hip": 940}`),
    pat.delete("/patterns/{blouse}"),
    start_fitting(pat, blouse),
    pat.delete(fitting),
    pat.delete("/me"),
  ]

  replies.map(reply => {
    (
      reply.status(),
      reply.body.replace(published.text_at("id"), "").replace(started.text_at("id"), ""),
    )
  })
}

// When a write is refused, `two_worlds` may delete the outsider's own rows until it works, and then
// misses that the other world wouldn't have refused it. So this compares each write's first try.
test "no write tells a publisher how many fittings others have" with scenarios {
  as_ann(ann => {
    unfitted = what_pat_is_told(ann, 0)
    expect unfitted.map(told => told.0) == [201, 201, 200, 200, 200, 200, 200, 204, 404, 204, 204]
    for count in 1..=3 { expect what_pat_is_told(ann, count) == unfitted }
  })
}

test "withdrawing a pattern tells nothing of its fittings, and they go on" with scenarios {
  as_ann(ann => {
    pat = sign_up("pat")
    for count in 0..=3 {
      blouse = publish(pat, blouse_json())
      fittings = List.filled_by(count, _ => path_of(start_fitting(ann, blouse)))
      for fitting in fittings {
        expect answer(ann, fitting, "wide shoulders", true).status() == 200
      }

      withdrawn = pat.delete("/patterns/{blouse}")
      expect withdrawn.status() == 204 and withdrawn.body.is_empty()
      for fitting in fittings {
        expect ann.get(fitting).json_at("untried_mm") == `{"shoulder width":-10}`
        deny(ann, fitting, ["narrow shoulders"])
      }
    }
  })
}

type Member = Int where 0 <= it < 2
type Pick = Int where 0 <= it < 4
type Deed = publish | withdraw(Pick) | fit(Pick) | try_on(Pick) | delete(Pick) | leave | restart
type Deeds = List<(Member, Deed)> where it.size <= 16

// A pattern or a fitting, with the name of the pattern.
data Held { path: Text, member: Int, pattern: Text }

// What the members have, by their own account.
type Holdings {
  members: List<TestClient>,
  names: List<Text> = [],  // Of every pattern that was ever published.
  patterns: List<Held> = [],
  fittings: List<Held> = [],
}

fn pick(all: [Held], number: Pick) -> Held? {
  if all.is_empty() { none } else { all[number % all.size] }
}

fn Holdings.carry_out(edit self, member: Member, deed: Deed) {
  match deed {
    :publish => {
      name = "Sash {@names.size}."
      id = publish(@members[member], samples.sash_json().replace("Sash", name))
      @patterns.push(Held { path: "/patterns/{id}", member, pattern: name })
      @names.push(name)
    }
    :withdraw(number) => {
      held = pick(@patterns, number) else return
      expect @members[held.member].delete(held.path).status() == 204
      @patterns.retain(other => other != held)
    }
    :fit(number) => {
      held = pick(@patterns, number) else return
      started = @members[member].post("{held.path}/fittings", `{"body_mm": {"waist": 700}}`)
      @fittings.push(Held { ..held, path: path_of(started), member })
    }
    :try_on(number) => {
      held = pick(@fittings, number) else return
      try_on(@members[held.member], held.path)
    }
    :delete(number) => {
      held = pick(@fittings, number) else return
      expect @members[held.member].delete(held.path).status() == 204
      @fittings.retain(other => other != held)
    }
    :leave => {
      expect @members[member].delete("/me").status() == 204
      @members[member] = sign_up("member{member}")
      @patterns.retain(held => held.member != member)
      @fittings.retain(held => held.member != member)
    }
    :restart => {
      kill()
      start([])
    }
  }
}

fn Holdings.check_what_is_stored(self) {
  for held in @fittings {
    expect @members[held.member].get(held.path).text_at("pattern") == held.pattern
  }

  rows = scenarios.stored_rows()
  for name in @names {
    uses = [@patterns, @fittings].count(all => all.any(held => held.pattern == name))
    expect rows.sum(row => row.value.count(name)) <= uses
  }
}

// So the room that patterns take is bounded by what was uploaded, and is given back.
test "a pattern is stored once for the catalog and once for all its fittings, and no longer" (
  deeds: Deeds,
) with scenarios {
  set_time_limit(5m)
  with_server(() => {
    var holdings = Holdings { members: [sign_up("member0"), sign_up("member1")] }
    opening: Deeds = [(0, :publish), (1, :fit(0))]
    for (member, deed) in opening + deeds {
      holdings.carry_out(member, deed)
      holdings.check_what_is_stored()
    }
  })
}

test "an old session needs the password to delete the account" with scenarios {
  as_ann(ann => {
    wait(day)
    expect ann.delete("/me").status() == 403
    expect ann.call("DELETE", "/me", `{"password":"ann password"}`).status() == 204
  })
}

test "logging one session out leaves the others" with scenarios {
  as_ann(ann => {
    fitting = new_tunic(ann)
    second = log_in("ann")
    expect second.post("/logout", "").status() == 204
    expect second.get(fitting).status() == 401 and ann.get(fitting).status() == 200
  })
}

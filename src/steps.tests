// A fitting's steps, from its first question to its fabric, through the real server.
import server/scenarios { TestClient }
import ./clients { answer, as_ann, blamed, deny, new_blouse, new_tunic, try_on }

test "a try-on is called for when one change could explain another symptom" with scenarios {
  as_ann(ann => {
    fitting = new_blouse(ann)
    expect ann.get(fitting).text_at("next.symptom") == "wide shoulders"
    expect answer(ann, fitting, "tight back", true).text_at("error") == "out_of_order"

    deny(ann, fitting, ["wide shoulders"])
    widened = answer(ann, fitting, "narrow shoulders", true)
    expect widened.json_at("untried_mm") == `{"shoulder width":10}`
    expect answer(ann, fitting, "tight back", true).json_at("next")
      == `{"step":"try_on","symptom":"tight back","could_be_cured_by":["shoulder width"]}`
    expect answer(ann, fitting, "tight bust", true).status() == 409

    tried = ann.post("{fitting}/try-ons", "")
    expect tried.int_at("try_on") == 2 and tried.json_at("untried_mm") == `{}`
    deny(ann, fitting, ["wide shoulders", "narrow shoulders"])
    expect answer(ann, fitting, "tight back", true).text_at("answers.2.outcome") == "treated"
  })
}

test "a change beyond the limit prompts another size" with scenarios {
  as_ann(ann => {
    fitting = new_blouse(ann)
    deny(ann, fitting, ["wide shoulders", "narrow shoulders"])
    prompt = ann.post("{fitting}/answers", `{"symptom":"tight back","present":true,"amount_mm":25}`)
    expect prompt.text_at("next.step") == "change_size" and prompt.json_at("untried_mm") == `{}`
    expect prompt.int_at("next.needed_mm") == 25 and prompt.int_at("next.limit_mm") == 20
    expect prompt.json_at("next.suggestion")
      == `{"size":"14","still_beyond_limits_mm":0,"unmatched_mm":{"bust":-40,"hip":-40}}`

    expect ann.post("{fitting}/size", `{"size":"13"}`).status() == 400
    expect ann.post("{fitting}/size", `{"size":"12"}`).text_at("error") == "same_size"
    restarted = ann.post("{fitting}/size", `{"size":"14"}`)
    expect restarted.text_at("size") == "14" and restarted.int_at("answers.size") == 0
  })
}

test "when no size would help, the sewist can undo and settle for the limit" with scenarios {
  as_ann(ann => {
    fitting = new_blouse(ann)
    expect ann.post("{fitting}/size", `{"size":"10"}`).status() == 200
    too_wide = `{"symptom":"wide shoulders","present":true,"amount_mm":20}`
    prompt = ann.post("{fitting}/answers", too_wide)
    expect prompt.int_at("next.limit_mm") == -15 and not prompt.contains("suggestion")

    expect ann.post("{fitting}/undo", `{"symptom":"wide shoulders"}`).status() == 200
    settled = ann.post("{fitting}/answers", too_wide.replace("20", "15"))
    expect settled.json_at("untried_mm") == `{"shoulder width":-15}`

    // They're still a little wide at the next try-on, and she needn't deny it to go on.
    _ = ann.post("{fitting}/try-ons", "")
    left = ann.post("{fitting}/answers", too_wide.replace(`"amount_mm":20`, `"tolerate":true`))
    expect left.text_at("answers.0.outcome") == "tolerated" and left.json_at("untried_mm") == `{}`
    expect left.text_at("next.symptom") == "narrow shoulders"
  })
}

// Fits the blouse with 10 mm more in the back, 20 in the sleeve and 25 in length.
fn finished_fitting(ann: TestClient) -> Text {
  fitting = new_blouse(ann)
  deny(ann, fitting, ["wide shoulders", "narrow shoulders"])
  _ = answer(ann, fitting, "tight back", true)
  _ = ann.post("{fitting}/try-ons", "")
  deny(ann, fitting, ["wide shoulders", "narrow shoulders", "tight back", "tight bust"])
  _ = answer(ann, fitting, "tight sleeve", true)
  expect answer(ann, fitting, "short hem", true).json_at("next") == `{"step":"done"}`
  fitting
}

test "each piece's list combines its own alterations with those carried to it" with scenarios {
  as_ann(ann => {
    list = ann.get("{finished_fitting(ann)}/alterations")
    expect list.text_at("instructions.back width").starts_with("Slash the back")
    expect list.text_at("pieces.1.piece") == "back"
      and list.int_at("pieces.1.alterations.size") == 3
    expect list.json_at("pieces.1.alterations.0")
      == `{"alteration":"back width","amount_mm":10,"carried":false,"edges_mm":{"back armhole":4}}`
    expect list.json_at("pieces.1.edges.1")
      == `{"edge":"back armhole","printed_mm":216,"change_mm":9,"altered_mm":225}`
    expect list.json_at("pieces.2.edges.1")
      == `{"edge":"back cap","printed_mm":231,"change_mm":9,"altered_mm":240}`

    expect list.int_at("pieces.4.alterations.size") == 1
    expect list.json_at("pieces.4.alterations.0")
      == `{"alteration":"sleeve width","amount_mm":20,"carried":true,"edges_mm":{"facing edge":20}}`
  })
}

test "the fabric estimate grows by a whole row when a widened piece no longer fits across"
    with scenarios {
  as_ann(ann => {
    fabric = "{finished_fitting(ann)}/fabric"
    expect ann.get(fabric).int_at("width_mm") == 1_150
      and ann.get(fabric).int_at("length_mm") == 1_000

    // As printed, the two fronts and the back take just this width.
    narrow = ann.get("{fabric}?width_mm=1060")
    expect narrow.int_at("unaltered_length_mm") == 1_000 and narrow.int_at("length_mm") == 1_700
    expect ann.get("{fabric}?width_mm=510").contains("the widest piece needs 520 mm")
    expect ann.get("{fabric}?width_mm=0").status() == 400
  })
}

test "a measured amount is positive, and goes with a symptom that's present" with scenarios {
  as_ann(ann => {
    answers = "{new_blouse(ann)}/answers"
    measured = `{"symptom": "wide shoulders", "present": true, "amount_mm": 7}`
    for (from, to) in [("true", "false"), ("7", "0"), ("7", "-7"), ("7", "10001")] {
      expect ann.post(answers, measured.replace(from, to)).text_at("field") == "amount_mm"
    }

    expect ann.post(answers, measured).json_at("untried_mm") == `{"shoulder width":-7}`
  })
}

test "a tolerated symptom takes no amount, and one that's absent can't be tolerated"
    with scenarios {
  as_ann(ann => {
    fitting = new_tunic(ann)
    measured = `{"symptom": "wide shoulders", "present": true, "tolerate": true, "amount_mm": 5}`
    expect blamed(ann.post("{fitting}/answers", measured)) == "amount_mm"
    expect ann.get(fitting).int_at("answers.size") == 0

    absent = `{"symptom": "wide shoulders", "present": false, "tolerate": true}`
    expect ann.post("{fitting}/answers", absent).text_at("answers.0.outcome") == "absent"
  })
}

test "only this try-on's last answer can be undone" with scenarios {
  as_ann(ann => {
    fitting = new_tunic(ann)
    deny(ann, fitting, ["wide shoulders"])
    unanswered = ann.post("{fitting}/undo", `{"symptom": "narrow shoulders"}`)
    expect unanswered.status() == 409 and unanswered.text_at("error") == "not_last_answer"

    try_on(ann, fitting)
    earlier = ann.post("{fitting}/undo", `{"symptom": "wide shoulders"}`)
    expect earlier.status() == 409 and earlier.text_at("error") == "not_last_answer"
  })
}

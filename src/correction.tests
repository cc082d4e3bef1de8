// Correcting a measurement, through the real server. Bodies are bust, waist and hip.
import tasks
import server/scenarios { TestClient, kill, start }
import ./clients {
  answer, as_ann, blamed, correct, cutting, deny, deny_until, fit, keep_in, listed, new_blouse,
  new_tunic, path_of, report, start_afresh_in, try_on, undo,
}
import ./samples { body, tunic }

// The altered lengths of the front side and the back side.
fn sides(ann: TestClient, fitting: Str) -> (Int, Int) {
  list = ann.get("{fitting}/alterations")
  (list.int_at("pieces.0.edges.2.altered_mm"), list.int_at("pieces.1.edges.2.altered_mm"))
}

test "a correction reaches the list and the fabric at once, and can be put back" with scenarios {
  as_ann(ann => {
    fitting = new_tunic(ann)
    first_list = ann.get("{fitting}/alterations").body
    expect listed(ann, fitting) == `{"hip width":21}` and sides(ann, fitting) == (384, 384)

    corrected = correct(ann, fitting, `{"hip": 1042}`)
    expect corrected.text_at("size") == "12" and corrected.body == ann.get(fitting).body
    expect corrected.json_at("measurements.2") == `{"name":"hip","body_mm":1042,"chart_mm":920}`
    expect corrected.int_at("measurements.1.body_mm") == 700
    expect listed(ann, fitting) == `{"hip width":31}` and sides(ann, fitting) == (385, 385)

    fabric = ann.get("{fitting}/fabric")
    expect fabric.contains(`{"piece":"front","width_mm":311,"length_mm":629}`)
    expect fabric.contains(`{"piece":"back","width_mm":562,"length_mm":619}`)
    expect fabric.int_at("length_mm") == 1_600

    expect correct(ann, fitting, `{"hip": 1042}`).body == corrected.body
    expect listed(ann, fitting) == `{"hip width":31}`
    expect correct(ann, fitting, `{"hip": 1002}`).json_at("untried_mm") == `{}`
    expect ann.get("{fitting}/alterations").body == first_list
  })
}

test "a correction keeps the answers, and outlasts a restart and a change of size" with scenarios {
  as_ann(ann => {
    fitting = new_tunic(ann)
    _ = report(ann, fitting, "wide shoulders", 10)
    answers = answer(ann, fitting, "narrow shoulders", false).json_at("answers")
    corrected = correct(ann, fitting, `{"hip": 1042}`)
    expect corrected.int_at("try_on") == 1 and corrected.json_at("answers") == answers
    expect corrected.text_at("next.symptom") == "tight back"
    expect listed(ann, fitting) == `{"hip width":31,"shoulder width":-10}`

    kill()
    start([])
    expect ann.get(fitting).body == corrected.body
    expect listed(ann, fitting) == `{"hip width":31,"shoulder width":-10}`
    expect cutting(keep_in(ann, fitting, "14"))
      == ("14", `{"shoulder width":-13,"bust fullness":-13,"hip width":18}`, `{}`)
  })
}

test "a learned alteration stays as it is, until it's let go" with scenarios {
  as_ann(ann => {
    fitting = new_tunic(ann)
    deny(ann, fitting, tunic().symptoms.map(symptom => symptom.name[..]))
    expect correct(ann, fitting, `{"hip": 1042}`).text_at("next.step") == "done"
    expect listed(ann, fitting) == `{"hip width":21}`
    expect keep_in(ann, fitting, "14").int_at("paper_mm.hip width") == 8
    expect cutting(start_afresh_in(ann, fitting, "12")) == ("12", `{"hip width":31}`, `{}`)
  })
}

test "what was learned in another size stays as it is too, until it's let go" with scenarios {
  as_ann(ann => {
    fitting = new_tunic(ann)
    deny(ann, fitting, tunic().symptoms.map(symptom => symptom.name[..]))
    expect keep_in(ann, fitting, "14").json_at("paper_mm")
      == `{"shoulder width":-3,"back width":-6,"bust fullness":-12,"sleeve width":-14,`
        + `"body length":-2,"hip width":8}`

    list = ann.get("{fitting}/alterations").body
    corrected = correct(ann, fitting, `{"bust": 960, "hip": 1110}`)
    expect ann.get("{fitting}/alterations").body == list
    expect corrected.json_at("untried_mm") == `{}` and corrected.json_at("beyond_limits_mm") == `{}`

    afresh = start_afresh_in(ann, fitting, "12")
    expect cutting(afresh) == ("12", `{"bust fullness":23,"hip width":40}`, `{"hip width":8}`)
    expect afresh.json_at("suggestion")
      == `{"size":"14","still_beyond_limits_mm":0,"unmatched_mm":{}}`
  })
}

test "several figures are corrected at once, and may come within the tolerance" with scenarios {
  as_ann(ann => {
    fitting = path_of(fit(ann, tunic(), body(870, 700, 1_042)))
    expect correct(ann, fitting, `{"waist": 680, "hip": 945}`).json_at("unmatched_mm") == `{}`
    expect listed(ann, fitting) == `{}`
  })
}

test "the size stays, even if another is now nearer" with scenarios {
  as_ann(ann => {
    fitting = new_blouse(ann)
    corrected = correct(ann, fitting, `{"bust": 970}`)
    expect corrected.text_at("size") == "12" and listed(ann, fitting) == `{}`
    expect corrected.json_at("unmatched_mm") == `{"bust":100,"waist":30}`
  })
}

test "the suggestion at a limit goes by the corrected figure" with scenarios {
  as_ann(ann => {
    fitting = new_tunic(ann)
    expect report(ann, fitting, "tight bust", 38).json_at("next.suggestion")
      == `{"size":"14","still_beyond_limits_mm":0,"unmatched_mm":{}}`

    corrected = correct(ann, fitting, `{"hip": 850}`)
    expect listed(ann, fitting) == `{"hip width":-18}`
    expect corrected.text_at("next.step") == "change_size"
    expect corrected.int_at("next.needed_mm") == 38 and not corrected.contains("suggestion")
  })
}

test "a correction with a mistake names its field, and corrects nothing" with scenarios {
  as_ann(ann => {
    fitting = new_tunic(ann)
    before = ann.get(fitting).body
    for (sent, field) in [
      (`{"body_mm": {"hip": 1042, "thigh": 600}}`, "body_mm.thigh"),
      (`{"body_mm": {"hip": 10001}}`, "body_mm.hip"),
      (`{"body_mm": {"hip": 1042, "waist": 0}}`, "body_mm.waist"),
      (`{"body_mm": {"hip": 1042.5}}`, "body_mm.hip"),
      (`{"body_mm": {"hip": null}}`, "body_mm.hip"),
      (`{"body_mm": {}}`, "body_mm"),
      (`{"body_mm": null}`, "body_mm"),
      (`{}`, "body_mm"),
    ] {
      expect blamed(ann.post("{fitting}/measurements", sent)) == field
      expect ann.get(fitting).body == before and listed(ann, fitting) == `{"hip width":21}`
    }
  })
}

test "a correction stops at the limit, and the rest is a leftover" with scenarios {
  as_ann(ann => {
    fitting = new_tunic(ann)
    corrected = correct(ann, fitting, `{"hip": 1110}`)
    expect listed(ann, fitting) == `{"hip width":40}`
    expect corrected.json_at("beyond_limits_mm") == `{"hip width":8}`
    expect corrected.json_at("suggestion")
      == `{"size":"14","still_beyond_limits_mm":0,"unmatched_mm":{}}`
    expect correct(ann, fitting, `{"hip": 1042}`).json_at("beyond_limits_mm") == `{}`
  })
}

// The garment has 21. Adding the 10 that it's short of to the 31 would count them twice.
test "a symptom that a correction could cure waits until that has been tried" with scenarios {
  as_ann(ann => {
    fitting = new_tunic(ann)
    deny_until(ann, fitting, "tight hips")
    corrected = correct(ann, fitting, `{"hip": 1042}`)
    expect corrected.json_at("paper_mm") == `{"hip width":21}`
    expect corrected.json_at("untried_mm") == `{"hip width":10}`
    expect report(ann, fitting, "tight hips", 10).json_at("next")
      == `{"step":"try_on","symptom":"tight hips","could_be_cured_by":["hip width"]}`

    try_on(ann, fitting)
    expect report(ann, fitting, "tight hips", 4).json_at("untried_mm") == `{"hip width":4}`
    undo(ann, fitting, ["tight hips"])
    expect listed(ann, fitting) == `{"hip width":31}`
  })
}

test "a question is asked again once all that its answer waited for is put back" with scenarios {
  waiting = `{"step":"try_on","symptom":"tight hips","could_be_cured_by":["hip width"]}`
  as_ann(ann => {
    fitting = new_tunic(ann)
    _ = correct(ann, fitting, `{"hip": 1042}`)
    expect report(ann, fitting, "tight hips", 10).json_at("next") == waiting
    halfway = correct(ann, fitting, `{"hip": 1022}`)
    expect halfway.json_at("next") == waiting and halfway.json_at("untried_mm") == `{"hip width":5}`

    restored = correct(ann, fitting, `{"hip": 1002}`)
    expect restored.text_at("next.step") == "question"
    expect restored.text_at("next.symptom") == "tight hips"
    expect restored.int_at("try_on") == 1 and restored.int_at("answers.size") == 5
    expect listed(ann, fitting) == `{"hip width":21}`

    treated = report(ann, fitting, "tight hips", 10)
    expect treated.text_at("answers.5.outcome") == "treated"
    expect treated.json_at("untried_mm") == `{"hip width":10}`
    expect listed(ann, fitting) == `{"hip width":31}`
  })
}

test "a symptom goes on waiting while any of its cures is untried" with scenarios {
  as_ann(ann => {
    fitting = new_tunic(ann)
    _ = correct(ann, fitting, `{"bust": 910}`)
    _ = report(ann, fitting, "tight back", 10)
    expect report(ann, fitting, "tight bust", 10).int_at("next.could_be_cured_by.size") == 2
    expect correct(ann, fitting, `{"bust": 870}`).json_at("next")
      == `{"step":"try_on","symptom":"tight bust","could_be_cured_by":["back width"]}`
  })
}

// Only more bust fullness could cure a short hem.
test "a question is asked again once its cure is corrected the other way" with scenarios {
  as_ann(ann => {
    fitting = new_tunic(ann)
    _ = correct(ann, fitting, `{"bust": 910}`)
    expect report(ann, fitting, "short hem", 10).text_at("next.step") == "try_on"

    corrected = correct(ann, fitting, `{"bust": 830}`)
    expect corrected.json_at("untried_mm") == `{"bust fullness":-10}`
    expect corrected.text_at("next.step") == "question" and corrected.int_at("answers.size") == 6
  })
}

test "an alteration that's corrected away and put back keeps its place in the list" with scenarios {
  as_ann(ann => {
    fitting = path_of(fit(ann, tunic(), body(870, 670, 920)))
    _ = correct(ann, fitting, `{"hip": 1042}`)
    _ = report(ann, fitting, "wide shoulders", 10)
    before = ann.get("{fitting}/alterations").body
    for hip in [920, 1_042] { _ = correct(ann, fitting, "\{\"hip\": {hip}}") }
    expect ann.get("{fitting}/alterations").body == before
  })
}

test "two corrections and an answer that arrive at once are all kept" with scenarios {
  as_ann(ann => {
    fitting = new_tunic(ann)
    replies = simulate(only: [], () => {
      tasks.map_index(3, n => match n {
        0 => correct(ann, fitting, `{"hip": 1042}`)
        1 => correct(ann, fitting, `{"bust": 910}`)
        else => answer(ann, fitting, "wide shoulders", true)
      })
    })

    expect replies.all(reply => reply.status() == 200)
    expect listed(ann, fitting) == `{"bust fullness":10,"hip width":31,"shoulder width":-10}`
  })
}

test "an alteration goes by the corrected figure once its answer is undone" with scenarios {
  pinch: Int? = each(none, 5, 30)  // It's absent, treated or past the limit.
  as_ann(ann => {
    fitting = new_tunic(ann)
    deny_until(ann, fitting, "tight hips")
    match pinch {
      some(amount_mm) => _ = report(ann, fitting, "tight hips", amount_mm)
      none => deny(ann, fitting, ["tight hips"])
    }

    learned = listed(ann, fitting)
    _ = correct(ann, fitting, `{"hip": 1110}`)
    expect listed(ann, fitting) == learned and ann.get(fitting).json_at("beyond_limits_mm") == `{}`

    undo(ann, fitting, ["tight hips"])
    undone = ann.get(fitting)
    expect listed(ann, fitting) == `{"hip width":40}`
    expect undone.json_at("untried_mm") == `{"hip width":19}`
    expect undone.json_at("beyond_limits_mm") == `{"hip width":8}`
  })
}

test "an alteration that was past its limit goes by the corrected figure after a try-on"
    with scenarios {
  as_ann(ann => {
    fitting = new_tunic(ann)
    _ = report(ann, fitting, "tight hips", 30)
    expect correct(ann, fitting, `{"hip": 1042}`).int_at("next.needed_mm") == 51
    expect listed(ann, fitting) == `{"hip width":21}`

    // She hadn't been told of the change when she put the garment on.
    expect ann.post("{fitting}/try-ons", "").json_at("untried_mm") == `{"hip width":10}`
    expect listed(ann, fitting) == `{"hip width":31}`
  })
}

test "a slip that's put back isn't learned, though its symptom was denied or tolerated meanwhile"
    with scenarios {
  (given, outcome) = each(
    (`{"symptom": "tight hips", "present": false}`, "absent"),
    (`{"symptom": "tight hips", "present": true, "tolerate": true}`, "tolerated"),
  )

  as_ann(ann => {
    fitting = new_tunic(ann)
    _ = correct(ann, fitting, `{"hip": 842}`)
    deny_until(ann, fitting, "tight hips")
    expect ann.post("{fitting}/answers", given).text_at("answers.5.outcome") == outcome
    done = answer(ann, fitting, "short hem", false)
    expect done.text_at("next.step") == "done" and done.json_at("untried_mm") == `{"hip width":-41}`
    expect listed(ann, fitting) == `{"hip width":-20}`

    kill()
    start([])
    restored = correct(ann, fitting, `{"hip": 1002}`)
    expect restored.text_at("next.step") == "done" and restored.int_at("answers.size") == 7
    expect restored.json_at("answers") == done.json_at("answers")
    expect listed(ann, fitting) == `{"hip width":21}` and restored.json_at("untried_mm") == `{}`
    expect keep_in(ann, fitting, "14").int_at("paper_mm.hip width") == 8
  })
}

test "a slip that was cut into another size can still be put right" with scenarios {
  as_ann(ann => {
    fitting = new_tunic(ann)
    _ = correct(ann, fitting, `{"hip": 842}`)
    deny(ann, fitting, tunic().symptoms.map(symptom => symptom.name[..]))
    larger = keep_in(ann, fitting, "14")
    expect larger.int_at("paper_mm.hip width") == -20
    expect larger.json_at("beyond_limits_mm") == `{"hip width":-12}`

    restored = correct(ann, fitting, `{"hip": 1002}`)
    expect listed(ann, fitting).contains(`"hip width":8,`)
    expect restored.json_at("untried_mm") == `{"hip width":28}`
    expect restored.json_at("beyond_limits_mm") == `{}`
    expect restored.int_at("paper_mm.hip width") == -20
  })
}

test "a denial with a correction untried doesn't count after a try-on, but a later one does"
    with scenarios {
  as_ann(ann => {
    fitting = new_tunic(ann)
    _ = correct(ann, fitting, `{"hip": 1042}`)
    deny_until(ann, fitting, "short hem")
    try_on(ann, fitting)
    expect correct(ann, fitting, `{"hip": 1002}`).json_at("untried_mm") == `{"hip width":-10}`
    expect listed(ann, fitting) == `{"hip width":21}`

    expect correct(ann, fitting, `{"hip": 1042}`).json_at("untried_mm") == `{}`
    deny_until(ann, fitting, "short hem")
    _ = correct(ann, fitting, `{"hip": 1002}`)
    expect listed(ann, fitting) == `{"hip width":31}`
  })
}

test "a denial with a correction untried leaves the leftover and the suggestion" with scenarios {
  as_ann(ann => {
    fitting = new_tunic(ann)
    _ = correct(ann, fitting, `{"hip": 1110}`)
    deny_until(ann, fitting, "short hem")
    denied = ann.get(fitting)
    expect listed(ann, fitting) == `{"hip width":40}`
    expect denied.json_at("beyond_limits_mm") == `{"hip width":8}`
    expect denied.json_at("suggestion")
      == `{"size":"14","still_beyond_limits_mm":0,"unmatched_mm":{}}`

    try_on(ann, fitting)
    deny_until(ann, fitting, "short hem")
    tried = ann.get(fitting)
    expect tried.json_at("beyond_limits_mm") == `{}` and not tried.contains("suggestion")
  })
}

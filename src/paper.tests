// Paper alterations, through the real server. Bodies are bust, waist and hip.
import json
import server/scenarios { TestClient, kill, start }
import ./clients {
  as_ann, blamed, cutting, deny_until, fit, keep_in, listed, new_blouse, new_tunic, path_of, report,
  start_afresh_in, undo,
}
import ./design { Follows, Measurement }
import ./progress { Progress }
import ./samples { body, tunic }

test "an alteration follows a measurement in the chart, whose row can't fall even at weight 0"
    with scenarios {
  var unknown = tunic(), falling = tunic()
  unknown.alterations["hip width"].follows = Follows { measurement: "thigh", percent: 25 }
  falling.measurements["hip"] = Measurement { body_mm: [880, 920, 910, 1_020], weight: 0 }
  as_ann(ann => {
    expect blamed(ann.post("/patterns", json.encode(unknown)))
      == "alterations.hip width.follows.measurement"
    expect blamed(ann.post("/patterns", json.encode(falling))) == "measurements.hip.body_mm[2]"
  })
}

test "a followed percentage is in the usual range, and several may follow one measurement"
    with scenarios {
  as_ann(ann => {
    for percent in [-1_001, -1_000, 1_000, 1_001] {
      entered = json.encode(tunic()).replace(`"bust","percent":25`, "\"hip\",\"percent\":{percent}")
      reply = ann.post("/patterns", entered)
      if percent.abs() > 1_000 {
        expect blamed(reply) == "alterations.bust fullness.follows.percent"
      } else {
        shown = ann.get("/patterns/{reply.text_at("id")}")
        expect shown.int_at("pattern.alterations.bust fullness.follows.percent") == percent
      }
    }
  })
}

test "a tolerance is from 0 to 10,000, or 25 if it's left out" with scenarios {
  as_ann(ann => {
    for tolerance in [-1, 0, 10_000, 10_001] {
      entered = samples.blouse_json().replace(`"weight": 3`, "\"tolerance_mm\": {tolerance}")
      reply = ann.post("/patterns", entered)
      if 0 <= tolerance <= 10_000 {
        shown = ann.get("/patterns/{reply.text_at("id")}")
        expect shown.int_at("pattern.measurements.bust.tolerance_mm") == tolerance
        expect shown.int_at("pattern.measurements.hip.tolerance_mm") == 25
      } else {
        expect blamed(reply) == "measurements.bust.tolerance_mm"
      }
    }
  })
}

test "differences that no alteration follows are listed, unless they're within the tolerance"
    with scenarios {
  as_ann(ann => {
    in_centimeters = fit(ann, samples.blouse().design, body(88, 70, 93))
    expect in_centimeters.text_at("size") == "10"
    expect in_centimeters.json_at("unmatched_mm") == `{"bust":-742,"waist":-570,"hip":-787}`

    expect fit(ann, tunic(), body(870, 696, 1_042)).json_at("unmatched_mm") == `{"waist":26}`
    expect fit(ann, tunic(), body(870, 695, 1_042)).json_at("unmatched_mm") == `{}`
    expect fit(ann, tunic(), body(870, 645, 1_042)).json_at("unmatched_mm") == `{}`
    expect fit(ann, tunic(), body(870, 644, 1_042)).json_at("unmatched_mm") == `{"waist":-26}`
  })
}

test "the paper is altered before the first try-on, and that reaches the seams and the fabric"
    with scenarios {
  as_ann(ann => {
    started = fit(ann, tunic(), body(870, 700, 1_042))
    expect cutting(started) == ("12", `{"hip width":31}`, `{}`)
    expect started.int_at("try_on") == 1 and started.text_at("next.symptom") == "wide shoulders"
    expect started.json_at("unmatched_mm") == `{"waist":30}`
      and started.json_at("untried_mm") == `{}`

    list = ann.get("{path_of(started)}/alterations")
    expect list.json_at("pieces.0.edges.2")
      == `{"edge":"front side","printed_mm":382,"change_mm":3,"altered_mm":385}`
    expect list.json_at("pieces.1.edges.2")
      == `{"edge":"back side","printed_mm":382,"change_mm":3,"altered_mm":385}`

    fabric = ann.get("{path_of(started)}/fabric")
    expect fabric.contains(`{"piece":"front","width_mm":311,"length_mm":629}`)
    expect fabric.contains(`{"piece":"back","width_mm":562,"length_mm":619}`)
    expect fabric.int_at("length_mm") == 1_600
  })
}

test "a paper alteration holds up no symptom, outlasts an undo, and counts toward the limit"
    with scenarios {
  as_ann(ann => {
    fitting = path_of(fit(ann, tunic(), body(870, 700, 1_042)))
    treated = report(ann, fitting, "tight hips", 9)
    expect treated.text_at("answers.5.outcome") == "treated"
    expect listed(ann, fitting) == `{"hip width":40}`
    expect treated.json_at("untried_mm") == `{"hip width":9}`
    expect treated.json_at("paper_mm") == `{"hip width":31}`

    undo(ann, fitting, ["tight hips"])
    expect listed(ann, fitting) == `{"hip width":31}`

    prompt = report(ann, fitting, "tight hips", 10)
    expect prompt.text_at("next.step") == "change_size"
    expect prompt.int_at("next.needed_mm") == 41 and prompt.int_at("next.limit_mm") == 40
    expect prompt.json_at("next.suggestion")
      == `{"size":"14","still_beyond_limits_mm":0,"unmatched_mm":{}}`
  })
}

test "a difference past the tolerance counts in full, and halves round away from 0" with scenarios {
  var exacting = tunic()
  exacting.measurements["hip"].tolerance_mm = 0
  as_ann(ann => {
    expect cutting(fit(ann, tunic(), body(870, 670, 945))) == ("12", `{}`, `{}`)
    expect cutting(fit(ann, tunic(), body(870, 670, 946))) == ("12", `{"hip width":7}`, `{}`)
    expect cutting(fit(ann, tunic(), body(870, 670, 894))) == ("12", `{"hip width":-7}`, `{}`)
    expect cutting(fit(ann, exacting, body(870, 670, 945))) == ("12", `{"hip width":6}`, `{}`)
  })
}

test "a fitting starts in a size that the paper can be altered to suit" with scenarios {
  as_ann(ann => {
    expect cutting(fit(ann, tunic(), body(870, 720, 1_110)))
      == ("14", `{"bust fullness":-13,"hip width":35}`, `{}`)
  })
}

test "a leftover brings a suggestion, until its symptom is absent" with scenarios {
  as_ann(ann => {
    started = fit(ann, tunic(), body(870, 800, 1_150))
    expect cutting(started) == ("14", `{"bust fullness":-13,"hip width":40}`, `{"hip width":5}`)
    expect started.json_at("unmatched_mm") == `{"waist":90}` and not started.contains("suggestion")

    fitting = path_of(started)
    smaller = ann.post("{fitting}/size", `{"size":"12"}`)
    expect cutting(smaller) == ("12", `{"hip width":40}`, `{"hip width":18}`)
    expect smaller.json_at("suggestion")
      == `{"size":"14","still_beyond_limits_mm":5,"unmatched_mm":{"waist":90}}`

    deny_until(ann, fitting, "short hem")
    expect cutting(ann.get(fitting)) == ("12", `{"hip width":40}`, `{}`)
    expect not ann.get(fitting).contains("suggestion")

    undo(ann, fitting, ["tight hips"])
    expect cutting(ann.get(fitting)) == cutting(smaller)
    expect ann.get(fitting).json_at("suggestion") == smaller.json_at("suggestion")
  })
}

test "what's learned is kept from size to size and through a restart, unless it's let go"
    with scenarios {
  as_ann(ann => {
    fitting = new_blouse(ann)
    _ = report(ann, fitting, "wide shoulders", 10)
    expect report(ann, fitting, "tight bust", 38).json_at("next.suggestion")
      == `{"size":"14","still_beyond_limits_mm":0,"unmatched_mm":{"bust":-40,"hip":-40}}`

    larger = keep_in(ann, fitting, "14")
    expect cutting(larger)
      == ("14", `{"shoulder width":-13,"back width":-6,"bust fullness":26}`, `{}`)
    expect larger.json_at("untried_mm") == `{}` and larger.int_at("answers.size") == 0

    kill()
    start([])
    smaller = keep_in(ann, fitting, "12")
    expect cutting(smaller)
      == ("12", `{"shoulder width":-10,"bust fullness":30}`, `{"bust fullness":8}`)
    expect smaller.json_at("suggestion")
      == `{"size":"14","still_beyond_limits_mm":0,"unmatched_mm":{"bust":-40,"hip":-40}}`
    expect keep_in(ann, fitting, "12").text_at("error") == "same_size"

    expect cutting(start_afresh_in(ann, fitting, "14")) == ("14", `{}`, `{}`)
  })
}

test "what isn't learned goes by the measurements in the new size, even with keep" with scenarios {
  as_ann(ann => {
    fitting = path_of(fit(ann, tunic(), body(870, 700, 1_042)))
    _ = report(ann, fitting, "wide shoulders", 10)
    expect cutting(keep_in(ann, fitting, "14"))
      == ("14", `{"shoulder width":-13,"bust fullness":-13,"hip width":18}`, `{}`)
  })
}

test "a change of size keeps what's learned, unless keep is false" with scenarios {
  learned = `{"shoulder width":-3,"back width":-6,"bust fullness":26,"hip width":8}`
  as_ann(ann => {
    for (sent, paper) in [
      (`{"size": "14"}`, learned),
      (`{"size": "14", "keep": true}`, learned),
      (`{"size": "14", "keep": false}`, `{"bust fullness":-13,"hip width":8}`),
    ] {
      fitting = new_tunic(ann)
      _ = report(ann, fitting, "tight bust", 38)
      expect cutting(ann.post("{fitting}/size", sent)) == ("14", paper, `{}`)
    }
  })
}

test "a change of size is refused if keep is neither true nor false" with scenarios {
  as_ann(ann => {
    fitting = new_tunic(ann)
    for sent in [`{"size": "14", "keep": null}`, `{"size": "14", "keep": "false"}`] {
      expect blamed(ann.post("{fitting}/size", sent)) == "keep"
      expect ann.get(fitting).text_at("size") == "12"
    }
  })
}

test "the shoulders that called for a smaller size are altered in that size" with scenarios {
  as_ann(ann => {
    fitting = path_of(fit(ann, samples.blouse().design, body(920, 710, 970)))
    expect report(ann, fitting, "wide shoulders", 17).text_at("next.suggestion.size") == "12"
    expect cutting(ann.post("{fitting}/size", `{"size": "12"}`))
      == ("12", `{"shoulder width":-14}`, `{}`)
  })
}

type Girth = Int where 800 <= it <= 1_150
type SymptomNumber = Int where 0 <= it < 7
type Pinch = Int where 1 <= it <= 60
type Stride = Int where 1 <= it < 4

test "whatever a try-on showed is allowed for in each size that's then asked for by name alone" (
  bust: Girth,
  hip: Girth,
  number: SymptomNumber,
  pinch: Pinch,
  strides: [Stride; 3],
) with scenarios {
  design = tunic()
  symptom = design.symptoms[number]
  graded = design.alterations[symptom.remedy].graded_mm
  as_ann(ann => {
    started = fit(ann, design, body(bust, 700, hip))
    var size = design.sizes.find(started.text_at("size")) else panic("it's one of the tunic's")
    cut_with = json.decode<Progress>(started.body).paper_mm.get(symptom.remedy) else 0
    fits = graded[size] + cut_with + symptom.usual_mm.sign() * pinch
    _ = report(ann, path_of(started), symptom.name, pinch)

    for stride in strides {
      size = (size + stride) % design.sizes.size
      sent = json.object().put("size", design.sizes[size]).finish()
      moved = json.decode<Progress>(ann.post("{path_of(started)}/size", sent).body)
      made = moved.paper_mm.get(symptom.remedy) else 0
      expect graded[size] + made + (moved.beyond_limits_mm.get(symptom.remedy) else 0) == fits
    }
  })
}

test "a suggestion says what would be unmatched in its size" with scenarios {
  too_small = `{"bust":140,"waist":120,"hip":140}`
  as_ann(ann => {
    fitting = path_of(fit(ann, samples.blouse().design, body(970, 760, 1_020)))
    prompt = report(ann, fitting, "wide shoulders", 22)
    expect prompt.json_at("unmatched_mm") == `{}`
    expect prompt.json_at("next.suggestion")
      == `{"size":"10","still_beyond_limits_mm":0,"unmatched_mm":` + too_small + `}`
    expect ann.post("{fitting}/size", `{"size": "10"}`).json_at("unmatched_mm") == too_small
  })
}

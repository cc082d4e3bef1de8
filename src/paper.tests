// Paper alterations, through the real server. Bodies are bust, waist and hip.
import json
import server/scenarios { Reply, TestClient }
import ./clients { sign_up }
import ./design { Design, Follows, Measurement }
import ./main
import ./samples { body, tunic }
import ./sizing { Body }

fn as_ann(scene: fn(TestClient)) { scenarios.run(main.main, () => scene(sign_up("ann"))) }

fn blamed(reply: Reply) -> Text {
  expect reply.status() == 400
  reply.text_at("field")
}

test "an alteration follows a measurement in the chart, whose row can't fall even at weight 0"
    with scenarios {
  var unknown = tunic(), falling = tunic()
  unknown.alterations["hip width"].follows = Follows { measurement: "thigh", percent: 25 }
  falling.measurements["hip"] = Measurement { body_mm: [880, 920, 910, 1_020], weight: 0 }
  as_ann(ann => {
    expect blamed(ann.post("/patterns", json.encode(unknown)))
      == "alterations.hip width.follows.measurement"
    expect blamed(ann.post("/patterns", json.encode(falling))) == "measurements.hip.body_mm[2]"
  })
}

test "a followed percentage is in the usual range, and several may follow one measurement"
    with scenarios {
  as_ann(ann => {
    for percent in [-1_001, -1_000, 1_000, 1_001] {
      entered = json.encode(tunic()).replace(`"bust","percent":25`, "\"hip\",\"percent\":{percent}")
      reply = ann.post("/patterns", entered)
      if percent.abs() > 1_000 {
        expect blamed(reply) == "alterations.bust fullness.follows.percent"
      } else {
        shown = ann.get("/patterns/{reply.text_at("id")}")
        expect shown.int_at("pattern.alterations.bust fullness.follows.percent") == percent
      }
    }
  })
}

test "a tolerance is from 0 to 10,000, or 25 if it's left out" with scenarios {
  as_ann(ann => {
    for tolerance in [-1, 0, 10_000, 10_001] {
      entered = samples.blouse_json().replace(`"weight": 3`, "\"tolerance_mm\": {tolerance}")
      reply = ann.post("/patterns", entered)
      if 0 <= tolerance <= 10_000 {
        shown = ann.get("/patterns/{reply.text_at("id")}")
        expect shown.int_at("pattern.measurements.bust.tolerance_mm") == tolerance
        expect shown.int_at("pattern.measurements.hip.tolerance_mm") == 25
      } else {
        expect blamed(reply) == "measurements.bust.tolerance_mm"
      }
    }
  })
}

// Publishes the design, and starts a fitting of it.
fn fit(ann: TestClient, design: Design, measured: Body) -> Reply {
  id = ann.post("/patterns", json.encode(design)).text_at("id")
  ann.post("/patterns/{id}/fittings", json.object().put("body_mm", measured).finish())
}

test "differences that no alteration follows are listed, unless they're within the tolerance"
    with scenarios {
  as_ann(ann => {
    in_centimeters = fit(ann, samples.blouse().design, body(88, 70, 93))
    expect in_centimeters.text_at("size") == "10"
    expect in_centimeters.json_at("unmatched_mm") == `{"bust":-742,"waist":-570,"hip":-787}`

    expect fit(ann, tunic(), body(870, 696, 1_042)).json_at("unmatched_mm") == `{"waist":26}`
    expect fit(ann, tunic(), body(870, 695, 1_042)).json_at("unmatched_mm") == `{}`
    expect fit(ann, tunic(), body(870, 645, 1_042)).json_at("unmatched_mm") == `{}`
    expect fit(ann, tunic(), body(870, 644, 1_042)).json_at("unmatched_mm") == `{"waist":-26}`
  })
}

// The steps that the server's tests share.
import json
import server/scenarios { Reply, TestClient, anonymous, as_user }
import ./design { Design }
import ./main
import ./samples
import ./sizing { Body }

pub fn sign_up(name: Str) -> TestClient {
  as_user(name).with_login(anonymous().post("/join", "name={name}&password={name}+password", :form))
}

pub fn log_in(name: Str) -> TestClient {
  as_user(name)
    .with_login(anonymous().post("/login", "name={name}&password={name}+password", :form))
}

// Returns the pattern's id.
pub fn publish_blouse(publisher: TestClient) -> Text {
  publisher.post("/patterns", samples.blouse_json()).text_at("id")
}

// Starts a fitting of the blouse in size 12, and returns its path.
pub fn start_fitting(sewist: TestClient, pattern_id: Str) -> Text {
  body = `{"body_mm": {"bust": 880, "waist": 700, "hip": 930}}`
  "/fittings/{sewist.post("/patterns/{pattern_id}/fittings", body).text_at("id")}"
}

pub fn answer(sewist: TestClient, fitting: Str, symptom: Str, present: Bool) -> Reply {
  body = json.object().put("symptom", symptom).put("present", present).finish()
  sewist.post("{fitting}/answers", body)
}

pub fn deny(sewist: TestClient, fitting: Str, symptoms: [Str]) {
  for symptom in symptoms {
    expect answer(sewist, fitting, symptom, false).status() == 200
  }
}

pub fn undo(sewist: TestClient, fitting: Str, symptoms: [Str]) {
  for symptom in symptoms {
    body = json.object().put("symptom", symptom).finish()
    expect sewist.post("{fitting}/undo", body).status() == 200
  }
}

pub fn try_on(sewist: TestClient, fitting: Str) {
  expect sewist.post("{fitting}/try-ons", "").status() == 200
}

pub fn keep_in(sewist: TestClient, fitting: Str, size: Str) -> Reply {
  sewist.post("{fitting}/size", json.object().put("size", size).put("keep", true).finish())
}

pub fn start_afresh_in(sewist: TestClient, fitting: Str, size: Str) -> Reply {
  sewist.post("{fitting}/size", json.object().put("size", size).put("keep", false).finish())
}

// The size, the paper alterations and the leftovers.
pub fn cutting(reply: Reply) -> (Text, Text, Text) {
  (reply.text_at("size"), reply.json_at("paper_mm"), reply.json_at("beyond_limits_mm"))
}

pub fn as_ann(scene: fn(TestClient)) { scenarios.run(main.main, () => scene(sign_up("ann"))) }

pub fn blamed(reply: Reply) -> Text {
  expect reply.status() == 400
  reply.text_at("field")
}

// Publishes the design, and starts a fitting of it.
pub fn fit(ann: TestClient, design: Design, measured: Body) -> Reply {
  id = ann.post("/patterns", json.encode(design)).text_at("id")
  ann.post("/patterns/{id}/fittings", json.object().put("body_mm", measured).finish())
}

pub fn path_of(reply: Reply) -> Text { "/fittings/{reply.text_at("id")}" }

// Denies each symptom until this one, and then reports it.
pub fn report(ann: TestClient, fitting: Str, symptom: Str, amount_mm: Int) -> Reply {
  deny_until(ann, fitting, symptom)
  given = json.object().put("symptom", symptom).put("present", true).put("amount_mm", amount_mm)
  ann.post("{fitting}/answers", given.finish())
}

pub fn deny_until(ann: TestClient, fitting: Str, symptom: Str) {
  loop {
    asked = ann.get(fitting).text_at("next.symptom")
    if asked == symptom { return }
    deny(ann, fitting, [asked])
  }
}

pub fn correct(sewist: TestClient, fitting: Str, figures: Str) -> Reply {
  sewist.post("{fitting}/measurements", "\{\"body_mm\": {figures}}")
}

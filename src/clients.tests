// The steps that the server's tests share.
import json
import server/scenarios { Reply, TestClient, anonymous, as_user }
import ./alteration_list { AlterationList }
import ./design { Design, Name }
import ./main
import ./samples { body }
import ./sizing { Body }

pub fn with_server(scene: fn()) { scenarios.run(main.main, scene) }

// Starts the server with one member. A scene can sign up others.
pub fn as_ann(scene: fn(TestClient)) { with_server(() => scene(sign_up("ann"))) }

pub fn sign_up(name: Str) -> TestClient {
  as_user(name).with_login(anonymous().post("/join", "name={name}&password={name}+password", :form))
}

pub fn log_in(name: Str) -> TestClient {
  as_user(name)
    .with_login(anonymous().post("/login", "name={name}&password={name}+password", :form))
}

// Returns the pattern's id.
pub fn publish(publisher: TestClient, entered: Str) -> Text {
  publisher.post("/patterns", entered).text_at("id")
}

// The default body is nearest to the blouse's size 12.
pub fn start_fitting(
  sewist: TestClient,
  pattern_id: Str,
  measured: Body = body(880, 700, 930),
) -> Reply {
  sewist.post("/patterns/{pattern_id}/fittings", json.object().put("body_mm", measured).finish())
}

// Publishes the design, and starts a fitting of it.
pub fn fit(sewist: TestClient, design: Design, measured: Body) -> Reply {
  start_fitting(sewist, publish(sewist, json.encode(design)), measured)
}

pub fn path_of(reply: Reply) -> Text { "/fittings/{reply.text_at("id")}" }

// The path of a new blouse in size 12, which is cut as printed.
pub fn new_blouse(sewist: TestClient) -> Text {
  path_of(start_fitting(sewist, publish(sewist, samples.blouse_json())))
}

// The path of a new tunic in size 12, which is cut with a hip width of 21 for a hip of 1002.
pub fn new_tunic(sewist: TestClient) -> Text {
  path_of(fit(sewist, samples.tunic(), body(870, 700, 1_002)))
}

pub fn answer(sewist: TestClient, fitting: Str, symptom: Str, present: Bool) -> Reply {
  sent = json.object().put("symptom", symptom).put("present", present).finish()
  sewist.post("{fitting}/answers", sent)
}

pub fn deny(sewist: TestClient, fitting: Str, symptoms: [Str]) {
  for symptom in symptoms {
    expect answer(sewist, fitting, symptom, false).status() == 200
  }
}

pub fn deny_until(sewist: TestClient, fitting: Str, symptom: Str) {
  loop {
    asked = sewist.get(fitting).text_at("next.symptom")
    if asked == symptom { return }
    deny(sewist, fitting, [asked])
  }
}

// Denies each symptom until this one, and then reports it, with a measured amount or else none.
pub fn report(sewist: TestClient, fitting: Str, symptom: Str, amount_mm: Int? = none) -> Reply {
  deny_until(sewist, fitting, symptom)
  measured = amount_mm else return answer(sewist, fitting, symptom, true)
  given = json.object().put("symptom", symptom).put("present", true).put("amount_mm", measured)
  sewist.post("{fitting}/answers", given.finish())
}

pub fn undo(sewist: TestClient, fitting: Str, symptoms: [Str]) {
  for symptom in symptoms {
    sent = json.object().put("symptom", symptom).finish()
    expect sewist.post("{fitting}/undo", sent).status() == 200
  }
}

pub fn try_on(sewist: TestClient, fitting: Str) {
  expect sewist.post("{fitting}/try-ons", "").status() == 200
}

pub fn keep_in(sewist: TestClient, fitting: Str, size: Str) -> Reply {
  sewist.post("{fitting}/size", json.object().put("size", size).put("keep", true).finish())
}

pub fn start_afresh_in(sewist: TestClient, fitting: Str, size: Str) -> Reply {
  sewist.post("{fitting}/size", json.object().put("size", size).put("keep", false).finish())
}

pub fn correct(sewist: TestClient, fitting: Str, figures: Str) -> Reply {
  sewist.post("{fitting}/measurements", "\{\"body_mm\": {figures}}")
}

// The size, the paper alterations and the leftovers.
pub fn cutting(reply: Reply) -> (Text, Text, Text) {
  (reply.text_at("size"), reply.json_at("paper_mm"), reply.json_at("beyond_limits_mm"))
}

// Each alteration in the list, with the amount that all its pieces give, as JSON in order of name.
pub fn listed(sewist: TestClient, fitting: Str) -> Text {
  list = json.decode<AlterationList>(sewist.get("{fitting}/alterations").body)
  entries = list.pieces.flat_map(piece => piece.alterations).sorted_by(each => each.alteration[..])
  amounts = Map<Name, Int>.of(entries, each => (each.alteration, each.amount_mm))
  expect entries.all(each => each.amount_mm == amounts[each.alteration])
  json.encode(amounts)
}

pub fn blamed(reply: Reply) -> Text {
  expect reply.status() == 400
  reply.text_at("field")
}

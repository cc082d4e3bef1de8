// Runs the server on data that it would no longer write, which a small stand-in saves first.
import server/http { Anyone, NoLimit, Request, Response, SignedIn }
import server/members
import server/private_rows { Private }
import server/saved_state { Tx }
import server/scenarios { kill, start }
import server/store
import server/verbs { Verbs }
import ./clients {
  correct, cutting, deny, keep_in, path_of, sign_up, start_afresh_in, start_fitting,
}
import ./design { Design, Name }
import ./fitting { Fitting, Outcome }
import ./main
import ./pattern { Amounts, Pattern }
import ./progress { Progress }
import ./samples
import ./sizing { Body }
import ./state { Listing, ListingIndexes }

// The fields that a SavedFitting had before paper alterations.
data OlderFitting {
  pattern_id: Text? = none,
  own_pattern: Frozen<Pattern>? = none,
  body: Body,
  size: Size,
  try_on: Int = 1,
  amounts: Amounts = Map(),
  tried: Amounts = Map(),
  outcomes: List<Outcome> = [],
  fitted_earlier: Set<Name> = Set(),
}

OlderFitting is store.Row { own_pattern as "pattern" }

// State's tables, without its rules.
type LaxState {
  catalog: store.Table<Text, Listing, store.InMemory, ListingIndexes> = store.Table(),
  fittings: store.Table<(Text, Text), Private<OlderFitting>> = store.Table(),
  fitted_patterns: store.Table<Text, Frozen<Pattern>> = store.Table(),
}

LaxState is store.Tables

LaxState is saved_state.Stored {
  keeps_members = true

  fn rules(_before: LaxState, _after: LaxState, edit _tx: Tx) {}
}

const lax_database = saved_state.Database<LaxState>.new()

fn join(_: Anyone<NoLimit>, request: Request) -> Response {
  members.sign_up_by_name(request, lax_database)
}

// Publishes a chart in any order, and fits it to a size 14 body. Both have the id "old".
fn publish_and_fit(caller: SignedIn<Text>, request: Request, entered: Design) -> Response {
  pattern = Frozen.of(Pattern(entered))
  fitting = Fitting(pattern, samples.body(920, 710, 970))
  row = OlderFitting { pattern_id: "old", body: fitting.body, size: fitting.size }
  lax_database.write(request, caller, (state, tx) => {
    state.catalog.put("old", Listing { publisher_id: tx.user_id, publisher_name: "pat", pattern })
    state.fittings.put((tx.user_id, "old"), Private(tx.user_id, row))
    state.fitted_patterns.put("old", pattern)
    http.json_of(200, Progress("old", fitting))
  })
}

// Saves a fitting of "old" in size 12, with shoulders 10 mm too wide and a bust 38 mm too tight.
fn pass_a_limit(caller: SignedIn<Text>, request: Request) -> Response {
  row = OlderFitting {
    pattern_id: "old",
    body: samples.body(880, 700, 930),
    size: 1,
    amounts: Map.of_pairs([("shoulder width", -10)]),
    outcomes: [:treated, :absent, :absent, :beyond_limit(38)],
  }

  lax_database.write(request, caller, (state, tx) => {
    state.fittings.put((tx.user_id, "halted"), Private(tx.user_id, row))
    http.empty(204)
  })
}

// Saves a fitting of "old" in size 12, with no answers.
fn start_in_12(caller: SignedIn<Text>, request: Request) -> Response {
  row = OlderFitting { pattern_id: "old", body: samples.body(880, 700, 930), size: 1 }
  lax_database.write(request, caller, (state, tx) => {
    state.fittings.put((tx.user_id, "unanswered"), Private(tx.user_id, row))
    http.empty(204)
  })
}

fn add_lax_routes(edit router: http.Router<Text>) {
  router.with(members.slow, group => group.write("POST /join", join))
  router.write("POST /patterns", publish_and_fit)
  router.write("POST /halted", pass_a_limit)
  router.write("POST /unanswered", start_in_12)
}

fn serve_lax() {
  with saved_state.Store = lax_database.open() {
    http.serve(
      "127.0.0.1",
      scenarios.port,
      http.Config {},
      request => members.identify_caller(request, lax_database.members()),
      http.coded_errors,
      add_lax_routes,
      store: lax_database.upkeep(),
    )
  }
}

fn either_server() -> u8 {
  if Env.get("SERVER") == "real" { return main.main() }
  serve_lax() catch _ { return 1 }
  0
}

test "a pattern that was published with a falling row can still be read, fitted and withdrawn"
    with scenarios {
  scenarios.run(either_server, () => {
    pat = sign_up("pat")
    before = pat.post("/patterns", samples.blouse_json().replace("870, 920,", "870, 92,"))
    expect before.text_at("size") == "12"

    kill()
    start(["SERVER=real"])
    expect pat.get("/patterns/old").int_at("pattern.measurements.bust.body_mm.2") == 92
    expect pat.get("/fittings/old").body == before.body
    deny(pat, "/fittings/old", ["wide shoulders"])

    ann = sign_up("ann")
    anns = path_of(start_fitting(ann, "old"))
    expect pat.post("/patterns", samples.sash_json()).status() == 201
    expect pat.delete("/patterns/old").status() == 204
    deny(ann, anns, ["wide shoulders"])
  })
}

test "a fitting from before paper alterations has none, and can change size with keep"
    with scenarios {
  scenarios.run(either_server, () => {
    (ann, fitting) = (sign_up("ann"), "/fittings/halted")
    expect ann.post("/patterns", samples.blouse_json()).status() == 200
    expect ann.post("/halted", "").status() == 204

    kill()
    start(["SERVER=real"])
    halted = ann.get(fitting)
    expect cutting(halted) == ("12", `{}`, `{}`)
    expect halted.json_at("next.suggestion")
      == `{"size":"14","still_beyond_limits_mm":0,"unmatched_mm":{"bust":-40,"hip":-40}}`
    expect cutting(keep_in(ann, fitting, "14"))
      == ("14", `{"shoulder width":-13,"back width":-6,"bust fullness":26}`, `{}`)

    kill()
    start(["SERVER=real"])
    smaller = keep_in(ann, fitting, "12")
    expect cutting(smaller)
      == ("12", `{"shoulder width":-10,"bust fullness":30}`, `{"bust fullness":8}`)
    expect smaller.json_at("suggestion")
      == `{"size":"14","still_beyond_limits_mm":0,"unmatched_mm":{"bust":-40,"hip":-40}}`
    expect cutting(start_afresh_in(ann, fitting, "14")) == ("14", `{}`, `{}`)
  })
}

test "a fitting that an earlier build saved can be corrected" with scenarios {
  scenarios.run(either_server, () => {
    ann = sign_up("ann")
    expect ann.post("/patterns", samples.blouse_json()).status() == 200
    expect ann.post("/halted", "").status() == 204
    expect ann.post("/unanswered", "").status() == 204

    kill()
    start(["SERVER=real"])
    for path in ["/fittings/unanswered", "/fittings/halted"] {
      (before, list) = (ann.get(path), ann.get("{path}/alterations").body)
      corrected = correct(ann, path, `{"bust": 970}`)
      expect corrected.text_at("size") == "12" and ann.get("{path}/alterations").body == list
      expect corrected.json_at("unmatched_mm") == `{"bust":100,"waist":30}`
      expect corrected.json_at("answers") == before.json_at("answers")
    }

    expect not ann.get("/fittings/unanswered/alterations").contains("amount_mm")
  })
}

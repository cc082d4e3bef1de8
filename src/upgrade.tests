// Runs the server on data that it would no longer write, which a small stand-in saves first.
import server/http { Anyone, NoLimit, Request, Response, SignedIn }
import server/members
import server/private_rows { Private }
import server/saved_state { Tx }
import server/scenarios { kill, start }
import server/store
import server/verbs { Verbs }
import ./clients { deny, sign_up, start_fitting }
import ./design { Design }
import ./fitting { Fitting, SavedFitting }
import ./main
import ./pattern { Pattern }
import ./progress { Progress }
import ./samples
import ./state { FittingIndexes, Listing, ListingIndexes }

// State's tables, without its rules.
type LaxState {
  catalog: store.Table<Text, Listing, store.InMemory, ListingIndexes> = store.Table(),
  fittings: store.Table<(Text, Text), Private<SavedFitting>, store.InMemory, FittingIndexes> =
    store.Table(),
  fitted_patterns: store.Table<Text, Frozen<Pattern>> = store.Table(),
}

LaxState is store.Tables

LaxState is saved_state.Stored {
  keeps_members = true

  fn rules(_before: LaxState, _after: LaxState, edit _tx: Tx) {}
}

const lax_database = saved_state.Database<LaxState>.new()

fn join(_: Anyone<NoLimit>, request: Request) -> Response {
  members.sign_up_by_name(request, lax_database)
}

// Publishes a chart in any order, and fits it to a size 14 body. Both have the id "old".
fn publish_and_fit(caller: SignedIn<Text>, request: Request, entered: Design) -> Response {
  pattern = Frozen.of(Pattern(entered))
  fitting = Fitting(pattern, samples.body(920, 710, 970))
  lax_database.write(request, caller, (state, tx) => {
    state.catalog.put("old", Listing { publisher_id: tx.user_id, publisher_name: "pat", pattern })
    state.fittings.put((tx.user_id, "old"), Private(tx.user_id, fitting.to_saved("old")))
    state.fitted_patterns.put("old", pattern)
    http.json_of(200, Progress("old", fitting))
  })
}

fn add_lax_routes(edit router: http.Router<Text>) {
  router.with(members.slow, group => group.write("POST /join", join))
  router.write("POST /patterns", publish_and_fit)
}

fn serve_lax() {
  with saved_state.Store = lax_database.open() {
    http.serve(
      "127.0.0.1",
      scenarios.port,
      http.Config {},
      request => members.identify_caller(request, lax_database.members()),
      http.coded_errors,
      add_lax_routes,
      store: lax_database.upkeep(),
    )
  }
}

fn either_server() -> u8 {
  if Env.get("SERVER") == "real" { return main.main() }
  serve_lax() catch _ { return 1 }
  0
}

test "a pattern that was published with a falling row can still be read, fitted and withdrawn"
    with scenarios {
  scenarios.run(either_server, () => {
    pat = sign_up("pat")
    before = pat.post("/patterns", samples.blouse_json().replace("870, 920,", "870, 92,"))
    expect before.text_at("size") == "12"

    kill()
    start(["SERVER=real"])
    expect pat.get("/patterns/old").int_at("pattern.measurements.bust.body_mm.2") == 92
    expect pat.get("/fittings/old").body == before.body
    deny(pat, "/fittings/old", ["wide shoulders"])

    ann = sign_up("ann")
    anns = start_fitting(ann, "old")
    expect pat.post("/patterns", samples.sash_json()).status() == 201
    expect pat.delete("/patterns/old").status() == 204
    deny(ann, anns, ["wide shoulders"])
  })
}

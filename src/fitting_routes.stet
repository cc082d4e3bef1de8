// The routes for each sewist's fittings.
import error
import json { Json }
import server/http { Created, Reply, Request, Response, SignedIn }
import server/private_rows { Private }
import server/verbs { Verbs }
import ./access
import ./alteration_list { AlterationList }
import ./design { Length, Name }
import ./fabric { Estimate }
import ./fitting { Finding, Fitting }
import ./mistakes { mistake }
import ./progress { Progress }
import ./query { Bolt, Paging }
import ./sizing { Body }
import ./state { database }

pub fn add_routes(edit router: http.Router<Text>) {
  router.write("POST /patterns/:id/fittings", start)
  router.read("GET /fittings", list)
  router.read("GET /fittings/:id", show)
  router.write("DELETE /fittings/:id", delete)
  router.write("POST /fittings/:id/answers", answer)
  router.write("POST /fittings/:id/undo", undo)
  router.write("POST /fittings/:id/try-ons", try_on)
  router.write("POST /fittings/:id/size", change_size)
  router.write("POST /fittings/:id/measurements", correct)
  router.read("GET /fittings/:id/alterations", alterations)
  router.read("GET /fittings/:id/fabric", estimate_fabric)
}

data NewFitting is Json { body_mm: Body }

fn start(caller: SignedIn<Text>, request: Request, id: Str, new: NewFitting) -> Response {
  database.write(request, caller, (state, tx) => {
    fitting = Fitting(error.found(state.catalog.get(id)).pattern, new.body_mm)
    fitting_id = tx.new_id()
    row = Private(tx.user_id, fitting.to_saved(id))
    state.fittings.insert(access.writer_for(tx).key(fitting_id), row)

    // This is written even if it's there, so that a quick reply doesn't show that others fit it.
    state.fitted_patterns.put(id, fitting.pattern)
    Created(Progress(fitting_id, fitting)).respond()
  })
}

data Summary { id: Text, pattern: Text, size: Text }
data Summaries { fittings: List<Summary>, next: Text? }
Summaries is Json { writes_null = true }

fn list(caller: SignedIn<Text>, request: Request, wanted: Paging) -> Summaries {
  query.check_names(request, wanted)
  database.read(request, state => {
    viewer = access.viewer_for(caller)
    rows = state.fittings.all().under(viewer.id())
    page = rows.page(wanted.from, wanted.limit, ((_, id), stored) => {
      fitting = state.resume(try access.read_fitting(viewer, stored))
      Summary { id, pattern: fitting.pattern.design.name, size: fitting.size_name() }
    })

    Summaries { fittings: page.items, next: page.next }
  })
}

fn show(caller: SignedIn<Text>, request: Request, id: Str) -> Progress {
  database.read(
    request,
    state => Progress(id, access.fitting(state, access.viewer_for(caller), id)),
  )
}

fn delete(caller: SignedIn<Text>, request: Request, id: Str) -> Response {
  database.write(request, caller, (state, tx) => {
    state.remove_fitting(tx, id)
    http.empty(204)
  })
}

// Reads, changes and saves a fitting in one transaction, and replies with where it then stands.
fn advance(
  caller: SignedIn<Text>,
  request: Request,
  id: Str,
  step: pure fn(edit Fitting) fails error.Error,
) -> Response {
  database.write(request, caller, (state, tx) => {
    viewer = access.writer_for(tx)
    saved = access.saved_fitting(state, viewer, id)
    var fitting = state.resume(saved)
    step(edit fitting)
    state.fittings.put(viewer.key(id), Private(tx.user_id, fitting.to_saved(saved.pattern_id)))
    http.json_of(200, Progress(id, fitting))
  })
}

data Answer is Json { symptom: Name, present: Bool, amount_mm: Length?, tolerate: Bool = false }

fn Answer.finding(self) -> Finding {
  if @present and not @tolerate { return :present(@amount_mm) }
  if @amount_mm is not none {
    fail mistake("amount_mm", "is only for a symptom to be treated")
  }

  if @present { :tolerated } else { :absent }
}

fn answer(caller: SignedIn<Text>, request: Request, id: Str, given: Answer) -> Response {
  finding = given.finding()
  advance(caller, request, id, fitting => fitting.answer(given.symptom, finding))
}

data Undo is Json { symptom: Name }

fn undo(caller: SignedIn<Text>, request: Request, id: Str, last: Undo) -> Response {
  advance(caller, request, id, fitting => fitting.undo(last.symptom))
}

fn try_on(caller: SignedIn<Text>, request: Request, id: Str) -> Response {
  advance(caller, request, id, fitting => fitting.try_on_again())
}

data NewSize is Json { size: Name, keep: Bool = true }

fn change_size(caller: SignedIn<Text>, request: Request, id: Str, new: NewSize) -> Response {
  advance(caller, request, id, fitting => fitting.change_size(new.size, new.keep))
}

data Correction is Json { body_mm: Body }

fn correct(caller: SignedIn<Text>, request: Request, id: Str, given: Correction) -> Response {
  advance(caller, request, id, fitting => fitting.correct(given.body_mm))
}

fn alterations(caller: SignedIn<Text>, request: Request, id: Str) -> AlterationList {
  database.read(
    request,
    state => AlterationList(access.fitting(state, access.viewer_for(caller), id)),
  )
}

fn estimate_fabric(caller: SignedIn<Text>, request: Request, id: Str, bolt: Bolt) -> Estimate {
  query.check_names(request, bolt)
  database.read(request, state => {
    fabric.estimate(access.fitting(state, access.viewer_for(caller), id), bolt.width_mm)
  })
}

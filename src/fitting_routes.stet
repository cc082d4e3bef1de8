// The routes for each sewist's fittings.
import error
import json { Json }
import server/http { Created, Reply, Request, Response, SignedIn }
import server/private_rows { Private }
import server/verbs { Verbs }
import ./access
import ./fitting { Fitting }
import ./paging { Paging }
import ./progress { Progress }
import ./sizing { Body }
import ./state { database }

pub fn add_routes(edit router: http.Router<Text>) {
  router.write("POST /patterns/:id/fittings", start)
  router.read("GET /fittings", list)
  router.read("GET /fittings/:id", show)
  router.write("DELETE /fittings/:id", delete)
}

data NewFitting is Json { body_mm: Body }

fn start(caller: SignedIn<Text>, request: Request, id: Str, new: NewFitting) -> Response {
  database.write(request, caller, (state, tx) => {
    fitting = Fitting(error.found(state.catalog.get(id)).pattern, new.body_mm)
    fitting_id = tx.new_id()
    state.fittings.insert(access.writer_for(tx).key(fitting_id), Private(tx.user_id, fitting))
    Created(Progress(fitting_id, fitting)).respond()
  })
}

data Summary { id: Text, pattern: Text, size: Text }
data Summaries { fittings: List<Summary>, next: Text? }
Summaries is Json { writes_null = true }

fn list(caller: SignedIn<Text>, request: Request, wanted: Paging) -> Summaries {
  database.read(request, state => {
    viewer = access.viewer_for(caller)
    rows = state.fittings.all().under(viewer.id())
    page = rows.page(wanted.from, wanted.limit, ((_, id), stored) => {
      fitting = try access.read_fitting(viewer, stored)
      Summary { id, pattern: fitting.pattern.design.name, size: fitting.size_name() }
    })

    Summaries { fittings: page.items, next: page.next }
  })
}

fn show(caller: SignedIn<Text>, request: Request, id: Str) -> Progress {
  database.read(
    request,
    state => Progress(id, access.fitting(state, access.viewer_for(caller), id)),
  )
}

fn delete(caller: SignedIn<Text>, request: Request, id: Str) -> Response {
  database.write(request, caller, (state, tx) => {
    viewer = access.writer_for(tx)
    _ = access.fitting(state, viewer, id)
    state.fittings.remove(viewer.key(id))
    http.empty(204)
  })
}

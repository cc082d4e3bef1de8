// The routes for the catalog of patterns.
import error
import json { Json }
import server/http { Created, Reply, Request, Response, SignedIn }
import server/verbs { Verbs }
import ./access
import ./design { Design }
import ./pattern { Pattern }
import ./query { Paging }
import ./state { database, Listing }

const max_design_bytes = 256 << 10

pub fn add_routes(edit router: http.Router<Text>) {
  router.read("GET /patterns", list)
  router.read("GET /patterns/:id", show)
  router.write("DELETE /patterns/:id", withdraw)
  router.with(http.Options { max_body: max_design_bytes }, group => {
    group.write("POST /patterns", publish)
  })
}

data Summary is Json { id: Text, name: Text, publisher: Text }

fn summary(id: Str, listing: Listing) -> Summary {
  Summary { id, name: listing.pattern.design.name, publisher: listing.publisher_name }
}

fn publish(caller: SignedIn<Text>, request: Request, entered: Design) -> Response {
  checked = request.compute(() => Frozen.of(Pattern(entered)))
  checked.design.check_size_order()
  database.write(request, caller, (state, tx) => {
    publisher = error.found(tx.members.get(tx.user_id))
    listing = Listing { publisher_id: tx.user_id, publisher_name: publisher.name, pattern: checked }
    id = tx.new_id()
    state.catalog.insert(id, listing)
    Created(summary(id, listing)).respond()
  })
}

data Summaries { patterns: List<Summary>, next: Text? }
Summaries is Json { writes_null = true }

fn list(_: SignedIn<Text>, request: Request, wanted: Paging) -> Summaries {
  query.check_names(request, wanted)
  database.read(request, state => {
    page = state.catalog.all().page(wanted.from, wanted.limit, (id, row) => summary(id, row))
    Summaries { patterns: page.items, next: page.next }
  })
}

data Details is Json { id: Text, publisher: Text, pattern: Design }

fn show(_: SignedIn<Text>, request: Request, id: Str) -> Details {
  database.read(request, state => {
    listing = error.found(state.catalog.get(id))
    Details { id, publisher: listing.publisher_name, pattern: listing.pattern.design }
  })
}

fn withdraw(caller: SignedIn<Text>, request: Request, id: Str) -> Response {
  database.write(request, caller, (state, tx) => {
    access.permit_withdrawal(tx, error.found(state.catalog.get(id)))
    state.catalog.remove(id)
    http.empty(204)
  })
}

// The routes for the catalog of patterns.
import error
import json { Json }
import server/http { Created, Reply, Request, Response, SignedIn }
import server/verbs { Verbs }
import ./design { Design }
import ./pattern { Pattern }
import ./state { database, Listing }

const max_design_bytes = 256 << 10

pub fn add_routes(edit router: http.Router<Text>) {
  router.with(http.Options { max_body: max_design_bytes }, group => {
    group.write("POST /patterns", publish)
  })
}

data Summary is Json { id: Text, name: Text, publisher: Text }

fn summary(id: Str, listing: Listing) -> Summary {
  Summary { id, name: listing.pattern.design.name, publisher: listing.publisher_name }
}

fn publish(caller: SignedIn<Text>, request: Request, entered: Design) -> Response {
  checked = request.compute(() => Frozen.of(Pattern(entered)))
  database.write(request, caller, (state, tx) => {
    publisher = error.found(tx.members.get(tx.user_id))
    listing = Listing { publisher_id: tx.user_id, publisher_name: publisher.name, pattern: checked }
    id = tx.new_id()
    state.catalog.insert(id, listing)
    Created(summary(id, listing)).respond()
  })
}

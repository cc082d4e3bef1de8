// The queries that routes take. The server library ignores a name that isn't one of a query's
// fields, so a misspelled one would silently get the default. A handler that takes a query
// therefore has to begin with `query.check_names`, and be listed in query.tests.
import url
import server/http { Request }
import ./design { Length }
import ./mistakes { mistake }

pub type PageSize = Int where 1 <= it <= 200

// For a route that lists rows. `from` is the `next` of the page before.
pub data Paging is http.Query { from: Text = "", limit: PageSize = 50 }

// For the fabric estimate.
pub data Bolt is http.Query { width_mm: Length = 1_150 }

// Fails with a 400 that gives the first name in the request's query that isn't a field of the
// record that the handler read from it.
pub fn check_names<Q: record of http.Query>(request: Request, _read: Q) {
  (_, query) = request.target().cut('?')
  for sent in url.parse_query(query else return) {
    if not has_field<Q>(sent.name) {
      fail mistake(sent.name, "isn't a name that this route takes")
    }
  }
}

fn has_field<Q: record of http.Query>(name: Str) -> Bool {
  for field in Q {
    if field.name == name { return true }
  }

  false
}

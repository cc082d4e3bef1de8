// The server library ignores a query's unknown names, so a misspelled one would get the default.
import url
import server/http { Request }
import ./mistakes { mistake }

// Fails with a 400 that gives the query's first name that isn't one of these.
pub fn check_names(request: Request, taken: [Str]) {
  (_, query) = request.target().cut('?')
  for sent in url.parse_query(query else return) {
    if not taken.has(sent.name) {
      fail mistake(sent.name, "isn't a name that this route takes")
    }
  }
}

import server/http

pub type PageSize = Int where 1 <= it <= 200

// The query of a route that lists rows. `from` is the `next` of the page before.
pub data Paging { from: Text = "", limit: PageSize = 50 }
pub Paging is http.Query

pub const query_names: [Str] = ["from", "limit"]

import server/http

pub type PageSize = Int where 1 <= it <= 1_000

// The query string of a list. `from` is the `next` of the page before.
pub data Paging is http.Query { from: Text = "", limit: PageSize = 100 }

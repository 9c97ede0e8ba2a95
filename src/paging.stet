// The query that every list takes. `from` is the `next` of the page before.
import server/http

pub type PageSize = Int where 1 <= it <= 200

pub data Paging is http.Query { from: Text = "", limit: PageSize = 50 }

// The query that every list takes.
import server/http

type PageSize = Int where 1 <= it <= 200

// `from` is the `next` of the previous page.
pub data PageQuery { from: Text = "", limit: PageSize = 50 }
pub PageQuery is http.Query

// What the lists of weeks, terms and defeats share, which come a page at a time.
import server/http

pub const page_size = 100

// `from` is the previous page's `next`.
pub data Cursor is http.Query { from: Text = "" }

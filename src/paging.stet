// How a GET asks for the next page of a list.
import server/http

// `from` is the `next` of the page before, or is empty for the first.
pub data Cursor is http.Query { from: Text = "" }

// The library ignores a query's unknown names, so a slip in one would change an answer unnoticed. A
// handler that has a query takes it as an `http.Later`, and reads it here. Any other takes a caller
// from access.stet, who is only admitted with none.
import error
import format
import url
import server/http

// Refuses a name that isn't one of T's. That comes before any other fault in the query, so that a
// slip in a name that's needed is reported as it was typed.
pub fn read_strictly<T: http.Query + http.Input>(request: http.Request, query: http.Later<T>) -> T {
  known = format.names_of<T, http.InQuery>() catch _ { panic("a query is a record") }
  refuse_other_names(request, known)
  query.read()
}

// What a caller's `admit` is given, on a route that has no query.
pub data NoQuery { request: http.Request }

pub fn NoQuery.check(self) { refuse_other_names(@request, []) }

fn refuse_other_names(request: http.Request, known: [Str]) {
  (_, sent) = request.target().cut('?')
  for param in url.parse_query(sent else "") {
    if not known.has(param.name) {
      fail error.with_field(error.bad_request("This route doesn't take that name."), param.name)
    }
  }
}

// Each DELETE takes this, since a body could be meant to narrow what's deleted. `Request.has_body`
// won't do, because a body that's sent in chunks may turn out to be empty.
pub type NoBody = http.Body where it.bytes.is_empty()

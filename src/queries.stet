// Refuses the parts of a request that its route would ignore: a name in its query, or the body of a
// DELETE. The library lets both through, so a slip in one would change an answer unnoticed.
import error
import format
import url
import server/http
import server/verbs { NoDatabase }

// ## A route that has a query

// Refuses a name that isn't one of T's. That comes before any other fault in the query, so that a
// slip in a name that's needed is reported as it was typed.
pub fn read_strictly<T: http.Query + http.Input>(request: http.Request, query: http.Later<T>) -> T {
  known = format.names_of<T, http.InQuery>() catch _ { panic("a query is a record") }
  refuse_other_names(request, known)
  query.read()
}

fn refuse_other_names(request: http.Request, known: [Str]) {
  (_, sent) = request.target().cut('?')
  for param in url.parse_query(sent else "") {
    if not known.has(param.name) {
      fail error.with_field(error.bad_request("This route doesn't take that name."), param.name)
    }
  }
}

// ## A route that has none

// A kind of caller from access.stet, which only decides who may call.
pub trait Admitted {
  type By: http.Verified<Text>
  const checks: List<Str>
  admit(take by: Self.By) -> Self fails error.Error
}

// Admits a `Who`, and then refuses any query. It's a caller and not an input, so that it comes
// ahead of the route's path and body, and of the reply to a repeated write.
pub check NoQuery<Who> { pub caller: Who }

pub data Sent { request: http.Request }

pub NoQuery<Who: Admitted> is verbs.Caller<Text> {
  checks = Who.checks
  fn admit(take by: Who.By, sent: Sent, edit _tx: NoDatabase) -> NoQuery<Who> {
    claim succeeds == ((Who.admit(by) returns _) and not refuse_other_names failed _)

    caller = Who.admit(by)
    refuse_other_names(sent.request, [])
    NoQuery { caller }
  }
}

// ## A deletion's body

// Each DELETE takes this, since a body could be meant to narrow what's deleted. `Request.has_body`
// won't do, because a body that's sent in chunks may turn out to be empty.
pub type NoBody = http.Body where it.bytes.is_empty()

// The library just calls a body invalid if it isn't a `NoBody`, so this says why. It rewords all of
// a DELETE's bad inputs, so one with no body and an empty idempotency-key gets these words too.
pub fn reword_for_no_body(request: http.Request, take failure: error.Error) -> error.Error {
  if request.method == "DELETE" and http.refusal_of(failure) is some(:bad_input) {
    return error.bad_request("This route doesn't take a body.")
  }

  failure
}

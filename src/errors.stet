// The reply to a request that fails.
import error
import json { Json }
import server/http
import ./queries

data Refusal is Json { error: Text, code: Text, field: Text }

// This is the library's reply, unless the failure has a sentence with values in it. An error's own
// message is logged, so it can't repeat what a client wrote, such as a station's code.
pub fn respond(request: http.Request, original: error.Error) -> http.Response {
  failure = queries.reword_for_no_body(request, original)
  (sentence, values) = failure.sentence() else return http.json_errors(request, failure)
  var message = sentence
  for (name, value) in values { message = message.replace("\{{name}}", value) }

  field = error.field_of(failure)
  refusal = Refusal { error: "{field}: {message}", code: failure.client_code(), field }
  http.json(failure.status, json.encode(refusal))
}

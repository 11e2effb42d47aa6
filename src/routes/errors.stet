// The reply to a request that fails.
import error
import json
import server/http { Request, Response }

// An error's own message is logged, so these refusals quote people's text in a sentence with
// values, which `coded_errors` would leave out.
pub fn respond(request: Request, failure: error.Error) -> Response {
  if failure.client_code() is not "deputy_cannot_own" | "possible_relative" {
    return http.coded_errors(request, failure)
  }

  (sentence, values) = failure.sentence() else panic("that refusal has a sentence")
  body = json.object().put("error", failure.client_code()).put("message", filled(sentence, values))
  http.json(failure.status, body.finish())
}

// This makes one pass, since a value may look like a placeholder.
fn filled(sentence: Str, values: [(Text, Text)]) -> Text {
  var text = ""
  for part in sentence.split('}') {
    (words, placeholder) = part.cut('{')
    text.add(words)
    name = placeholder else continue
    (_, value) = values.first_where(it => it.0 == name) else panic("a placeholder has a value")
    text.add(value)
  }

  text
}

expect filled(`{a} and {b}.`, [("a", `{b}`), ("b", `{a}`)]) == `{b} and {a}.`

// The names in a request's query. The library ignores those that a route doesn't read, which would
// let a mistyped flag pass for one that wasn't sent.
import error
import format
import url
import server/http { Request }

// The query of a route that takes no parameters.
pub data NoQuery is http.Query {}

const names<Q: http.Query>: List<Str> = format.names_of<Q, http.InQuery>()

// Refuses a parameter that isn't one of Q's fields.
pub fn check_names<Q: http.Query>(request: Request) {
  (_, query) = request.target().cut('?')
  for parameter in url.parse_query(query else "") {
    if not names<Q>.has(parameter.name) {
      unknown = error.bad_request("isn't a known parameter", code: "unknown_name")
      fail error.with_field(unknown, parameter.name)
    }
  }
}

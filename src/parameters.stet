// What the routes' queries have in common.
import error
import format
import url
import server/http { Request }

// A yes or no in a query string. A Bool would also take what a form may send, such as "1".
pub type Flag = Text where it == "true" or it == "false", "must be true or false"

pub const off: Flag = "false"

pub fn is_on(flag: Flag) -> Bool { flag == "true" }

// The query of a route that takes no parameters.
pub data NoQuery is http.Query {}

const names<Q: http.Query>: List<Str> = format.names_of<Q, http.InQuery>()

// Refuses a parameter that isn't one of Q's fields. The library would ignore it, which would let a
// mistyped flag pass for one that wasn't sent.
pub fn check_names<Q: http.Query>(request: Request) {
  (_, query) = request.target().cut('?')
  for parameter in url.parse_query(query else "") {
    if not names<Q>.has(parameter.name) {
      unknown = error.bad_request("isn't a known parameter", code: "unknown_name")
      fail error.with_field(unknown, parameter.name)
    }
  }
}

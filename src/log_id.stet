// What a log's id may be.
import error

const id_bytes = ascii_set_where(c => c is 'a'..='z' | 'A'..='Z' | '0'..='9' | '-' | '_' | '.')

// `bad_id` says this in words, so change the two together.
pub type LogId = Text where 1 <= it.size <= 200 and it.bytes.all(byte => id_bytes.has(byte))

// What a client is told of an id that isn't a `LogId`.
pub fn bad_id() -> error.Error {
  error.with_field(error.bad_request("must be 1 to 200 ASCII letters, digits, -, _ or ."), "id")
}

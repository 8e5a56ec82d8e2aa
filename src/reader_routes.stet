// The routes that read logs.
import error
import format
import server/http { Request }
import server/store
import server/updates
import server/verbs { Verbs }
import ./access { Reader }
import ./job_log { JobLog }
import ./log_id { LogId }
import ./page { LineNumber }
import ./parameters { Flag, NoQuery, is_on, off }
import ./policy { ContextLines }
import ./reading { Limits }
import ./replies { Found, Lines, Summary }
import ./searching { Phrase, Query }
import ./state { database, State }

pub fn add_routes(edit router: http.Router<Text>) {
  router.read("GET /logs/:id", show)
  router.read("GET /logs/:id/lines", show_lines)
  router.read("GET /logs/:id/search", search)
  router.stream("GET /logs/:id/follow", follow)
}

fn show(_: Reader<NoQuery>, request: Request, id: LogId) -> Summary {
  database.read(request, state => replies.summary(id, state.log(id)))
}

// A line's number, or if it's negative, how many lines before the end to start.
type Start = Int where it != 0, "can't be 0, since lines are numbered from 1"
type EntryLimit = Int where 1 <= it <= 10_000
const default_limit = 1000

// Which lines a reader asks for.
data Range is http.Query { from: Start = 1, limit: EntryLimit = default_limit }

fn first_line(log: JobLog, from: Start) -> LineNumber {
  if from > 0 { from } else { max(log.line_count() + 1 + from, 1) }
}

fn show_lines(_: Reader<Range>, request: Request, id: LogId, range: Range) -> Lines {
  database.read(request, state => read_lines(state, id, range.from, range.limit))
}

// What a search looks for.
data Sought {
  text: Phrase? = none,
  ignore_case: Flag = off,
  errors: Flag = off,
  context: ContextLines = 0,
}

Sought is http.Query { null_is_none = false }  // So an empty `text` is refused.

fn Sought.to_query(self) -> Query {
  only_errors = is_on(@errors)
  if @text is none and not only_errors {
    fail error.bad_request("A search needs text or errors=true.")
  }

  Query { text: @text, ignores_case: is_on(@ignore_case), only_errors, context: @context }
}

// A flat record's fields are parameters of the query itself. Of several that are bad, the first one
// here is reported.
data Search is http.Query { range: format.Flat<Range>, sought: format.Flat<Sought> }

fn search(_: Reader<Search>, request: Request, id: LogId, asked: Search) -> Found {
  query = asked.sought.value.to_query()
  range = asked.range.value
  limits = Limits { entries: range.limit }
  database.read(request, state => {
    log = state.log(id)
    from = first_line(log, range.from)
    replies.found(log, searching.search(log, state.pages, id, query, from, limits))
  })
}

type WaitSeconds = Int where 0 <= it <= 300

// `from` and `seen` are the `next` and the `seen` of the reader's last reply. This has no `Range`,
// since its `from` can't count from the end, and a bad `seen` is reported before a bad `limit`.
data Following is http.Query {
  from: LineNumber = 1,
  seen: Size = 0,
  limit: EntryLimit = default_limit,
  wait: WaitSeconds = 25,
}

// A whole team may share one token.
const max_followers_per_token = 1000

fn follow(
  reader: Reader<Following>,
  edit out: http.Stream,
  request: Request,
  id: LogId,
  asked: Following,
) {
  options = updates.PollOptions {
    max_wait: 1s * asked.wait,
    max_per_caller: max_followers_per_token,
  }

  _ = updates.long_poll(request, reader.caller.id, options, edit out, () => {
    store.read_state(database.state(), state => state.log(id).has_news(asked.from, asked.seen))
  })

  out.send(database.read(request, state => {
    http.json_of(200, read_lines(state, id, asked.from, asked.limit))
  }))
}

fn read_lines(state: State, id: Str, from: Start, limit: EntryLimit) -> Lines {
  log = state.log(id)
  limits = Limits { entries: limit }
  replies.lines(log, reading.excerpt(log, state.pages, id, first_line(log, from), limits))
}

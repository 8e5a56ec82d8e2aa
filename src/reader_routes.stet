// The routes that read logs.
import error
import server/http { Request }
import server/store
import server/updates
import server/verbs { Verbs }
import ./access { Reader }
import ./flag { Flag }
import ./job_log { JobLog }
import ./log_id { LogId }
import ./page { LineNumber }
import ./parameters { NoQuery }
import ./policy { ContextLines }
import ./reading { Limits }
import ./replies { Found, Lines, Summary }
import ./searching { Phrase, Query }
import ./state { database, State }

pub fn add_routes(edit router: http.Router<Text>) {
  router.read("GET /logs/:id", show)
  router.read("GET /logs/:id/lines", show_lines)
  router.read("GET /logs/:id/search", search)
  router.stream("GET /logs/:id/follow", follow)
}

fn show(_: Reader<NoQuery>, request: Request, id: LogId) -> Summary {
  database.read(request, state => replies.summary(id, state.log(id)))
}

// A line's number, or if it's negative, how many lines before the end to start.
type Start = Int where it != 0, "can't be 0, since lines are numbered from 1"
type EntryLimit = Int where 1 <= it <= 10_000
const default_limit = 1000

data Range is http.Query { from: Start = 1, limit: EntryLimit = default_limit }

fn Range.first_line(self, log: JobLog) -> LineNumber {
  if @from > 0 { @from } else { max(log.line_count() + 1 + @from, 1) }
}

fn show_lines(_: Reader<Range>, request: Request, id: LogId, range: Range) -> Lines {
  database.read(request, state => read_lines(state, id, range))
}

data Sought {
  from: Start = 1,
  limit: EntryLimit = default_limit,
  text: Phrase? = none,
  ignore_case: Flag = "false",
  errors: Flag = "false",
  context: ContextLines = 0,
}

Sought is http.Query { null_is_none = false }  // So an empty `text` is refused.

fn Sought.to_query(self) -> Query {
  only_errors = @errors == "true"
  if @text is none and not only_errors {
    fail error.bad_request("A search needs text or errors=true.")
  }

  Query { text: @text, ignores_case: @ignore_case == "true", only_errors, context: @context }
}

fn search(_: Reader<Sought>, request: Request, id: LogId, sought: Sought) -> Found {
  query = sought.to_query()
  range = Range { from: sought.from, limit: sought.limit }
  limits = Limits { entries: range.limit }
  database.read(request, state => {
    log = state.log(id)
    replies.found(log, searching.search(log, state.pages, id, query, range.first_line(log), limits))
  })
}

type WaitSeconds = Int where 0 <= it <= 300

// `from` and `seen` are the `next` and the `seen` of the reader's last reply.
data Following is http.Query {
  from: LineNumber = 1,
  seen: Size = 0,
  limit: EntryLimit = default_limit,
  wait: WaitSeconds = 25,
}

// A whole team may share one token.
const max_followers_per_token = 1000

fn follow(
  reader: Reader<Following>,
  edit out: http.Stream,
  request: Request,
  id: LogId,
  asked: Following,
) {
  options = updates.PollOptions {
    max_wait: 1s * asked.wait,
    max_per_caller: max_followers_per_token,
  }

  _ = updates.long_poll(request, reader.caller.id, options, edit out, () => {
    store.read_state(database.state(), state => state.log(id).has_news(asked.from, asked.seen))
  })

  range = Range { from: asked.from, limit: asked.limit }
  out.send(database.read(request, state => http.json_of(200, read_lines(state, id, range))))
}

fn read_lines(state: State, id: Str, range: Range) -> Lines {
  log = state.log(id)
  limits = Limits { entries: range.limit }
  replies.lines(log, reading.excerpt(log, state.pages, id, range.first_line(log), limits))
}

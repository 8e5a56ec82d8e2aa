// The routes that read logs.
import server/http { Request, SignedIn }
import server/verbs { Verbs }
import ./job_log { JobLog, LogId }
import ./page { LineNumber }
import ./reading { Limits }
import ./replies { Lines, Summary }
import ./state { database, State }

pub fn add_routes(edit router: http.Router<Text>) {
  router.read("GET /logs/:id", show)
  router.read("GET /logs/:id/lines", show_lines)
}

fn show(_: SignedIn<Text>, request: Request, id: LogId) -> Summary {
  database.read(request, state => replies.summary(id, state.log(id)))
}

// A line's number, or if it's negative, how many lines before the end to start.
type Start = Int where it != 0, "can't be 0, since lines are numbered from 1"
type EntryLimit = Int where 1 <= it <= 10_000
data Range is http.Query { from: Start = 1, limit: EntryLimit = 1000 }

fn Range.first_line(self, log: JobLog) -> LineNumber {
  if @from > 0 { @from } else { max(log.line_count() + 1 + @from, 1) }
}

fn show_lines(_: SignedIn<Text>, request: Request, id: LogId, range: Range) -> Lines {
  database.read(request, state => read_lines(state, id, range))
}

fn read_lines(state: State, id: Str, range: Range) -> Lines {
  log = state.log(id)
  limits = Limits { entries: range.limit }
  replies.lines(log, reading.excerpt(log, state.pages, id, range.first_line(log), limits))
}

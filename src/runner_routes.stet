// The routes that runners write with. Each is safe to repeat, so none needs an idempotency key.
import error
import json { Json }
import server/http { Request, Response }
import server/saved_state { Tx }
import server/verbs { Verbs }
import ./access { Runner }
import ./appending { Refusal }
import ./flag { Flag }
import ./job_log { JobLog, LogId }
import ./parameters { NoQuery }
import ./policy { Wanted }
import ./replies { summary }
import ./state { database, State }

const max_piece_bytes = 1 << 20

// This is enough for a piece to rewrite 4 million lines. With much more, it would hold up the other
// runners until the store gave up on it, so the runner has to send a costlier one in parts.
const max_piece_memory = 512 << 20

pub fn add_routes(edit router: http.Router<Text>) {
  router.write("PUT /logs/:id", create)
  router.write("POST /logs/:id/finish", finish)
  router.write("DELETE /logs/:id", delete)
  router.with(http.Options { max_body: max_piece_bytes, memory: max_piece_memory }, group => {
    group.write("POST /logs/:id/bytes", append)
  })
}

fn create(runner: Runner<NoQuery>, request: Request, id: LogId, wanted: Wanted) -> Response {
  chosen = wanted.to_policy()
  database.write(request, runner.caller, (state, tx) => {
    if state.logs.has(id) {
      existing = own_log(state, tx, id)
      if existing.policy != chosen {
        fail error.conflict("This log exists with another policy.", code: "other_policy")
      }

      return http.json_of(200, summary(id, existing))
    }

    log = JobLog(tx.user_id, chosen)
    state.logs.insert(id, log)
    http.json_of(201, summary(id, log))
  })
}

data Sending { offset: Size, create: Flag = "false", finish: Flag = "false" }
Sending is http.Query { null_is_none = false }  // So an empty flag is refused.

fn append(
  runner: Runner<Sending>,
  request: Request,
  id: LogId,
  asked: Sending,
  piece: http.Body,
) -> Response {
  check_not_encoded(request)
  database.write(request, runner.caller, (state, tx) => {
    // A deleted log still has its row, so it isn't created again.
    is_new = asked.create == "true" and not state.logs.has(id)
    var log = if is_new {
      JobLog(tx.user_id, Wanted {}.to_policy())
    } else {
      own_log(state, tx, id)
    }

    {
      if asked.finish == "true" {
        appending.append_last(edit log, edit state.pages, id, asked.offset, piece.bytes)
      } else {
        appending.append(edit log, edit state.pages, id, asked.offset, piece.bytes)
      }
    } catch Refusal(why) {
      return replies.refusal(why, log)
    }

    save(edit state, edit tx, id, log)
    http.json_of(if is_new { 201 } else { 200 }, summary(id, log))
  })
}

// The library refuses an encoded body that it can't parse, but hands over raw bytes as they came.
fn check_not_encoded(request: Request) {
  codings = request.header_bytes("content-encoding") else return
  for listed in codings.split(',') {
    coding = listed.trim()
    if not coding.is_empty() and not coding.equals_no_case_ascii("identity") {
      fail error.new(415, "the body has to be sent with no content-encoding", code: "bad_type")
    }
  }
}

data Finish is Json { size: Size }

fn finish(runner: Runner<NoQuery>, request: Request, id: LogId, stated: Finish) -> Response {
  database.write(request, runner.caller, (state, tx) => {
    var log = own_log(state, tx, id)
    appending.finish(edit log, stated.size) catch why { return replies.refusal(why, log) }
    save(edit state, edit tx, id, log)
    http.json_of(200, summary(id, log))
  })
}

// Saves a log after a piece or a finish. If it's no longer than it was, that has to work on a full
// disk. A repeat writes nothing, or retries would use up the reserve that deletes need.
fn save(edit state: State, edit tx: Tx, id: Str, log: JobLog) {
  if state.logs.get(id) is some(stored) and stored.size == log.size {
    if stored.status == log.status { return }
    tx.allow_when_full()
  }

  state.logs.put(id, log)
}

const pages_per_removal = 64

// A log's row outlasts it, so that its id is never used again, and a late piece can't land in
// another job's log. Its pages go a few at a time, so as not to hold up other runners. If that's
// cut short, the log is already unreadable, and a repeat removes the rest.
fn delete(runner: Runner<NoQuery>, id: LogId) {
  loop {
    is_empty = database.change(runner.caller, (state, tx) => {
      var log = error.found(state.logs.get(id))
      access.check_may_change(log, tx)
      removed = state.pages.remove_range(:under(id), pages_per_removal)
      if log.status is :deleted and removed.is_empty() { return true }  // A repeat writes nothing.

      tx.allow_when_full()  // A full disk would otherwise refuse a log that has no pages.
      log.delete(removed.sum(((_, stored)) => stored.size()))
      state.logs.put(id, log)
      removed.size < pages_per_removal
    })

    if is_empty { return }
  }
}

fn own_log(state: State, tx: Tx, id: Str) -> JobLog {
  log = state.log(id)
  access.check_may_change(log, tx)
  log
}

// The routes that runners write with. Each is safe to repeat, so none needs an idempotency key.
import error
import json { Json }
import server/http { Request, Response }
import server/saved_state { Tx }
import server/verbs { Verbs }
import ./access { Runner }
import ./appending { Refusal }
import ./job_log { JobLog }
import ./log_id { LogId }
import ./parameters { Flag, NoQuery, is_on, off }
import ./policy { Wanted }
import ./replies
import ./state { database, Pages, State }

const max_piece_bytes = 1 << 20

// This is enough for a piece to rewrite 4 million lines. With much more, it would hold up the other
// runners until the store gave up on it, so the runner has to send a costlier one in parts.
const max_piece_memory = 512 << 20

pub fn add_routes(edit router: http.Router<Text>) {
  router.write("PUT /logs/:id", create)
  router.write("POST /logs/:id/finish", finish)
  router.write("DELETE /logs/:id", delete)
  router.with(http.Options { max_body: max_piece_bytes, memory: max_piece_memory }, group => {
    group.write("POST /logs/:id/bytes", append)
  })
}

fn create(runner: Runner<NoQuery>, request: Request, id: LogId, wanted: Wanted) -> Response {
  chosen = wanted.to_policy()
  database.write(request, runner.caller, (state, tx) => {
    if state.logs.has(id) {
      existing = own_log(state, tx, id)
      if existing.policy != chosen {
        fail error.conflict("This log exists with another policy.", code: "other_policy")
      }

      return replies.accepted(id, existing)
    }

    log = JobLog(tx.user_id, chosen)
    state.logs.insert(id, log)
    replies.accepted(id, log, is_new: true)
  })
}

data Sending { offset: Size, create: Flag = off, finish: Flag = off }
Sending is http.Query { null_is_none = false }  // So an empty flag is refused.

// Returns the log that the piece is for, and whether it's a new one that isn't saved yet. A deleted
// log still has its row, so it isn't created again.
fn Sending.find_log(self, state: State, tx: Tx, id: Str) -> (JobLog, Bool) {
  if is_on(@create) and not state.logs.has(id) {
    return (JobLog(tx.user_id, Wanted {}.to_policy()), true)
  }

  (own_log(state, tx, id), false)
}

fn Sending.add_piece(self, edit log: JobLog, edit pages: Pages, id: Str, piece: [u8]) {
  if is_on(@finish) {
    appending.append_last(edit log, edit pages, id, @offset, piece)
  } else {
    appending.append(edit log, edit pages, id, @offset, piece)
  }
}

fn append(
  runner: Runner<Sending>,
  request: Request,
  id: LogId,
  asked: Sending,
  piece: http.Body,
) -> Response {
  check_not_encoded(request)
  database.write(request, runner.caller, (state, tx) => {
    var (log, is_new) = asked.find_log(state, tx, id)
    asked.add_piece(edit log, edit state.pages, id, piece.bytes) catch Refusal(why) {
      return replies.refusal(why, log)
    }

    save(edit state, edit tx, id, log)
    replies.accepted(id, log, is_new)
  })
}

// The library refuses an encoded body that it can't parse, but hands over raw bytes as they came.
fn check_not_encoded(request: Request) {
  codings = request.header_bytes("content-encoding") else return
  for listed in codings.split(',') {
    coding = listed.trim()
    if not coding.is_empty() and not coding.equals_no_case_ascii("identity") {
      fail error.new(415, "the body has to be sent with no content-encoding", code: "bad_type")
    }
  }
}

data Finish is Json { size: Size }

fn finish(runner: Runner<NoQuery>, request: Request, id: LogId, stated: Finish) -> Response {
  database.write(request, runner.caller, (state, tx) => {
    var log = own_log(state, tx, id)
    appending.finish(edit log, stated.size) catch why { return replies.refusal(why, log) }
    save(edit state, edit tx, id, log)
    replies.accepted(id, log)
  })
}

const pages_per_removal = 64

// A log's row outlasts it, so that its id is never used again, and a late piece can't land in
// another job's log. Its pages go a few at a time, so as not to hold up other runners. If that's
// cut short, the log is already unreadable, and a repeat removes the rest.
fn delete(runner: Runner<NoQuery>, id: LogId) {
  loop {
    is_empty = database.change(runner.caller, (state, tx) => {
      var log = error.found(state.logs.get(id))
      access.check_may_change(log, tx)
      removed = state.pages.remove_range(:under(id), pages_per_removal)
      log.delete(removed.sum(((_, stored)) => stored.size()))
      save(edit state, edit tx, id, log)
      removed.size < pages_per_removal
    })

    if is_empty { return }
  }
}

fn own_log(state: State, tx: Tx, id: Str) -> JobLog {
  log = state.log(id)
  access.check_may_change(log, tx)
  log
}

// Saves a log's row after a piece, a finish or a delete.
//
// A repeat leaves the row as it was, and writes nothing. If it wrote, a runner's retries on a full
// disk would use up the reserve that deletes need. Any other change that adds no bytes to the log
// may use that reserve, so a log can be finished or deleted when the disk is full.
fn save(edit state: State, edit tx: Tx, id: Str, log: JobLog) {
  if state.logs.get(id) is some(stored) and stored.size == log.size {
    is_repeat = stored.status == log.status and stored.kept_bytes == log.kept_bytes
    if is_repeat { return }
    tx.allow_when_full()
  }

  state.logs.put(id, log)
}

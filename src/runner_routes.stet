// The routes that runners write with. Each is safe to repeat, so none needs an idempotency key.
import error
import json { Json }
import server/http { Request, Response }
import server/saved_state { Tx }
import server/verbs { Verbs }
import ./access { Runner }
import ./appending { Refusal }
import ./job_log { JobLog, LogId }
import ./policy { Wanted }
import ./replies { summary }
import ./state { database, State }

const max_piece_bytes = 1 << 20

pub fn add_routes(edit router: http.Router<Text>) {
  router.write("PUT /logs/:id", create)
  router.write("POST /logs/:id/finish", finish)
  router.with(http.Options { max_body: max_piece_bytes }, group => {
    group.write("POST /logs/:id/bytes", append)
  })
}

fn create(runner: Runner, request: Request, id: LogId, wanted: Wanted) -> Response {
  chosen = wanted.to_policy()
  database.write(request, runner.caller, (state, tx) => {
    if state.logs.get(id) is some(existing) {
      access.check_may_change(existing, tx)
      if existing.policy != chosen {
        fail error.conflict("This log exists with another policy.", code: "other_policy")
      }

      return http.json_of(200, summary(id, existing))
    }

    log = JobLog(tx.user_id, chosen)
    state.logs.insert(id, log)
    http.json_of(201, summary(id, log))
  })
}

data At is http.Query { offset: Size }

fn append(runner: Runner, request: Request, id: LogId, at: At, piece: http.Body) -> Response {
  database.write(request, runner.caller, (state, tx) => {
    var log = own_log(state, tx, id)
    appending.append(edit log, edit state.pages, id, at.offset, piece.bytes) catch Refusal(why) {
      return replies.refusal(why, log)
    }

    state.logs.put(id, log)
    http.json_of(200, summary(id, log))
  })
}

data Finish is Json { size: Size }

fn finish(runner: Runner, request: Request, id: LogId, stated: Finish) -> Response {
  database.write(request, runner.caller, (state, tx) => {
    var log = own_log(state, tx, id)
    appending.finish(edit log, stated.size) catch why { return replies.refusal(why, log) }
    state.logs.put(id, log)
    http.json_of(200, summary(id, log))
  })
}

fn own_log(state: State, tx: Tx, id: Str) -> JobLog {
  log = state.log(id)
  access.check_may_change(log, tx)
  log
}

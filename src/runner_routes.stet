// The routes that runners write with. Each is safe to repeat, so none needs an idempotency key.
import error
import json { Json }
import server/http { Request, Response }
import server/verbs { Verbs }
import ./access { Runner }
import ./job_log { JobLog, LogId }
import ./policy { Policy, Wanted }
import ./state { database }

pub fn add_routes(edit router: http.Router<Text>) { router.write("PUT /logs/:id", create) }

data Summary is Json { id: Text, runner: Text, policy: Policy }

fn summary(id: Str, log: JobLog) -> Summary {
  Summary { id, runner: log.runner, policy: log.policy }
}

fn create(runner: Runner, request: Request, id: LogId, wanted: Wanted) -> Response {
  chosen = wanted.to_policy()
  database.write(request, runner.caller, (state, tx) => {
    if state.logs.get(id) is some(existing) {
      access.check_may_change(existing, tx)
      if existing.policy != chosen {
        fail error.conflict("This log exists with another policy.", code: "other_policy")
      }

      return http.json_of(200, summary(id, existing))
    }

    log = JobLog { runner: tx.user_id, policy: chosen }
    state.logs.insert(id, log)
    http.json_of(201, summary(id, log))
  })
}

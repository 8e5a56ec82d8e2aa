// What clients are sent. These types are apart from the stored ones, so that a new stored field
// isn't sent by accident.
import json { Json }
import server/http { Response }
import ./appending { Refusal }
import ./job_log { JobLog }
import ./policy { Policy }

pub data Summary { id: Text, runner: Text, size: Int, lines: Int, kept_bytes: Int, policy: Policy }

pub Summary is Json

pub fn summary(id: Str, log: JobLog) -> Summary {
  Summary {
    id,
    runner: log.runner,
    size: log.size,
    lines: log.line_count(),
    kept_bytes: log.kept_bytes,
    policy: log.policy,
  }
}

// A refusal has the log's size, which tells the runner where to go on from.
data Refused is Json { error: Text, message: Text, size: Int }

pub fn refusal(why: Refusal, log: JobLog) -> Response {
  http.json(409, json.encode(Refused { error: why.name, message: why.message, size: log.size }))
}

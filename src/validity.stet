// What's true of the whole store after any sequence of requests. The proofs about reading and about
// refusals are for a log that holds some job's output, and this is why every log does.
import ./contents { holds, is_kept, leaves_other_logs, pages_hold }
import ./job_log { JobLog }
import ./output { has_bytes, line_at }
import ./page { Place }
import ./state { Pages, State }

pub spec fn is_valid(state: State) -> Bool {
  every id: Text {
    match state.logs.row(id) {
      some(log) => log.status is :deleted or holds_some_output(log, state.pages, id)
      none => every number: Int { state.pages.row((id, number)) is none }
    }
  }
}

pub proof fn new_state_is_valid() { claim is_valid(State {}) }

// No list is longer than 256 TiB, so this says nothing of a log that is.
pub spec fn holds_some_output(log: JobLog, pages: Pages, id: Str) -> Bool {
  opaque
  log.size > 1 << 48 or any output: List<u8> { holds(log, pages, id, output) }
}

// Whether the logs other than `id` still hold what they did.
pub proof fn others_still_hold(pages: Pages, earlier: Pages, log: JobLog, id: Str) {
  about holds_some_output(log, pages, id), holds_some_output(log, earlier, id)
  claim if holds_some_output(log, earlier, id) and every number: Int {
    identical(pages.row((id, number)), earlier.row((id, number)))
  } {
    holds_some_output(log, pages, id)
  }
}

// What a log holds doesn't depend on what its job prints later.
pub proof fn later_bytes_are_free(log: JobLog, pages: Pages, id: Str, output: [u8], fresh: [u8]) {
  require holds(log, pages, id, output)
  claim holds(log, pages, id, output[..log.size] + fresh)
  claim has_bytes(output[..log.size] + fresh, log.size, fresh)

  longer = output[..log.size] + fresh
  prove every at in 0..log.size + 1 { line_at(longer, at) == line_at(output, at) }
}

// What clients are sent. These types are apart from the stored ones, so that a new stored field
// isn't sent by accident.
import error
import json { Json }
import server/http { Request, Response }
import ./appending { Refusal }
import ./job_log { JobLog, Status }
import ./log_id
import ./policy { Policy }
import ./reading { Excerpt, Gap, Line }
import ./searching { Results }

pub data Summary {
  id: Text,
  runner: Text,
  status: Status,
  size: Int,
  lines: Int,
  error_lines: Int,
  kept_bytes: Int,
  policy: Policy,
}

pub Summary is Json

pub fn summary(id: Str, log: JobLog) -> Summary {
  Summary {
    id,
    runner: log.runner,
    status: log.status,
    size: log.size,
    lines: log.line_count(),
    error_lines: log.error_count(),
    kept_bytes: log.kept_bytes,
    policy: log.policy,
  }
}

// The reply to a write that was accepted. `is_new` says whether it created the log.
pub fn accepted(id: Str, log: JobLog, is_new: Bool = false) -> Response {
  http.json_of(if is_new { 201 } else { 200 }, summary(id, log))
}

// A refusal has the log's size, which tells the runner where to go on from.
data Refused is Json { error: Text, message: Text, size: Int }

pub fn refusal(why: Refusal, log: JobLog) -> Response {
  http.json(409, json.encode(Refused { error: why.name, message: why.message, size: log.size }))
}

// The reply to any failure. The library gives 404 for an id that isn't a `LogId`, which wouldn't
// tell a runner what to change.
pub fn failure(request: Request, why: error.Error) -> Response {
  if http.refusal_of(why) is some(:bad_param) and error.field_of(why) == "id" {
    return http.coded_errors(request, log_id.bad_id())
  }

  http.coded_errors(request, why)
}

// `seen` is how far the entries reach. That's less than `size` if they stopped at a limit.
pub data Lines { entries: List<Entry>, next: Int, seen: Int, size: Int, status: Status }
pub Lines is Json

pub type Entry = line(ShownLine) | gap(Gap)
pub Entry is Json { tag = :member("type") }

// A line has `text` if it's valid UTF-8, and otherwise `base64`, so its bytes are exact either way.
// Only a search's lines have `is_match`.
pub data ShownLine {
  number: Int,
  offset: Int,
  text: Text?,
  base64: List<u8>?,
  is_error: Bool,
  is_complete: Bool,
  is_match: Bool? = none,
}

pub fn lines(log: JobLog, excerpt: Excerpt) -> Lines {
  claim result.next == excerpt.next and result.seen == excerpt.end and result.size == log.size
  claim result.entries.size == excerpt.entries.size
  claim every at, entry in excerpt.entries { shows(result.entries[at], entry) }

  entries = excerpt.entries.map(entry => match entry {
    :line(line) => Entry.line(shown_line(log, line))
    :gap(gap) => Entry.gap(gap)
  })

  Lines { entries, next: excerpt.next, seen: excerpt.end, size: log.size, status: log.status }
}

pub data Found { entries: List<Entry>, more: Bool, next: Int, size: Int, status: Status }
pub Found is Json

pub fn found(log: JobLog, results: Results) -> Found {
  claim result.next == results.next and result.more == results.has_more
  claim result.entries.size == results.findings.size
  claim every at, finding in results.findings {
    shows(result.entries[at], finding.entry)
      and (result.entries[at] is not :line(sent) or sent.is_match == finding.is_match)
  }

  entries = results.findings.map(finding => match finding.entry {
    :line(line) => Entry.line(ShownLine { ..shown_line(log, line), is_match: finding.is_match })
    :gap(gap) => Entry.gap(gap)
  })

  Found { entries, more: results.has_more, next: results.next, size: log.size, status: log.status }
}

// Whether the client is sent the entry's numbers and its exact bytes, in just one form.
spec fn shows(shown: Entry, entry: reading.Entry) -> Bool {
  match (shown, entry) {
    (:gap(sent), :gap(gap)) => sent == gap
    (:line(sent), :line(line)) => sent.number == line.number
      and sent.offset == line.offset
      and match sent.text {
        some(text) => text.bytes == line.bytes and sent.base64 is none
        none => sent.base64 == line.bytes
      }
    else => false
  }
}

fn shown_line(log: JobLog, line: Line) -> ShownLine {
  text = line.bytes.utf8()
  ShownLine {
    number: line.number,
    offset: line.offset,
    text,
    base64: if text is none { line.bytes } else { none },
    is_error: line.is_error,
    is_complete: line.number <= log.complete_lines(),
  }
}

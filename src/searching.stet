// Searching a log. This sifts the excerpts that a reader would get, so it serves the same lines and
// gaps.
import ./job_log { JobLog }
import ./page { LineNumber }
import ./policy { max_allowance }
import ./reading { Entry, Limits }
import ./state { Pages }

pub type Phrase = Text
  where 1 <= it.size <= 200 and not it.has('\n'), "must be 1 to 200 bytes on one line"

pub data Query { text: Phrase?, ignores_case: Bool, only_errors: Bool }

fn Query.matches(self, entry: Entry) -> Bool {
  :line(line) = entry else return false
  if @only_errors and not line.is_error { return false }

  text = @text else return true
  if @ignores_case {
    line.bytes.lower_ascii().contains(text.bytes.lower_ascii())
  } else {
    line.bytes.contains(text)
  }
}

fn Query.may_be_hidden_in(self, entry: Entry) -> Bool {
  entry is :gap(gap) and (gap.error_lines > 0 or not @only_errors)
}

pub data Finding { entry: Entry, is_match: Bool }

// `next` is the line to go on from. `has_more` is false once the search has reached the log's end.
pub data Results { findings: List<Finding>, next: LineNumber, has_more: Bool }

// Stops after the finding with which it reaches either limit, or soon after it has looked through
// `max_lines` kept lines. Tests pass a small `first_batch`, so that short logs take many batches.
pub fn search(
  log: JobLog,
  pages: Pages,
  id: Str,
  query: Query,
  from: LineNumber,
  limits: Limits,
  max_lines: Int = 1_000_000,
  first_batch: Int = 1000,
) -> Results {
  var findings = List<Finding>(), bytes = 0, lines_read = 0, next = from
  loop {
    batch = reading.excerpt(log, pages, id, next, batch_limits(first_batch + lines_read))
    for entry in batch.entries {
      is_match = query.matches(entry)
      if not is_match and not query.may_be_hidden_in(entry) { continue }

      findings.push(Finding { entry, is_match })
      if entry is :line(line) { bytes += line.bytes.size }
      is_full = findings.size >= limits.entries or bytes >= limits.bytes
      if is_full and entry.last_line() < log.line_count() {
        return Results { findings, next: entry.last_line() + 1, has_more: true }
      }
    }

    lines_read += batch.entries.count(entry => entry is :line(_))
    next = batch.next
    has_more = batch.end < log.size
    if not has_more or lines_read >= max_lines { return Results { findings, next, has_more } }
  }
}

const max_batch_entries = 50_000

// Batches start small, in case the reply soon fills, and grow, since each rereads a few pages.
fn batch_limits(entries: Int) -> Limits {
  Limits { entries: min(entries, max_batch_entries), bytes: max_allowance }
}

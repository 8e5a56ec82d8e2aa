// Searching a log. This sifts the excerpts that a reader would get, so it serves the same lines and
// gaps.
import ./job_log { JobLog }
import ./page { LineNumber }
import ./policy { ContextLines, max_allowance }
import ./reading { Entry, Limits }
import ./state { Pages }

pub type Phrase = Text
  where 1 <= it.size <= 200 and not it.has('\n'), "must be 1 to 200 bytes on one line"

// A line is near a match if its number is within `context` of that one's.
pub data Query { text: Phrase?, ignores_case: Bool, only_errors: Bool, context: ContextLines }

fn Query.matches(self, entry: Entry) -> Bool {
  :line(line) = entry else return false
  if @only_errors and not line.is_error { return false }

  text = @text else return true
  if @ignores_case {
    line.bytes.lower_ascii().contains(text.bytes.lower_ascii())
  } else {
    line.bytes.contains(text)
  }
}

fn Query.matches_in(self, entries: [Entry]) -> List<Int> {
  entries.filter_map(entry => if @matches(entry) { entry.first_line() } else { none })
}

fn Query.may_be_hidden_in(self, entry: Entry) -> Bool {
  entry is :gap(gap) and (gap.error_lines > 0 or not @only_errors)
}

pub data Finding { entry: Entry, is_match: Bool }

// `next` is the line to go on from. `has_more` is false once the search has reached the log's end.
pub data Results { findings: List<Finding>, next: LineNumber, has_more: Bool }

// Stops after the finding with which it reaches either limit, or soon after it has looked through
// `max_lines` kept lines. Tests pass a small `first_batch`, so that short logs take many batches.
pub fn search(
  log: JobLog,
  pages: Pages,
  id: Str,
  query: Query,
  from: LineNumber,
  limits: Limits,
  max_lines: Int = 1_000_000,
  first_batch: Int = 1000,
) -> Results {
  var findings = List<Finding>(), bytes = 0, lines_read = 0, next = from
  loop {
    batch = reading.excerpt(log, pages, id, next, batch_limits(first_batch + lines_read))
    matches = matches_around(log, pages, id, query, batch.entries)
    for entry in batch.entries {
      if not is_near(entry, matches, query.context) and not query.may_be_hidden_in(entry) {
        continue
      }

      findings.push(Finding { entry, is_match: is_near(entry, matches, 0) })
      if entry is :line(line) { bytes += line.bytes.size }
      is_full = findings.size >= limits.entries or bytes >= limits.bytes
      if is_full and entry.last_line() < log.line_count() {
        return Results { findings, next: entry.last_line() + 1, has_more: true }
      }
    }

    lines_read += batch.entries.count(entry => entry is :line(_))
    next = batch.next
    has_more = batch.end < log.size
    if not has_more or lines_read >= max_lines { return Results { findings, next, has_more } }
  }
}

const max_batch_entries = 50_000

// Batches start small, in case the reply soon fills, and grow, since each rereads a few pages.
fn batch_limits(entries: Int) -> Limits {
  Limits { entries: min(entries, max_batch_entries), bytes: max_allowance }
}

// The numbers of the matches in a batch and within `context` of it, in order.
fn matches_around(log: JobLog, pages: Pages, id: Str, query: Query, batch: [Entry]) -> List<Int> {
  if batch.is_empty() { return [] }

  start = batch[0].first_line()
  end = batch[batch.size - 1].last_line() + 1
  matches_between(log, pages, id, query, max(start - query.context, 1), start)
    + query.matches_in(batch)
    + matches_between(log, pages, id, query, end, end + query.context)
}

// The numbers of the matches from line `start` on, and before line `end`.
fn matches_between(
  log: JobLog,
  pages: Pages,
  id: Str,
  query: Query,
  start: LineNumber,
  end: Int,
) -> List<Int> {
  if end <= start { return [] }

  limits = Limits { entries: end - start, bytes: max_allowance }
  entries = reading.excerpt(log, pages, id, start, limits).entries
  query.matches_in(entries).filter(number => number < end)
}

// Whether the entry has a line within `distance` of one of the matches, which are in order.
fn is_near(entry: Entry, matches: [Int], distance: ContextLines) -> Bool {
  too_early = matches.partition_point(number => number < entry.first_line() - distance)
  matches.get(too_early) is some(number) and number <= entry.last_line() + distance
}

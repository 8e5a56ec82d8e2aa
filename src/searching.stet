// Searching a log. This sifts the excerpts that a reader would get, so it serves the same lines and
// gaps.
import ./contents { holds }
import ./job_log { JobLog }
import ./output { is_line }
import ./page { LineNumber }
import ./policy { ContextLines, max_allowance }
import ./reading { Entry, Limits }
import ./state { Pages }

pub type Phrase = Text
  where 1 <= it.size <= 200 and not it.has('\n'), "must be 1 to 200 bytes on one line"

// A line is near a match if its number is within `context` of that one's.
pub data Query { text: Phrase?, ignores_case: Bool, only_errors: Bool, context: ContextLines }

fn Query.matches(self, entry: Entry) -> Bool {
  claim result == @is_met_by(entry)

  :line(line) = entry else return false
  if @only_errors and not line.is_error { return false }

  text = @text else return true
  if @ignores_case {
    line.bytes.lower_ascii().contains(text.bytes.lower_ascii())
  } else {
    line.bytes.contains(text)
  }
}

spec fn Query.is_met_by(self, entry: Entry) -> Bool {
  entry is :line(line) and (line.is_error or not @only_errors) and @has_text_in(line.bytes)
}

spec fn Query.has_text_in(self, bytes: [u8]) -> Bool {
  opaque
  text = @text else return true
  if not @ignores_case { return bytes.contains(text.bytes) }
  bytes.lower_ascii().contains(text.bytes.lower_ascii())
}

fn Query.matches_in(self, entries: [Entry]) -> List<Int> {
  entries.filter_map(entry => if @matches(entry) { entry.first_line() } else { none })
}

fn Query.may_be_hidden_in(self, entry: Entry) -> Bool {
  entry is :gap(gap) and (gap.error_lines > 0 or not @only_errors)
}

pub data Finding { entry: Entry, is_match: Bool }

// `next` is the line to go on from. `has_more` is false once the search has reached the log's end.
pub data Results { findings: List<Finding>, next: LineNumber, has_more: Bool }

// Stops after the finding with which it reaches either limit, or soon after it has looked through
// `max_lines` kept lines. Tests pass a small `first_batch`, so that short logs take many batches.
pub fn search(
  log: JobLog,
  pages: Pages,
  id: Str,
  query: Query,
  from: LineNumber,
  limits: Limits,
  max_lines: Int = 1_000_000,
  first_batch: Int = 1000,
) -> Results {
  // A line is called a match just if it meets the query.
  claim every finding in result.findings { finding.is_match == query.is_met_by(finding.entry) }

  // As far as it got, what it gives is true, and a search for text hides nothing.
  claim every output: List<u8> {
    if holds(log, pages, id, output) {
      until = if result.has_more { result.next } else { log.line_count() + 1 }
      are_exact(result.findings, log, pages, id, output)
        and hides_nothing(result.findings, query, from, until, log.size, output)
    }
  }

  var findings = List<Finding>(), bytes = 0, lines_read = 0, next = from
  loop {
    invariant every finding in findings { finding.is_match == query.is_met_by(finding.entry) }
    invariant every output: List<u8> {
      if holds(log, pages, id, output) {
        are_exact(findings, log, pages, id, output)
          and hides_nothing(findings, query, from, next, log.size, output)
      }
    }

    wanted = batch_limits(first_batch + lines_read)
    batch = reading.excerpt(log, pages, id, next, wanted)
    prove every output: List<u8> {
      if holds(log, pages, id, output) { batch.skips_no_line(next, log, pages, id, output) }
    } by {
      batch.goes_line_by_line(next, wanted, log, pages, id, output)
    }

    matches = matches_around(log, pages, id, query, batch.entries)
    for at, entry in batch.entries {
      spec reached = batch.line_after(at, next)

      invariant every finding in findings { finding.is_match == query.is_met_by(finding.entry) }
      invariant every output: List<u8> {
        if holds(log, pages, id, output) {
          are_exact(findings, log, pages, id, output)
            and hides_nothing(findings, query, from, reached, log.size, output)
        }
      }

      spec earlier = findings
      is_match = query.matches(entry)
      is_shown = is_match or query.may_be_hidden_in(entry) or is_near(entry, matches, query.context)
      if is_shown { findings.push(Finding { entry, is_match }) }

      prove every output: List<u8> {
        if holds(log, pages, id, output) {
          hides_nothing(findings, query, from, entry.last_line() + 1, log.size, output)
        }
      } by {
        entry_hides_nothing(findings, query, entry, log, pages, id, output)
        ranges_join(findings, earlier, query, from, reached, entry, log.size, output)
      }

      if not is_shown { continue }
      if entry is :line(line) { bytes += line.bytes.size }
      is_full = findings.size >= limits.entries or bytes >= limits.bytes
      if is_full and entry.last_line() < log.line_count() {
        return Results { findings, next: entry.last_line() + 1, has_more: true }
      }
    }

    lines_read += batch.entries.count(entry => entry is :line(_))
    next = batch.next
    has_more = batch.end < log.size
    if not has_more or lines_read >= max_lines { return Results { findings, next, has_more } }
  }
}

const max_batch_entries = 50_000

// Batches start small, in case the reply soon fills, and grow, since each rereads a few pages.
fn batch_limits(entries: Int) -> Limits {
  Limits { entries: min(entries, max_batch_entries), bytes: max_allowance }
}

// The numbers of the matches in a batch and within `context` of it, in order.
fn matches_around(log: JobLog, pages: Pages, id: Str, query: Query, batch: [Entry]) -> List<Int> {
  if batch.is_empty() { return [] }

  start = batch[0].first_line()
  end = batch[batch.size - 1].last_line() + 1
  matches_between(log, pages, id, query, max(start - query.context, 1), start)
    + query.matches_in(batch)
    + matches_between(log, pages, id, query, end, end + query.context)
}

// The numbers of the matches from line `start` on, and before line `end`.
fn matches_between(
  log: JobLog,
  pages: Pages,
  id: Str,
  query: Query,
  start: LineNumber,
  end: Int,
) -> List<Int> {
  if end <= start { return [] }

  limits = Limits { entries: end - start, bytes: max_allowance }
  entries = reading.excerpt(log, pages, id, start, limits).entries
  query.matches_in(entries).filter(number => number < end)
}

// Whether the entry has a line within `distance` of one of the matches, which are in order.
fn is_near(entry: Entry, matches: [Int], distance: ContextLines) -> Bool {
  too_early = matches.partition_point(number => number < entry.first_line() - distance)
  matches.get(too_early) is some(number) and number <= entry.last_line() + distance
}

spec fn are_exact(findings: [Finding], log: JobLog, pages: Pages, id: Str, output: [u8]) -> Bool {
  every finding in findings { finding.entry.is_exact(log, pages, id, output) }
}

// Whether each line of the output that has the text, from line `from` on and before line `until`,
// is a match or is in a gap. This says nothing of a search for errors, since no proof knows which
// lines those are.
spec fn hides_nothing(
  findings: [Finding],
  query: Query,
  from: Int,
  until: Int,
  size: Int,
  output: [u8],
) -> Bool {
  opaque
  query.only_errors or every number: Int, start: Int, end: Int {
    if from <= number < until
        and is_line(output, size, number, start, end)
        and query.has_text_in(output[start..end]) {
      reports(findings, number)
    }
  }
}

spec fn reports(findings: [Finding], number: Int) -> Bool {
  any finding in findings {
    finding.entry.first_line() <= number <= finding.entry.last_line()
      and (finding.is_match or finding.entry is :gap(_))
  }
}

proof fn entry_hides_nothing(
  findings: [Finding],
  query: Query,
  entry: Entry,
  log: JobLog,
  pages: Pages,
  id: Str,
  output: [u8],
) {
  require entry.is_exact(log, pages, id, output)
  require if query.is_met_by(entry) or (entry is :gap(_) and not query.only_errors) {
    findings.last() is some(last)
      and last.entry == entry
      and last.is_match == query.is_met_by(entry)
  }

  claim hides_nothing(findings, query, entry.first_line(), entry.last_line() + 1, log.size, output)
}

proof fn ranges_join(
  findings: [Finding],
  earlier: [Finding],
  query: Query,
  from: Int,
  reached: Int,
  entry: Entry,
  size: Int,
  output: [u8],
) {
  require every finding in earlier { findings.has(finding) }
  require hides_nothing(earlier, query, from, reached, size, output), entry.first_line() <= reached
  require hides_nothing(findings, query, entry.first_line(), entry.last_line() + 1, size, output)
  claim hides_nothing(findings, query, from, entry.last_line() + 1, size, output)
}

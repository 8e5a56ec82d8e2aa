// Putting a log's lines back together from its pages. Gaps aren't stored. Each is worked out from
// the lines on either side of it, so the lines and the gaps always add up to the whole log.
part collector

import ./contents { holds, is_kept, is_whole }
import ./job_log { JobLog }
import ./output { has_bytes, line_at, lines_in, starts_line }
import ./page { Boundary, Fragment, LineNumber, Page, Place, page_of }
import ./state { Pages }

// `bytes` includes the line's newline, if it has one.
pub data Line { number: LineNumber, offset: Size, bytes: List<u8>, is_error: Bool }
pub data Gap { first_line: Int, last_line: Int, offset: Int, size: Int, error_lines: Int }
pub type Entry = line(Line) | gap(Gap)

pub fn Entry.first_line(self) -> Int {
  match self {
    :line(line) => line.number
    :gap(gap) => gap.first_line
  }
}

pub fn Entry.last_line(self) -> Int {
  match self {
    :line(line) => line.number
    :gap(gap) => gap.last_line
  }
}

// `next` is the line to ask for next. That's the last one again if it may still grow. `end` is
// the offset at which the entries end, or the log's size if there are none.
pub data Excerpt { entries: List<Entry>, next: LineNumber, end: Int }

// An excerpt stops after the entry with which it reaches either limit.
pub data Limits { entries: Int, bytes: Int = 1 << 20 } where entries >= 1 and bytes >= 1

// If line `from` was dropped, the excerpt begins with the whole of the gap that it's in.
pub fn excerpt(log: JobLog, pages: Pages, id: Str, from: LineNumber, limits: Limits) -> Excerpt {
  // Each line is whole, with the job's own number and bytes, and the lines and the gaps cover the
  // log from line `from` on with no hole or overlap. Which lines are errors is only tested.
  claim every output: List<u8> {
    if holds(log, pages, id, output) {
      are_true(result.entries, from, pages, id, output)
        and result.ends_well(log, from, limits, output)
    }
  }

  if from > log.line_count() { return Excerpt { entries: [], next: from, end: log.size } }

  (first_page, reached) = start_before(log, pages, id, from)
  var collector = Collector { from, limits, reached }
  spec var unread = first_page
  for row in pages.all().under(id).from((id, first_page)) {
    invariant collector.from == from and collector.limits == limits
    invariant every number: Int {
      _rest.rows_left().has((id, number))
        == (number >= unread and pages.row((id, number)) is not none)
    }

    invariant every output: List<u8> {
      if holds(log, pages, id, output) {
        collector.is_sound(log, pages, id, output) and collector.is_at_page(unread, log, pages, id)
      }
    }

    spec number = row.key().1
    stored = row.value()
    prove row.key().0 == id and pages.row((id, number)) == stored and number >= unread
    prove every skipped: Int {
      if unread <= skipped < number { pages.row((id, skipped)) is none }
    }

    prove every output: List<u8> {
      if holds(log, pages, id, output) { collector.is_at_page(number, log, pages, id) }
    } by {
      collector.skips_missing_pages(unread, number, log, pages, id, output)
    }

    if not collector.add_page(stored) { return collector.cut_short() }
    spec unread = number + 1
  }

  prove every output: List<u8> {
    if holds(log, pages, id, output) {
      every at in collector.reached.offset..log.size { not is_kept(pages, id, at) }
    }
  }

  collector.finish(log)
}

// Finds the last page that has only earlier lines than `line`. Returns the number after that
// page's, and where its bytes end, since a gap at `line` may begin there.
fn start_before(log: JobLog, pages: Pages, id: Str, line: LineNumber) -> (Int, Boundary) {
  claim every limits: Limits, output: List<u8> {
    collector = Collector { from: line, limits, reached: result.1 }
    if holds(log, pages, id, output) {
      collector.is_sound(log, pages, id, output) and collector.is_at_page(result.0, log, pages, id)
    }
  }

  earlier = pages.all_by(it => it.last_line).under(id).before((id, line))
  [(_, number)] = earlier.reversed().limit(1).keys() else return (0, Boundary {})
  if pages.get((id, number)) is some(stored)
      and stored.fragments.last() is some(last)
      and last.line < line {
    return (number + 1, last.after())
  }

  panic("the index has each page under its last line")
}

// Whether the first entry has line `from` in it, each of the others starts where the one before it
// ends, and all of them are true. So all but the last end where a line does.
spec fn are_true(entries: [Entry], from: Int, pages: Pages, id: Str, output: [u8]) -> Bool {
  every at, entry in entries {
    entry.is_true(pages, id, output)
      and if at == 0 {
        line_at(output, entry.start()) <= from <= line_at(output, entry.end() - 1)
      } else {
        entry.start() == entries[at - 1].end()
      }
  }
}

// An entry starts where a line does, and has the numbers of the lines that it covers. A line has
// the output's bytes, and a gap hides none that's kept.
spec fn Entry.is_true(self, pages: Pages, id: Str, output: [u8]) -> Bool {
  opaque
  first_line = line_at(output, @start())
  last_line = line_at(output, @end() - 1)
  0 <= @start() < @end() and starts_line(output, @start()) and match self {
    :line(line) => line.number == first_line
      and line.number == last_line
      and has_bytes(output, line.offset, line.bytes)
    :gap(gap) => gap.first_line == first_line
      and gap.last_line == last_line
      and every at in @start()..@end() { not is_kept(pages, id, at) }
  }
}

// An excerpt is only empty past the log's last line. It goes on to the end of the log, or else
// it's full, stops where a line does, and names the line after that.
spec fn Excerpt.ends_well(self, log: JobLog, from: Int, limits: Limits, output: [u8]) -> Bool {
  last = @entries.last()
    else return from > lines_in(output, log.size) and @next == from and @end == log.size

  if @end != last.end() { return false }
  if last.end() == log.size {
    return @next
      == if log.status is :growing {
        line_at(output, log.size)
      } else {
        lines_in(output, log.size) + 1
      }
  }

  last.end() < log.size
    and starts_line(output, last.end())
    and @next == line_at(output, last.end())
    and (@entries.size >= limits.entries or text_size(@entries) >= limits.bytes)
}

spec fn text_size(entries: [Entry]) -> Int {
  entries.sum(entry => if entry is :line(line) { line.bytes.size } else { 0 })
}

spec fn Entry.start(self) -> Int {
  match self {
    :line(line) => line.offset
    :gap(gap) => gap.offset
  }
}

spec fn Entry.end(self) -> Int {
  match self {
    :line(line) => line.offset + line.bytes.size
    :gap(gap) => gap.offset + gap.size
  }
}

// Whether the entry is true, and goes on until a line or the log ends.
pub spec fn Entry.is_exact(self, log: JobLog, pages: Pages, id: Str, output: [u8]) -> Bool {
  opaque
  @is_true(pages, id, output)
    and @end() <= log.size
    and (@end() == log.size or starts_line(output, @end()))
}

// The line after the first `count` entries of an excerpt that began at `from`.
pub spec fn Excerpt.line_after(self, count: Int, from: Int) -> Int {
  if @entries.get(count - 1) is some(entry) { entry.last_line() + 1 } else { from }
}

// What the claim on `excerpt` comes to, in terms of line numbers.
pub spec fn Excerpt.skips_no_line(
  self,
  from: Int,
  log: JobLog,
  pages: Pages,
  id: Str,
  output: [u8],
) -> Bool {
  after = @line_after(@entries.size, from)
  (if @end < log.size { @next == after } else { after > log.line_count() })
    and every at, entry in @entries {
      entry.is_exact(log, pages, id, output)
        and entry.first_line() <= @line_after(at, from) <= entry.last_line()
    }
}

pub proof fn Excerpt.goes_line_by_line(
  self,
  from: Int,
  limits: Limits,
  log: JobLog,
  pages: Pages,
  id: Str,
  output: [u8],
) {
  require log.counts(output)
  require are_true(@entries, from, pages, id, output), @ends_well(log, from, limits, output)
  claim @skips_no_line(from, log, pages, id, output)

  prove every at, entry in @entries { entry.end() <= log.size } by {
    ends_ascend(@entries, at, from, pages, id, output)
  }
}

proof fn ends_ascend(entries: [Entry], at: Int, from: Int, pages: Pages, id: Str, output: [u8]) {
  require are_true(entries, from, pages, id, output), 0 <= at < entries.size
  claim entries[at].end() <= entries[entries.size - 1].end()
  decreases entries.size - at

  if at + 1 < entries.size { ends_ascend(entries, at + 1, from, pages, id, output) }
}

// Putting a log's lines back together from its pages. Gaps aren't stored. Each is worked out from
// the lines on either side of it, so the lines and the gaps always add up to the whole log.
import ./job_log { JobLog }
import ./page { Boundary, Fragment, LineNumber }
import ./state { Pages }

// `bytes` includes the line's newline, if it has one.
pub data Line { number: LineNumber, offset: Size, bytes: List<u8>, is_error: Bool }
pub data Gap { first_line: Int, last_line: Int, offset: Int, size: Int, error_lines: Int }
pub type Entry = line(Line) | gap(Gap)

// `next` is the line to ask for next. That's the last one again if it may still grow.
pub data Excerpt { entries: List<Entry>, next: LineNumber }

// An excerpt stops after the entry with which it reaches either limit.
pub data Limits { entries: Int, bytes: Int = 1 << 20 } where entries >= 1 and bytes >= 1

// If line `from` was dropped, the excerpt begins with the whole of the gap that it's in.
pub fn excerpt(log: JobLog, pages: Pages, id: Str, from: LineNumber, limits: Limits) -> Excerpt {
  if from > log.line_count() { return Excerpt { entries: [], next: from } }

  var collector = Collector { from, limits }
  for row in pages.all().under(id).from((id, last_page_before(pages, id, from) else 0)) {
    for fragment in row.value().fragments {
      if not collector.add(fragment) { return collector.cut_short() }
    }
  }

  if not collector.skip_to(log.end()) { return collector.cut_short() }
  Excerpt { entries: collector.entries, next: log.complete_lines() + 1 }
}

// Reading starts a page early, since a gap at `line` may begin there.
fn last_page_before(pages: Pages, id: Str, line: LineNumber) -> Int? {
  keys = pages.all_by(it => it.last_line).under(id).before((id, line)).reversed().limit(1).keys()
  keys.first().map(key => key.1)
}

type Collector {
  from: LineNumber,
  limits: Limits,
  entries: List<Entry> = [],
  bytes: Int = 0,
  reached: Boundary = Boundary {},  // The end of the last fragment or gap.
}

// Returns false if the excerpt is full.
fn Collector.add(edit self, fragment: Fragment) -> Bool {
  if fragment.line >= @from {
    if edit @entries.last() is some(:line(line)) and line.number == fragment.line {
      line.bytes.extend(fragment.bytes)
      line.is_error = fragment.is_error
    } else {
      if not @skip_to(fragment.before()) or @is_full() { return false }
      @entries.push(:line(line_starting_with(fragment)))
    }

    @bytes += fragment.bytes.size
  }

  @reached = fragment.after()
  true
}

fn line_starting_with(fragment: Fragment) -> Line {
  Line {
    number: fragment.line,
    offset: fragment.offset,
    bytes: fragment.bytes,
    is_error: fragment.is_error,
  }
}

// Adds the gap that ends at `boundary`, if there is one and it was asked for. Returns false if
// there's no room for it.
fn Collector.skip_to(edit self, boundary: Boundary) -> Bool {
  if boundary.offset == @reached.offset or boundary.lines < @from { return true }
  if @is_full() { return false }

  @entries.push(:gap(Gap {
    first_line: @reached.lines + 1,
    last_line: boundary.lines,
    offset: @reached.offset,
    size: boundary.offset - @reached.offset,
    error_lines: boundary.errors - @reached.errors,
  }))

  @reached = boundary
  true
}

fn Collector.is_full(self) -> Bool { @entries.size >= @limits.entries or @bytes >= @limits.bytes }

fn Collector.cut_short(take self) -> Excerpt {
  Excerpt { entries: @entries, next: @reached.lines + 1 }
}

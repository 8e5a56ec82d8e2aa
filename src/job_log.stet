// What's known about one log, apart from its bytes.
import server/store
import ./markers { Search }
import ./page { Boundary, Fragment, LineNumber, Page }
import ./pins { Pins }
import ./policy { Policy }

const id_bytes = ascii_set_where(c => c is 'a'..='z' | 'A'..='Z' | '0'..='9' | '-' | '_' | '.')

pub type LogId = Text where 1 <= it.size <= 200 and it.bytes.all(byte => id_bytes.has(byte))

pub type PageSize = Int where 1 <= it <= 1 << 20

pub type Status = growing | finished | deleted

pub type JobLog {
  pub readonly runner: Text,
  pub readonly policy: Policy,
  pub readonly page_size: PageSize,
  pub readonly status: Status = :growing,
  pub readonly size: Size = 0,  // Every byte that was ever appended.
  pub readonly kept_bytes: Size = 0,
  ended_lines: Size = 0,
  open_line_size: Size = 0,  // The bytes since the last newline.
  ended_errors: Size = 0,
  marker_search: Search = Search(),  // In the bytes since the last newline.
  pins: Pins = Pins(),
  last_dropped_line: LineNumber? = none,
}

pub JobLog is store.Row

// Tests pass a small `page_size`, so that short logs span many pages.
pub fn JobLog.new(runner: Str, policy: Policy, page_size: PageSize = 8192) -> JobLog {
  JobLog { runner, policy, page_size }
}

pub fn JobLog.line_count(self) -> Int {
  @ended_lines + if @open_line_size > 0 { 1 } else { 0 }
}

pub fn JobLog.error_count(self) -> Int {
  @ended_errors + if @marker_search.is_found { 1 } else { 0 }
}

// How many lines can't grow any more. That includes a finished log's last, even with no newline.
pub fn JobLog.complete_lines(self) -> Int {
  if @status is :growing { @ended_lines } else { @line_count() }
}

// Whether a reader who wants `line` next, and last saw the log at `seen_size`, has anything to
// learn.
pub fn JobLog.has_news(self, line: LineNumber, seen_size: Size) -> Bool {
  @status is not :growing or line <= @ended_lines or (line <= @line_count() and @size > seen_size)
}

pub fn JobLog.finish(edit self) { @status = :finished }

// Marks the log as deleted, and counts `removed` as gone from its pages.
pub fn JobLog.delete(edit self, removed: Size) {
  @status = :deleted
  @kept_bytes -= removed
  @marker_search = Search()  // It holds some of the last line.
}

// The number of the page that covers `offset`.
pub fn JobLog.page_at(self, offset: Int) -> Int { offset / @page_size }

pub fn JobLog.end(self) -> Boundary {
  Boundary { offset: @size, lines: @line_count(), errors: @error_count() }
}

// What a log's new bytes add to its pages. The stored bytes from `pin_from` on have to be pinned,
// which is none of them if it's the size that the log had.
pub data Growth { fragments: List<Fragment>, pin_from: Int }

// Counts `bytes` as the log's next ones, and cuts them at the end of each line and page.
pub fn JobLog.extend(edit self, bytes: [u8]) -> Growth {
  claim @size == old @size + bytes.size

  var fragments = List<Fragment>(), pin_from = @size, done = 0
  while done < bytes.size {
    in_page = bytes[done..].first_items(@page_size - @size % @page_size)
    part = if in_page.find('\n') is some(newline) { in_page[..newline + 1] } else { in_page }
    fragments.push(@add_part(part))
    done += part.size

    if part.ends_with("\n") {
      first_pinned = @size - @end_line()
      page.pin_from(edit fragments, first_pinned)
      pin_from = min(pin_from, first_pinned)
    }
  }

  Growth { fragments, pin_from }
}

fn JobLog.add_part(edit self, part: [u8]) -> Fragment {
  @marker_search.add(@policy.error_markers, part)
  fragment = Fragment {
    offset: @size,
    line: @ended_lines + 1,
    bytes: part,
    errors_before: @ended_errors,
    is_error: @marker_search.is_found,
  }

  @size += part.size
  @kept_bytes += part.size
  @open_line_size += part.size
  fragment
}

// Returns how many bytes at the end of the log to pin.
fn JobLog.end_line(edit self) -> Size {
  pinned = @pins.add_line(@policy, @open_line_size, @marker_search.is_found)
  @ended_lines += 1
  @ended_errors = @error_count()
  @open_line_size = 0
  @marker_search = Search()
  pinned
}

// Drops lines that aren't pinned, oldest first, until the log is within its allowance. It has to be
// given the pages in order. Once part of a line is dropped, so is the rest, even if it comes later.
pub fn JobLog.trim(edit self, stored: Page) -> Page {
  var survivors = List<Fragment>()
  for fragment in stored.fragments {
    is_due = @kept_bytes > @policy.allowance or @last_dropped_line == fragment.line
    if is_due and not fragment.is_pinned {
      @kept_bytes -= fragment.bytes.size
      @last_dropped_line = fragment.line
    } else {
      survivors.push(fragment)
    }
  }

  Page { fragments: survivors }
}

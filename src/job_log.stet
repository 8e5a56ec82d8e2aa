// A log's row, which has what's known about it apart from its bytes. Those are in its pages.
part cutting

import server/store
import ./drops { LongLine }
import ./markers { MarkerScan }
import ./output { has_bytes, line_at, lines_of_part, newline_starts_line, starts_line }
import ./page { Boundary, Fragment, LineNumber, is_run, offset_of, page_of }
import ./pins { Pins }
import ./policy { Policy }

pub type PageSize = Int where 1 <= it <= 1 << 20

pub type Status = growing | finished | deleted

pub type JobLog {
  pub readonly runner: Text,
  pub readonly policy: Policy,
  pub readonly page_size: PageSize,
  pub readonly status: Status = :growing,
  pub readonly size: Size = 0,  // Every byte that was ever appended.
  pub readonly kept_bytes: Size = 0,
  ended_lines: Size = 0,
  pub readonly open_line_size: Size = 0,  // The bytes since the last newline.
  ended_errors: Size = 0,
  marker_scan: MarkerScan = MarkerScan(),  // In the bytes since the last newline.
  pins: Pins = Pins(),
  pub readonly last_dropped_line: LineNumber? = none,  // Any more of it is dropped as it comes.
}
  // The opening and the passages always leave the ending its share.
  claim @pins.bytes + @policy.ending_bytes <= @policy.allowance

pub JobLog is store.Row { marker_scan as "marker_search" }

// Tests pass a small `page_size`, so that short logs span many pages.
pub fn JobLog.new(runner: Str, policy: Policy, page_size: PageSize = 8192) -> JobLog {
  JobLog { runner, policy, page_size }
}

// Whether the log has counted the lines in its first `size` bytes of the output.
pub spec fn JobLog.counts(self, output: [u8]) -> Bool {
  @size <= output.size
    and @ended_lines + 1 == line_at(output, @size)
    and (@open_line_size == 0) == starts_line(output, @size)
}

pub fn JobLog.line_count(self) -> Int {
  @ended_lines + if @open_line_size > 0 { 1 } else { 0 }
}

pub fn JobLog.error_count(self) -> Int {
  @ended_errors + if @marker_scan.is_error() { 1 } else { 0 }
}

pub fn JobLog.pinned_bytes(self) -> Size { @pins.bytes }

// How many lines can't grow any more. That includes a finished log's last, even with no newline.
pub fn JobLog.complete_lines(self) -> Int {
  if @status is :growing { @ended_lines } else { @line_count() }
}

// Whether a reader who wants `line` next, and has read as far as the offset `seen`, has anything to
// learn.
pub fn JobLog.has_news(self, line: LineNumber, seen: Size) -> Bool {
  // One who goes on from where an excerpt ended waits just if that's the end of a growing log.
  claim if @status is not :growing { result }
  claim every output: List<u8> {
    if @status is :growing and @counts(output) and seen <= @size and line == line_at(output, seen) {
      result == (seen < @size)
    }
  }

  @status is not :growing or line <= @ended_lines or (line <= @line_count() and @size > seen)
}

pub fn JobLog.finish(edit self) { @status = :finished }

// Marks the log as deleted, and counts `removed` as gone from its pages.
pub fn JobLog.delete(edit self, removed: Size) {
  // None of the job's output is left in the log's own row.
  claim @marker_scan == MarkerScan()

  @status = :deleted
  @kept_bytes -= removed
  @marker_scan = MarkerScan()  // It holds some of the last line.
}

// Counts a fragment that trimming has taken out of the log's pages.
pub fn JobLog.count_dropped(edit self, fragment: Fragment) {
  @kept_bytes -= fragment.bytes.size
  @last_dropped_line = fragment.line
}

// The number of the page that covers `offset`.
pub fn JobLog.page_at(self, offset: Int) -> Int {
  claim if offset >= 0 { result == page_of(offset, @page_size) }

  offset / @page_size
}

pub fn JobLog.end(self) -> Boundary {
  Boundary { offset: @size, lines: @line_count(), errors: @error_count() }
}

// Whether `line` is the one that was dropped last, so that any more of it will be too.
pub spec fn JobLog.dropped_last(self, line: Int) -> Bool {
  @last_dropped_line is some(dropped) and dropped == line
}

// What's known about one log, apart from its bytes.
import server/store
import ./drops as ending { LongLine }
import ./markers { MarkerScan }
import ./output { has_bytes, line_at, lines_in, lines_of_part, newline_starts_line, starts_line }
import ./page { Boundary, Fragment, LineNumber, Page, Place, is_run, offset_of, page_of }
import ./pins { Pins }
import ./policy { Policy }

const id_bytes = ascii_set_where(c => c is 'a'..='z' | 'A'..='Z' | '0'..='9' | '-' | '_' | '.')

pub type LogId = Text where 1 <= it.size <= 200 and it.bytes.all(byte => id_bytes.has(byte))

pub type PageSize = Int where 1 <= it <= 1 << 20

pub type Status = growing | finished | deleted

pub type JobLog {
  pub readonly runner: Text,
  pub readonly policy: Policy,
  pub readonly page_size: PageSize,
  pub readonly status: Status = :growing,
  pub readonly size: Size = 0,  // Every byte that was ever appended.
  pub readonly kept_bytes: Size = 0,
  ended_lines: Size = 0,
  pub readonly open_line_size: Size = 0,  // The bytes since the last newline.
  ended_errors: Size = 0,
  marker_scan: MarkerScan = MarkerScan(),  // In the bytes since the last newline.
  pins: Pins = Pins(),
  pub readonly last_dropped_line: LineNumber? = none,  // Any more of it is dropped as it comes.
}
  // The opening and the passages always leave the ending its share.
  claim @pins.bytes + @policy.ending_bytes <= @policy.allowance

pub JobLog is store.Row { marker_scan as "marker_search" }

// Tests pass a small `page_size`, so that short logs span many pages.
pub fn JobLog.new(runner: Str, policy: Policy, page_size: PageSize = 8192) -> JobLog {
  JobLog { runner, policy, page_size }
}

// Whether the log has counted the lines in its first `size` bytes of the output.
pub spec fn JobLog.counts(self, output: [u8]) -> Bool {
  @size <= output.size
    and @ended_lines + 1 == line_at(output, @size)
    and (@open_line_size == 0) == starts_line(output, @size)
}

pub fn JobLog.line_count(self) -> Int {
  @ended_lines + if @open_line_size > 0 { 1 } else { 0 }
}

pub fn JobLog.error_count(self) -> Int {
  @ended_errors + if @marker_scan.is_error() { 1 } else { 0 }
}

pub fn JobLog.pinned_bytes(self) -> Size { @pins.bytes }

// How many lines can't grow any more. That includes a finished log's last, even with no newline.
pub fn JobLog.complete_lines(self) -> Int {
  if @status is :growing { @ended_lines } else { @line_count() }
}

// Whether a reader who wants `line` next, and has read as far as the offset `seen`, has anything to
// learn.
pub fn JobLog.has_news(self, line: LineNumber, seen: Size) -> Bool {
  // One who goes on from where an excerpt ended waits just if that's the end of a growing log.
  claim if @status is not :growing { result }
  claim every output: List<u8> {
    if @status is :growing and @counts(output) and seen <= @size and line == line_at(output, seen) {
      result == (seen < @size)
    }
  }

  @status is not :growing or line <= @ended_lines or (line <= @line_count() and @size > seen)
}

pub fn JobLog.finish(edit self) { @status = :finished }

// Marks the log as deleted, and counts `removed` as gone from its pages.
pub fn JobLog.delete(edit self, removed: Size) {
  // None of the job's output is left in the log's own row.
  claim @marker_scan == MarkerScan()

  @status = :deleted
  @kept_bytes -= removed
  @marker_scan = MarkerScan()  // It holds some of the last line.
}

// Counts a fragment that trimming has taken out of the log's pages.
pub fn JobLog.count_dropped(edit self, fragment: Fragment) {
  @kept_bytes -= fragment.bytes.size
  @last_dropped_line = fragment.line
}

// The number of the page that covers `offset`.
pub fn JobLog.page_at(self, offset: Int) -> Int {
  claim if offset >= 0 { result == page_of(offset, @page_size) }

  offset / @page_size
}

pub fn JobLog.end(self) -> Boundary {
  Boundary { offset: @size, lines: @line_count(), errors: @error_count() }
}

// What a log's new bytes add to its pages. The stored bytes from `pin_from` on have to be pinned,
// which is none of them if it's the size that the log had. `long_lines` leaves out one that has
// already been dropped.
pub data Growth { fragments: List<Fragment>, pin_from: Int, long_lines: List<LongLine> }

// Counts `bytes` as the log's next ones, and cuts them at the end of each line and page.
pub fn JobLog.extend(edit self, bytes: [u8]) -> Growth {
  claim @size == old @size + bytes.size and @kept_bytes == old @kept_bytes + bytes.size
  claim @ended_lines == old @ended_lines + newlines(bytes)
  claim result.fragments.flat_map(fragment => fragment.bytes) == bytes
  claim every fragment in result.fragments {
    is_cut_from(fragment, bytes, old @size, old @ended_lines)
      and is_in_one_page(fragment, @page_size)
  }

  claim is_run(result.fragments, @size, @page_size)
    and offset_of(result.fragments, 0, @size) == old @size
  claim every output: List<u8> {
    if (old self).counts(output) and has_bytes(output, old @size, bytes) {
      @counts(output) and every fragment in result.fragments { fragment.is_part_of(output) }
    }
  }

  var fragments = List<Fragment>(), long_lines = List<LongLine>(), pin_from = @size, done = 0
  while done < bytes.size {
    invariant @size == old @size + done
      and @ended_lines == old @ended_lines + newlines(bytes[..done])
    invariant every fragment in fragments {
      is_cut_from(fragment, bytes, old @size, old @ended_lines)
        and is_in_one_page(fragment, @page_size)
    }

    invariant is_run(fragments, @size, @page_size) and offset_of(fragments, 0, @size) == old @size
    invariant (@open_line_size == 0)
      == if done == 0 { old @open_line_size == 0 } else { bytes[done - 1] == '\n' }

    in_page = bytes[done..].first_items(@page_size - @size % @page_size)
    part = if in_page.find('\n') is some(newline) { in_page[..newline + 1] } else { in_page }
    fragments.push(@add_part(part))
    done += part.size

    if (part.ends_with("\n") or done == bytes.size) and @long_open_line() is some(line) {
      long_lines.push(line)
    }

    if part.ends_with("\n") {
      first_pinned = @size - @end_line()
      page.pin_from(edit fragments, first_pinned)
      pin_from = min(pin_from, first_pinned)
    }
  }

  prove every output: List<u8> {
    if (old self).counts(output) and has_bytes(output, old @size, bytes) {
      @counts(output) and every fragment in fragments { fragment.is_part_of(output) }
    }
  } by {
    lines_of_part(output, old @size, bytes, bytes.size)
    newline_starts_line(output, @size)
    prove every fragment in fragments { fragment.is_part_of(output) } by {
      cut_is_part_of(fragment, bytes, old @size, output)
    }
  }

  Growth { fragments, pin_from, long_lines }
}

spec fn newlines(bytes: [u8]) -> Int { bytes.count(byte => byte == '\n') }

// Whether the fragment is part of one line of `piece`, and has the offset and the line number that
// it should, given how many bytes and newlines came before the piece.
spec fn is_cut_from(fragment: Fragment, piece: [u8], bytes_before: Int, lines_before: Int) -> Bool {
  start = fragment.offset - bytes_before
  end = start + fragment.bytes.size
  0 <= start < end <= piece.size
    and fragment.bytes == piece[start..end]
    and fragment.line == lines_before + newlines(piece[..start]) + 1
    and newlines(piece[start..end - 1]) == 0
}

proof fn cut_is_part_of(fragment: Fragment, piece: [u8], offset: Int, output: [u8]) {
  require has_bytes(output, offset, piece)
  require is_cut_from(fragment, piece, offset, line_at(output, offset) - 1)
  claim fragment.is_part_of(output)

  start = fragment.offset - offset
  lines_of_part(output, offset, piece, start)
}

spec fn is_in_one_page(fragment: Fragment, page_size: PageSize) -> Bool {
  fragment.offset % page_size + fragment.bytes.size <= page_size
}

fn JobLog.add_part(edit self, part: [u8]) -> Fragment {
  @marker_scan.add(@policy.error_markers, @policy.ignore_markers, part)
  fragment = Fragment {
    offset: @size,
    line: @ended_lines + 1,
    bytes: part,
    errors_before: @ended_errors,
    is_error: @marker_scan.is_error(),
  }

  @size += part.size
  @kept_bytes += part.size
  @open_line_size += part.size
  fragment
}

// The line that's being added, if it's longer than the space it may make and hasn't been dropped.
fn JobLog.long_open_line(self) -> LongLine? {
  number = @ended_lines + 1
  space = @pins.line_space(@policy)
  if @open_line_size <= space or @last_dropped_line == number { return none }
  LongLine { number, offset: @size - @open_line_size, size: @open_line_size, space }
}

// Returns how many bytes at the end of the log to pin.
fn JobLog.end_line(edit self) -> Size {
  pinned = @pins.add_line(@policy, @open_line_size, @marker_scan.is_error())
  @ended_lines += 1
  @ended_errors = @error_count()
  @open_line_size = 0
  @marker_scan = MarkerScan()
  pinned
}

// Whether `line` is the one that was dropped last, so that any more of it will be too.
pub spec fn JobLog.dropped_last(self, line: Int) -> Bool {
  @last_dropped_line is some(dropped) and dropped == line
}

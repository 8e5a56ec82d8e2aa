// Cutting a log's new bytes into fragments, and counting them. On the way, it scans each line for
// markers, asks the pins which lines to keep for good, and notes the lines that may be too long.
part of job_log

// What a log's new bytes add to its pages. The stored bytes from `pin_from` on have to be pinned,
// which is none of them if it's the size that the log had. `long_lines` leaves out one that has
// already been dropped.
pub data Growth { fragments: List<Fragment>, pin_from: Int, long_lines: List<LongLine> }

// Counts `bytes` as the log's next ones, and cuts them at the end of each line and page.
pub fn JobLog.extend(edit self, bytes: [u8]) -> Growth {
  claim @size == old @size + bytes.size and @kept_bytes == old @kept_bytes + bytes.size
  claim @ended_lines == old @ended_lines + newlines(bytes)
  claim result.fragments.flat_map(fragment => fragment.bytes) == bytes
  claim every fragment in result.fragments {
    is_cut_from(fragment, bytes, old @size, old @ended_lines)
      and is_in_one_page(fragment, @page_size)
  }

  claim is_run(result.fragments, @size, @page_size)
    and offset_of(result.fragments, 0, @size) == old @size
  claim every output: List<u8> {
    if (old self).counts(output) and has_bytes(output, old @size, bytes) {
      @counts(output) and every fragment in result.fragments { fragment.is_part_of(output) }
    }
  }

  var fragments = List<Fragment>(), long_lines = List<LongLine>(), pin_from = @size, done = 0
  while done < bytes.size {
    invariant @size == old @size + done
      and @ended_lines == old @ended_lines + newlines(bytes[..done])
    invariant every fragment in fragments {
      is_cut_from(fragment, bytes, old @size, old @ended_lines)
        and is_in_one_page(fragment, @page_size)
    }

    invariant is_run(fragments, @size, @page_size) and offset_of(fragments, 0, @size) == old @size
    invariant (@open_line_size == 0)
      == if done == 0 { old @open_line_size == 0 } else { bytes[done - 1] == '\n' }

    in_page = bytes[done..].first_items(@page_size - @size % @page_size)
    part = if in_page.find('\n') is some(newline) { in_page[..newline + 1] } else { in_page }
    fragments.push(@add_part(part))
    done += part.size

    if (part.ends_with("\n") or done == bytes.size) and @long_open_line() is some(line) {
      long_lines.push(line)
    }

    if part.ends_with("\n") {
      first_pinned = @size - @end_line()
      page.pin_from(edit fragments, first_pinned)
      pin_from = min(pin_from, first_pinned)
    }
  }

  prove every output: List<u8> {
    if (old self).counts(output) and has_bytes(output, old @size, bytes) {
      @counts(output) and every fragment in fragments { fragment.is_part_of(output) }
    }
  } by {
    lines_of_part(output, old @size, bytes, bytes.size)
    newline_starts_line(output, @size)
    prove every fragment in fragments { fragment.is_part_of(output) } by {
      cut_is_part_of(fragment, bytes, old @size, output)
    }
  }

  Growth { fragments, pin_from, long_lines }
}

fn JobLog.add_part(edit self, part: [u8]) -> Fragment {
  @marker_scan.add(@policy.error_markers, @policy.ignore_markers, part)
  fragment = Fragment {
    offset: @size,
    line: @ended_lines + 1,
    bytes: part,
    errors_before: @ended_errors,
    is_error: @marker_scan.is_error(),
  }

  @size += part.size
  @kept_bytes += part.size
  @open_line_size += part.size
  fragment
}

// The line that's being added, if it's longer than the space it may make and hasn't been dropped.
fn JobLog.long_open_line(self) -> LongLine? {
  number = @ended_lines + 1
  space = @pins.line_space(@policy)
  if @open_line_size <= space or @last_dropped_line == number { return none }
  LongLine { number, offset: @size - @open_line_size, size: @open_line_size, space }
}

// Returns how many bytes at the end of the log to pin.
fn JobLog.end_line(edit self) -> Size {
  pinned = @pins.add_line(@policy, @open_line_size, @marker_scan.is_error())
  @ended_lines += 1
  @ended_errors = @error_count()
  @open_line_size = 0
  @marker_scan = MarkerScan()
  pinned
}

spec fn newlines(bytes: [u8]) -> Int { bytes.count(byte => byte == '\n') }

// Whether the fragment is part of one line of `piece`, and has the offset and the line number that
// it should, given how many bytes and newlines came before the piece.
spec fn is_cut_from(fragment: Fragment, piece: [u8], bytes_before: Int, lines_before: Int) -> Bool {
  start = fragment.offset - bytes_before
  end = start + fragment.bytes.size
  0 <= start < end <= piece.size
    and fragment.bytes == piece[start..end]
    and fragment.line == lines_before + newlines(piece[..start]) + 1
    and newlines(piece[start..end - 1]) == 0
}

proof fn cut_is_part_of(fragment: Fragment, piece: [u8], offset: Int, output: [u8]) {
  require has_bytes(output, offset, piece)
  require is_cut_from(fragment, piece, offset, line_at(output, offset) - 1)
  claim fragment.is_part_of(output)

  start = fragment.offset - offset
  lines_of_part(output, offset, piece, start)
}

spec fn is_in_one_page(fragment: Fragment, page_size: PageSize) -> Bool {
  fragment.offset % page_size + fragment.bytes.size <= page_size
}

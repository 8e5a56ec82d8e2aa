// Builds an excerpt from a log's stored fragments, which it's given in order.
part of reading

type Collector {
  from: LineNumber,
  limits: Limits,
  entries: List<Entry> = [],
  bytes: Int = 0,
  reached: Boundary,  // The end of the last fragment or gap.
}

// Returns false if the excerpt is full.
fn Collector.add_page(edit self, stored: Page) -> Bool {
  claim @from == old @from and @limits == old @limits
  claim every log: JobLog, pages: Pages, id: Text, number: Int, output: List<u8> {
    if (old self).is_ready_for(stored, number, log, pages, id, output) {
      @is_sound(log, pages, id, output)
        and if result { @is_at_page(number + 1, log, pages, id) } else { @can_stop(log, output) }
    }
  }

  for at, fragment in stored.fragments {
    invariant @reached.offset == end_before(stored, at, old @reached.offset)
    invariant every log: JobLog, pages: Pages, id: Text, number: Int, output: List<u8> {
      if (old self).is_ready_for(stored, number, log, pages, id, output) {
        @is_sound(log, pages, id, output)
      }
    }

    prove every log: JobLog, pages: Pages, id: Text, number: Int, output: List<u8> {
      if (old self).is_ready_for(stored, number, log, pages, id, output) {
        comes_next(fragment, @reached.offset, log, pages, id, output)
      }
    } by {
      (old self).meets_fragments_in_turn(stored, at, number, log, pages, id, output)
    }

    if not @add(fragment) { return false }
  }

  true
}

// Returns false if the excerpt is full.
fn Collector.add(edit self, fragment: Fragment) -> Bool {
  claim @from == old @from and @limits == old @limits
  claim if result { @reached.offset == fragment.offset + fragment.bytes.size }
  claim every log: JobLog, pages: Pages, id: Text, output: List<u8> {
    if is_whole(pages, id, log.size, output)
        and (old self).is_sound(log, pages, id, output)
        and comes_next(fragment, old @reached.offset, log, pages, id, output) {
      @is_sound(log, pages, id, output) and (result or @can_stop(log, output))
    }
  }

  if fragment.line >= @from {
    if edit @entries.last() is some(:line(line)) and line.number == fragment.line {
      line.bytes.extend(fragment.bytes)
      line.is_error = fragment.is_error
    } else {
      if not @skip_to(fragment.before()) or @is_full() { return false }
      @entries.push(:line(line_starting_with(fragment)))
    }

    @bytes += fragment.bytes.size
  }

  @reached = fragment.after()
  true
}

fn line_starting_with(fragment: Fragment) -> Line {
  Line {
    number: fragment.line,
    offset: fragment.offset,
    bytes: fragment.bytes,
    is_error: fragment.is_error,
  }
}

// Adds the gap that ends at `boundary`, if there is one and it was asked for. Returns false if
// there's no room for it.
fn Collector.skip_to(edit self, boundary: Boundary) -> Bool {
  if boundary.offset == @reached.offset or boundary.lines < @from { return true }
  if @is_full() { return false }

  @entries.push(:gap(Gap {
    first_line: @reached.lines + 1,
    last_line: boundary.lines,
    offset: @reached.offset,
    size: boundary.offset - @reached.offset,
    error_lines: boundary.errors - @reached.errors,
  }))

  @reached = boundary
  true
}

fn Collector.is_full(self) -> Bool { @entries.size >= @limits.entries or @bytes >= @limits.bytes }

fn Collector.cut_short(take self) -> Excerpt {
  Excerpt { entries: @entries, next: @reached.lines + 1, end: @reached.offset }
}

// Ends the excerpt, once there are no more fragments.
fn Collector.finish(take self, log: JobLog) -> Excerpt {
  claim every pages: Pages, id: Text, output: List<u8> {
    if holds(log, pages, id, output)
        and (old self).is_sound(log, pages, id, output)
        and old @from <= lines_in(output, log.size)
        and every at in old @reached.offset..log.size { not is_kept(pages, id, at) } {
      are_true(result.entries, old @from, pages, id, output)
        and result.ends_well(log, old @from, old @limits, output)
    }
  }

  if not @skip_to(log.end()) { return @cut_short() }
  Excerpt { entries: @entries, next: log.complete_lines() + 1, end: log.size }
}

// Whether the entries are true as far as the collector has reached. That's only inside a line if
// more of it is stored.
spec fn Collector.is_sound(self, log: JobLog, pages: Pages, id: Str, output: [u8]) -> Bool {
  opaque
  end = @reached.offset
  is_caught_up = if @entries.last() is some(last) {
    last.end() == end and @reached.lines >= @from
  } else {
    @reached.lines < @from
  }

  may_go_on = is_kept(pages, id, end - 1) and @entries.last() is not some(:gap(_))
  0 <= end <= log.size
    and @reached.lines == lines_in(output, end)
    and @bytes == text_size(@entries)
    and are_true(@entries, @from, pages, id, output)
    and is_caught_up
    and (end == log.size or starts_line(output, end) or may_go_on)
}

spec fn Collector.can_stop(self, log: JobLog, output: [u8]) -> Bool {
  @reached.offset < log.size and starts_line(output, @reached.offset) and @is_full()
}

// Whether it has passed the bytes of the pages before `number`, and no others.
spec fn Collector.is_at_page(self, number: Int, log: JobLog, pages: Pages, id: Str) -> Bool {
  opaque
  every at: Int {
    if is_kept(pages, id, at) {
      (at < @reached.offset) == (page_of(at, log.page_size) < number)
    }
  }
}

spec fn Collector.is_ready_for(
  self,
  stored: Page,
  number: Int,
  log: JobLog,
  pages: Pages,
  id: Str,
  output: [u8],
) -> Bool {
  holds(log, pages, id, output)
    and is_page(stored, number, pages, id)
    and @is_sound(log, pages, id, output)
    and @is_at_page(number, log, pages, id)
}

spec fn is_page(stored: Page, number: Int, pages: Pages, id: Str) -> Bool {
  Int.min_value() <= number <= Int.max_value() and pages.row((id, number)) == stored
}

// Whether the fragment has the first bytes that are kept from `offset` on.
spec fn comes_next(
  fragment: Fragment,
  offset: Int,
  log: JobLog,
  pages: Pages,
  id: Str,
  output: [u8],
) -> Bool {
  end = fragment.offset + fragment.bytes.size
  fragment.is_part_of(output)
    and offset <= fragment.offset
    and end <= log.size
    and is_kept(pages, id, fragment.offset)
    and is_kept(pages, id, end - 1)
    and every at in offset..fragment.offset { not is_kept(pages, id, at) }
}

// Where the fragment before the one at `at` ends, or `start` if there's none.
spec fn end_before(stored: Page, at: Int, start: Int) -> Int {
  if stored.fragments.get(at - 1) is some(last) { last.offset + last.bytes.size } else { start }
}

proof fn Collector.skips_missing_pages(
  self,
  first: Int,
  number: Int,
  log: JobLog,
  pages: Pages,
  id: Str,
  output: [u8],
) {
  require holds(log, pages, id, output), @is_at_page(first, log, pages, id), first <= number
  require every skipped: Int {
    if first <= skipped < number { pages.row((id, skipped)) is none }
  }

  claim @is_at_page(number, log, pages, id)
}

proof fn Collector.meets_fragments_in_turn(
  self,
  stored: Page,
  at: Int,
  number: Int,
  log: JobLog,
  pages: Pages,
  id: Str,
  output: [u8],
) {
  require @is_ready_for(stored, number, log, pages, id, output), 0 <= at < stored.fragments.size
  claim comes_next(
    stored.fragments[at],
    end_before(stored, at, @reached.offset),
    log,
    pages,
    id,
    output,
  )

  prove stored.is_part_of(output, Place { number, page_size: log.page_size, log_size: log.size })
  prove every offset: Int {
    if is_kept(pages, id, offset) and page_of(offset, log.page_size) == number {
      stored.has_offset(offset)
    }
  }
}

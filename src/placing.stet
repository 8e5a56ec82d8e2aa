// Putting a log's new fragments, and its new pins, in its pages.
import ./contents { gains, holds_bytes, leaves_other_logs, pages_hold }
import ./job_log { Growth, JobLog }
import ./output { has_bytes }
import ./page { Fragment, Page, Place, is_run, offset_of }
import ./state { Pages }

// Cuts `bytes` into fragments, and stores all of them as the log's next ones. That may take it over
// its allowance, until it's trimmed.
pub fn add_bytes(edit log: JobLog, edit pages: Pages, id: Str, bytes: [u8]) -> Growth {
  claim log.size == old log.size + bytes.size and log.kept_bytes == old log.kept_bytes + bytes.size
  claim leaves_other_logs(pages, old pages, id)
  claim every output: List<u8> {
    if holds_bytes(old log, old pages, id, output) and has_bytes(output, old log.size, bytes) {
      holds_bytes(log, pages, id, output) and gains(pages, old pages, id, old log.size, log.size)
    }
  }

  stored_size = log.size
  growth = log.extend(bytes)
  pin_stored(log, edit pages, id, growth.pin_from, stored_size)
  add_fragments(log, edit pages, id, growth.fragments)
  growth
}

// Pins what's stored from the offset `from` on. `to` is where the stored bytes end.
fn pin_stored(log: JobLog, edit pages: Pages, id: Str, from: Int, to: Int) {
  claim leaves_other_logs(pages, old pages, id)
  claim gains(pages, old pages, id, to, to)
  claim every output: List<u8> {
    if pages_hold(old pages, id, log.page_size, to, output) {
      pages_hold(pages, id, log.page_size, to, output)
    }
  }

  if to <= from { return }

  for number in log.page_at(from)..log.page_at(to - 1) + 1 {
    is_stored = pages.update((id, number), stored => page.pin_from(edit stored.fragments, from))
    if not is_stored {
      panic("a line that has room to be pinned is never dropped first")
    }
  }
}

// Stores the log's last fragments, which it has already counted.
fn add_fragments(log: JobLog, edit pages: Pages, id: Str, fragments: [Fragment]) {
  spec start = offset_of(fragments, 0, log.size)
  claim leaves_other_logs(pages, old pages, id)
  claim every output: List<u8> {
    if is_ready(log, old pages, id, fragments, start, output) {
      pages_hold(pages, id, log.page_size, log.size, output)
        and gains(pages, old pages, id, start, log.size)
    }
  }

  var done = 0
  while done < fragments.size {
    spec reached = offset_of(fragments, done, log.size)

    invariant every output: List<u8> {
      if is_ready(log, old pages, id, fragments, start, output) {
        pages_hold(pages, id, log.page_size, reached, output)
          and gains(pages, old pages, id, start, reached)
      }
    }

    done = fill_page(log, edit pages, id, fragments, done)
  }
}

// Adds the fragments from `first` on that belong in one page. Returns the first that doesn't.
fn fill_page(log: JobLog, edit pages: Pages, id: Str, fragments: [Fragment], first: Size) -> Size {
  require first < fragments.size
  spec start = fragments[first].offset
  claim first < result <= fragments.size
  claim leaves_other_logs(pages, old pages, id)
  claim every output: List<u8> {
    end = offset_of(fragments, result, log.size)
    if is_ready(log, old pages, id, fragments, start, output) {
      start <= end
        and pages_hold(pages, id, log.page_size, end, output)
        and gains(pages, old pages, id, start, end)
    }
  }

  number = log.page_at(fragments[first].offset)
  var stored = pages.get((id, number)) else Page {}, next = first
  spec earlier = stored
  while next < fragments.size and log.page_at(fragments[next].offset) == number {
    spec reached = offset_of(fragments, next, log.size)

    invariant every output: List<u8> {
      if is_ready(log, old pages, id, fragments, start, output) {
        start <= reached
          and stored.is_part_of(output, Place {
            number,
            page_size: log.page_size,
            log_size: reached,
          })
          and stored.gains(earlier, start, reached)
      }
    }

    stored.add(fragments[next])
    next += 1
  }

  pages.put((id, number), stored)
  next
}

// Whether the fragments are the last of the log's output, and the pages hold it as far as `size`.
spec fn is_ready(
  log: JobLog,
  pages: Pages,
  id: Str,
  fragments: [Fragment],
  size: Int,
  output: [u8],
) -> Bool {
  is_run(fragments, log.size, log.page_size)
    and fragments.all(fragment => fragment.is_part_of(output))
    and pages_hold(pages, id, log.page_size, size, output)
}

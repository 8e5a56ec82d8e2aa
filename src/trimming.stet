// Taking the lines that were chosen to go out of a log's pages, and checking that none is left in
// part.
import ./contents { holds_bytes, is_kept, is_whole, leaves_other_logs }
import ./drops { Drops }
import ./job_log { JobLog }
import ./output { line_at }
import ./page { Fragment, Page, Place, page_of }
import ./state { Pages }

// Part of `line` is gone, so the page with this number mustn't be left with any of it.
pub data LooseEnd { page: Int, line: Int }

// Whether each line is kept whole or not at all, but for what the loose ends' pages have of theirs.
pub spec fn is_whole_but(
  ends: [LooseEnd],
  log: JobLog,
  pages: Pages,
  id: Str,
  output: [u8],
) -> Bool {
  every at in 1..log.size {
    line = line_at(output, at)
    line_at(output, at - 1) != line
      or is_kept(pages, id, at - 1) == is_kept(pages, id, at)
      or (is_kept(pages, id, at) and is_listed(ends, page_of(at, log.page_size), line))
      or (is_kept(pages, id, at - 1) and is_listed(ends, page_of(at - 1, log.page_size), line))
  }
}

spec fn is_listed(ends: [LooseEnd], page: Int, line: Int) -> Bool {
  any end in ends { end.page == page and end.line == line }
}

// If a log's unfinished line has been dropped, its next bytes have to be too.
pub fn open_end(log: JobLog, pages: Pages, id: Str) -> List<LooseEnd> {
  claim every output: List<u8> {
    line = line_at(output, log.size)
    if holds_bytes(log, pages, id, output)
        and log.size > 0
        and line_at(output, log.size - 1) == line {
      is_kept(pages, id, log.size - 1) or is_listed(result, page_of(log.size, log.page_size), line)
    }
  }

  if log.open_line_size == 0 { return [] }

  last_page = pages.get((id, log.page_at(log.size - 1))) else Page {}
  if last_page.fragments.last()?.end() == log.size { return [] }
  [LooseEnd { page: log.page_at(log.size), line: log.line_count() }]
}

// Takes the dropped lines out of the pages. Adds a loose end wherever one may go on in another
// page.
pub fn trim_log(
  edit log: JobLog,
  edit pages: Pages,
  id: Str,
  drops: Drops,
  edit ends: List<LooseEnd>,
) {
  claim leaves_other_logs(pages, old pages, id)
  claim every output: List<u8> {
    if holds_bytes(old log, old pages, id, output) {
      holds_bytes(log, pages, id, output) and loses_only(drops, pages, old pages, id, output)
    }
  }

  claim every output: List<u8> {
    if holds_bytes(old log, old pages, id, output)
        and is_whole_but(old ends, old log, old pages, id, output) {
      is_whole_but(ends, log, pages, id, output)
    }
  }

  // Each search resumes here, or it would have to step over every page that was just removed.
  var from = 0
  loop {
    invariant every output: List<u8> {
      if holds_bytes(old log, old pages, id, output) { holds_bytes(log, pages, id, output) }
    }

    invariant every output: List<u8> {
      if holds_bytes(old log, old pages, id, output) {
        loses_only(drops, pages, old pages, id, output)
      }
    }

    invariant every output: List<u8> {
      if holds_bytes(old log, old pages, id, output)
          and is_whole_but(old ends, old log, old pages, id, output) {
        is_whole_but(ends, log, pages, id, output)
      }
    }

    trimmable = pages.all_with_key(it => it.trimmable, id).from((id, from))
    [(_, number)] = trimmable.limit(1).keys() else return
    key = (id, number)
    oldest = pages.get(key) else panic("the index has only this log's pages under its id")
    trimmed = trim_page(edit log, oldest, drops)
    from = number + 1
    if trimmed.fragments.size == oldest.fragments.size {
      // The oldest lines are gone, so any others are among the too long ones' pages.
      from = max(from, log.page_at(drops.too_long_from else return))
      continue
    }

    spec earlier = pages
    spec left = trimmed
    add_loose_ends(edit ends, number, oldest, trimmed)
    if trimmed.fragments.is_empty() { pages.remove(key) } else { pages.put(key, trimmed) }

    // Just the bytes that this page lost are gone.
    prove every output: List<u8> {
      if holds_bytes(log, earlier, id, output) {
        every at: Int {
          if page_of(at, log.page_size) == number {
            is_kept(earlier, id, at) == oldest.has_offset(at)
              and is_kept(pages, id, at) == left.has_offset(at)
          } else {
            is_kept(pages, id, at) == is_kept(earlier, id, at)
          }
        }
      }
    }
  }
}

// Returns what's left of a page without the dropped lines. It has to be given the pages in order.
fn trim_page(edit log: JobLog, stored: Page, drops: Drops) -> Page {
  // What survives is untouched, and is just what's pinned or wasn't chosen to go.
  claim every fragment in result.fragments {
    stored.fragments.has(fragment) and (fragment.is_pinned or not drops.has(fragment.line))
  }

  claim every fragment in stored.fragments {
    if fragment.is_pinned or not drops.has(fragment.line) { result.fragments.has(fragment) }
  }

  claim every output: List<u8>, place: Place {
    if stored.is_part_of(output, place) { result.is_part_of(output, place) }
  }

  claim every output: List<u8>, place: Place, at: Int {
    if stored.is_part_of(output, place) and stored.has_offset(at) {
      result.has_offset(at) or drops.has(line_at(output, at))
    }
  }

  claim log.kept_bytes == old log.kept_bytes - stored.size() + result.size()

  var survivors = List<Fragment>()
  for done, fragment in stored.fragments {
    invariant log.kept_bytes
      == old log.kept_bytes
        - stored.fragments[..done].sum(it => it.bytes.size)
        + survivors.sum(it => it.bytes.size)

    if drops.has(fragment.line) and not fragment.is_pinned {
      log.count_dropped(fragment)
    } else {
      survivors.push(fragment)
    }
  }

  Page { fragments: survivors }
}

// A proof can't tell that the index led to each page just once. So this checks that `trim_log`
// freed the very bytes that `choose_drops` counted on, and the proof shows that those are enough.
pub fn check_freed(log: JobLog, drops: Drops) {
  claim if drops.fits_until >= log.size { log.kept_bytes <= log.policy.allowance }

  if log.policy.allowance - log.kept_bytes != drops.fits_until - log.size {
    panic("the dropped lines had the sizes that were found")
  }
}

// Whether `pages` keeps all that `earlier` did, apart from the lines that were chosen to go.
pub spec fn loses_only(drops: Drops, pages: Pages, earlier: Pages, id: Str, output: [u8]) -> Bool {
  every at: Int {
    if is_kept(earlier, id, at) { is_kept(pages, id, at) or drops.has(line_at(output, at)) }
  }
}

// Only a page's first and last lines can have bytes in other pages.
fn add_loose_ends(edit ends: List<LooseEnd>, number: Int, stored: Page, trimmed: Page) {
  claim every end in old ends { ends.has(end) }

  // Beside a byte that was dropped, another of its line was dropped too or is in a listed page.
  claim every output: List<u8>, place: Place, dropped: Int, beside: Int {
    line = line_at(output, dropped)
    page = page_of(beside, place.page_size)
    if stored.is_part_of(output, place)
        and place.number == number
        and trimmed.fragments.all(fragment => stored.fragments.has(fragment))
        and stored.has_offset(dropped)
        and not trimmed.has_offset(dropped)
        and (beside == dropped - 1 or beside == dropped + 1)
        and line_at(output, beside) == line {
      if page == number {
        beside == place.log_size or not trimmed.has_offset(beside)
      } else {
        is_listed(ends, page, line)
      }
    }
  }

  if stored.fragments.first() is some(first) and not trimmed.fragments.has(first) {
    ends.push(LooseEnd { page: number - 1, line: first.line })
  }

  if stored.fragments.last() is some(last) and not trimmed.fragments.has(last) {
    ends.push(LooseEnd { page: number + 1, line: last.line })
  }
}

// Trimming finds its pages by an index, of which a proof knows nothing. So this checks that it left
// no part of a line behind, and the proof shows that there's nowhere else to look.
pub fn check_loose_ends(ends: [LooseEnd], log: JobLog, pages: Pages, id: Str) {
  claim every output: List<u8> {
    if holds_bytes(log, pages, id, output) and is_whole_but(ends, log, pages, id, output) {
      is_whole(pages, id, log.size, output)
    }
  }

  for end in ends {
    if pages.get((id, end.page)) is some(stored)
        and stored.fragments.any(it => it.line == end.line) {
      panic("a line is dropped whole")
    }
  }
}

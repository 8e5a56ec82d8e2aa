// Adding a runner's piece to a log's pages.
import ./job_log { JobLog }
import ./page { Fragment, Page }
import ./state { Pages }

pub table Refusal | message: Str {
  ahead           | "The offset is past the end of the log."
  contradiction   | "The piece differs from bytes that the log already has."
  finished        | "The log is finished, so it can't grow."
  wrong_size      | "The log doesn't have that size."
}

// Appends whatever part of `piece` lies past the end of the log. The rest is a repeat, and has to
// match the bytes that are retained.
pub fn append(edit log: JobLog, edit pages: Pages, id: Str, offset: Size, piece: [u8]) {
  // Only the bytes past the end are appended, so a piece that's sent again changes nothing.
  claim if succeeds { log.size == max(old log.size, offset + piece.size) }
  claim if fails or offset + piece.size <= old log.size {
    identical(log, old log) and identical(pages, old pages)
  }

  claim leaves_other_logs(pages, old pages, id)

  // A piece is refused for these reasons, and for no other.
  claim fails
    == (offset > old log.size
      or differs_from_stored(old log, old pages, id, offset, piece)
      or (old log.status is not :growing and offset + piece.size > old log.size))

  if offset > log.size { fail Refusal.ahead }
  if contradicts(log, pages, id, offset, piece) { fail Refusal.contradiction }

  repeated = log.size - offset
  if piece.size <= repeated { return }
  if log.status is not :growing { fail Refusal.finished }

  stored_size = log.size
  growth = log.extend(piece[repeated..])
  pin_stored(log, edit pages, id, growth.pin_from, stored_size)
  add_fragments(log, edit pages, id, growth.fragments)
  trim(edit log, edit pages, id)
}

// The runner states the size, so that a finish can't overtake a piece that's still on its way.
pub fn finish(edit log: JobLog, size: Size) {
  if size != log.size { fail Refusal.wrong_size }
  log.finish()
}

spec fn leaves_other_logs(pages: Pages, earlier: Pages, id: Str) -> Bool {
  every key: (Text, Int) { key.0 == id or identical(pages.row(key), earlier.row(key)) }
}

// Whether the piece differs from a byte in any page that covers some of what it repeats.
spec fn differs_from_stored(log: JobLog, pages: Pages, id: Str, offset: Int, piece: [u8]) -> Bool {
  repeated_end = min(offset + piece.size, log.size)
  offset < repeated_end
    and any number in offset / log.page_size..(repeated_end - 1) / log.page_size + 1 {
      pages.row((id, number)) is some(stored)
        and any fragment in stored.fragments { fragment.differs_from(offset, piece) }
    }
}

fn contradicts(log: JobLog, pages: Pages, id: Str, offset: Size, piece: [u8]) -> Bool {
  claim result == differs_from_stored(log, pages, id, offset, piece)

  repeated_end = min(offset + piece.size, log.size)
  if repeated_end <= offset { return false }

  for number in log.page_at(offset)..log.page_at(repeated_end - 1) + 1 {
    if pages.get((id, number)) is some(stored) and stored.contradicts(offset, piece) { return true }
  }

  false
}

fn pin_stored(log: JobLog, edit pages: Pages, id: Str, from: Int, to: Int) {
  claim leaves_other_logs(pages, old pages, id)

  if to <= from { return }

  for number in log.page_at(from)..log.page_at(to - 1) + 1 {
    is_stored = pages.update((id, number), stored => page.pin_from(edit stored.fragments, from))
    if not is_stored {
      panic("a line that has room to be pinned is never dropped first")
    }
  }
}

fn add_fragments(log: JobLog, edit pages: Pages, id: Str, fragments: [Fragment]) {
  claim leaves_other_logs(pages, old pages, id)

  for in_page in fragments.chunks_by(fragment => log.page_at(fragment.offset)) {
    number = log.page_at(in_page[0].offset)
    var stored = pages.get((id, number)) else Page {}
    for fragment in in_page { stored.add(fragment) }
    pages.put((id, number), stored)
  }
}

fn trim(edit log: JobLog, edit pages: Pages, id: Str) {
  claim leaves_other_logs(pages, old pages, id)

  // Each search resumes here, or it would have to step over every page that was just removed.
  var from = 0
  loop {
    trimmable = pages.all_with_key(it => it.trimmable, id).from((id, from))
    [(_, number)] = trimmable.limit(1).keys() else return
    key = (id, number)
    oldest = pages.get(key) else panic("the index has only this log's pages under its id")
    trimmed = log.trim(oldest)
    if trimmed.fragments.size == oldest.fragments.size { return }

    if trimmed.fragments.is_empty() { pages.remove(key) } else { pages.put(key, trimmed) }
    from = number + 1
  }
}

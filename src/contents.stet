// What it means for a log's rows to hold its job's output. Appending is proved to keep that true,
// and reading is proved given that it is.
import ./job_log { JobLog }
import ./output { starts_line }
import ./page { Place }
import ./policy { Policy }
import ./state { Pages }

// Whether the log's bytes are right, and it has no line in part.
pub spec fn holds(log: JobLog, pages: Pages, id: Str, output: [u8]) -> Bool {
  holds_bytes(log, pages, id, output) and is_whole(pages, id, log.size, output)
}

// Whether the log's counts are right, and every stored byte is the output's, at its offset, under
// its line's number and in its page.
pub spec fn holds_bytes(log: JobLog, pages: Pages, id: Str, output: [u8]) -> Bool {
  log.counts(output) and pages_hold(pages, id, log.page_size, log.size, output)
}

pub spec fn pages_hold(pages: Pages, id: Str, page_size: Int, log_size: Int, output: [u8]) -> Bool {
  opaque
  every number: Int {
    if pages.row((id, number)) is some(stored) {
      stored.is_part_of(output, Place { number, page_size, log_size })
    }
  }
}

// Whether any of the log's pages has the byte at `offset`.
pub spec fn is_kept(pages: Pages, id: Str, offset: Int) -> Bool {
  opaque
  any number: Int {
    pages.row((id, number)) is some(stored) and stored.has_offset(offset)
  }
}

// Whether each line in the output's first `size` bytes is kept whole or not at all.
pub spec fn is_whole(pages: Pages, id: Str, size: Int, output: [u8]) -> Bool {
  every at in 1..size {
    starts_line(output, at) or is_kept(pages, id, at - 1) == is_kept(pages, id, at)
  }
}

// Whether the log keeps just the bytes that it did in `earlier`, and those from `start` to `end`.
pub spec fn gains(pages: Pages, earlier: Pages, id: Str, start: Int, end: Int) -> Bool {
  every at: Int {
    is_kept(pages, id, at) == (is_kept(earlier, id, at) or start <= at < end)
  }
}

pub spec fn leaves_other_logs(pages: Pages, earlier: Pages, id: Str) -> Bool {
  every key: (Text, Int) { key.0 == id or identical(pages.row(key), earlier.row(key)) }
}

pub proof fn new_log_holds(runner: Str, policy: Policy, pages: Pages, id: Str, output: List<u8>) {
  require every number: Int { pages.row((id, number)) is none }
  claim holds(JobLog(runner, policy), pages, id, output)
}

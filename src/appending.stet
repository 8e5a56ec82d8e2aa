// Adding a runner's piece to a log. This is how a piece gets from its request to the pages:
//
// 1. runner_routes.stet reads the request, begins a change to the store, and finds the log.
// 2. `append`, below, refuses the piece or skips the part that the log already has.
// 3. cutting.stet cuts the rest into fragments, at the end of each line and page. As it goes,
//    markers.stet says which lines are errors, and pins.stet which are kept for good.
// 4. placing.stet puts every fragment in its page, so the log may be over its allowance for now.
// 5. drops.stet chooses the lines that have to go.
// 6. trimming.stet takes those out of the pages, and checks that it got all of them.
// 7. The route saves the log's row. If the change passes `State.rules`, the store writes it to the
//    disk as a whole, and only then is the reply sent.
import ./contents { holds, is_kept, leaves_other_logs }
import ./drops { choose_drops }
import ./job_log { JobLog }
import ./output { has_bytes, line_at }
import ./placing
import ./state { Pages }
import ./trimming
import ./validity { holds_some_output, later_bytes_are_free }

pub table Refusal | message: Str {
  ahead           | "The offset is past the end of the log."
  contradiction   | "The piece differs from bytes that the log already has."
  finished        | "The log is finished, so it can't grow."
  wrong_size      | "The log doesn't have that size."
}

// Appends whatever part of `piece` lies past the end of the log. The rest is a repeat, and has to
// match the bytes that are retained.
pub fn append(edit log: JobLog, edit pages: Pages, id: Str, offset: Size, piece: [u8]) {
  // Only the bytes past the end are appended, so a piece that's sent again changes nothing.
  claim if succeeds { log.size == max(old log.size, offset + piece.size) }
  claim if fails or offset + piece.size <= old log.size {
    identical(log, old log) and identical(pages, old pages)
  }

  claim leaves_other_logs(pages, old pages, id)

  // Trimming frees enough of the bytes that are really kept.
  claim if old log.kept_bytes <= log.policy.allowance or log.size > old log.size {
    log.kept_bytes <= log.policy.allowance
  }

  // A piece is refused for these reasons, and for no other.
  claim fails
    == (offset > old log.size
      or differs_from_stored(old log, old pages, id, offset, piece)
      or (old log.status is not :growing and offset + piece.size > old log.size))

  // It contradicts the log just if it differs from the job's output at a byte that any page keeps.
  claim every output: List<u8> {
    if holds(old log, old pages, id, output) and offset <= old log.size {
      (fails Refusal.contradiction) == any at in offset..offset + piece.size {
        is_kept(old pages, id, at) and piece[at - offset] != output[at]
      }
    }
  }

  // If its new bytes are the output's next ones, the pages go on holding the output. They have the
  // new bytes and all that they had, unless the log needs room or has already dropped that line.
  spec fresh = piece[(old log.size - offset).clamp(0, piece.size)..]
  spec needs_room = old log.kept_bytes + fresh.size > old log.policy.allowance
  claim every output: List<u8> {
    if succeeds
        and holds(old log, old pages, id, output)
        and has_bytes(output, old log.size, fresh) {
      holds(log, pages, id, output) and every at in 0..log.size {
        if at >= old log.size or is_kept(old pages, id, at) {
          is_kept(pages, id, at) or needs_room or (old log).dropped_last(line_at(output, at))
        }
      }
    }
  }

  claim if holds_some_output(old log, old pages, id) { holds_some_output(log, pages, id) }

  if offset > log.size { fail Refusal.ahead }
  if contradicts(log, pages, id, offset, piece) { fail Refusal.contradiction }

  repeated = log.size - offset
  if piece.size <= repeated { return }
  if log.status is not :growing { fail Refusal.finished }

  var loose_ends = trimming.open_end(log, pages, id)
  growth = placing.add_bytes(edit log, edit pages, id, piece[repeated..])
  drops = choose_drops(log, pages, id, growth)
  trimming.trim_log(edit log, edit pages, id, drops, edit loose_ends)
  trimming.check_freed(log, drops)
  trimming.check_loose_ends(loose_ends, log, pages, id)

  prove every output: List<u8> {
    if holds(old log, old pages, id, output) and log.size <= 1 << 48 {
      holds_some_output(log, pages, id)
    }
  } by {
    later_bytes_are_free(old log, old pages, id, output, fresh)
    prove holds(log, pages, id, output[..old log.size] + fresh)
  }
}

// The runner states the size, so that a finish can't overtake a piece that's still on its way.
pub fn finish(edit log: JobLog, size: Size) {
  claim fails == (size != old log.size)
  claim every pages: Pages, id: Text {
    if holds_some_output(old log, pages, id) { holds_some_output(log, pages, id) }
  }

  if size != log.size { fail Refusal.wrong_size }
  log.finish()
}

// Appends the job's last piece, and finishes the log where that piece ends.
pub fn append_last(edit log: JobLog, edit pages: Pages, id: Str, offset: Size, piece: [u8]) {
  spec end = offset + piece.size
  claim if succeeds { log.status is :finished and log.size == end }
  claim if fails { identical(log, old log) and identical(pages, old pages) }
  claim if log.size == old log.size { identical(pages, old pages) }

  // It's refused as any piece would be, or for ending before the log does.
  claim fails
    == (offset > old log.size
      or differs_from_stored(old log, old pages, id, offset, piece)
      or (old log.status is not :growing and end > old log.size)
      or end < old log.size)

  claim leaves_other_logs(pages, old pages, id)
  claim if holds_some_output(old log, old pages, id) { holds_some_output(log, pages, id) }

  append(edit log, edit pages, id, offset, piece)
  finish(edit log, offset + piece.size)
}

// Whether the piece differs from a byte in any page that covers some of what it repeats.
spec fn differs_from_stored(log: JobLog, pages: Pages, id: Str, offset: Int, piece: [u8]) -> Bool {
  repeated_end = min(offset + piece.size, log.size)
  offset < repeated_end
    and any number in offset / log.page_size..(repeated_end - 1) / log.page_size + 1 {
      pages.row((id, number)) is some(stored)
        and any fragment in stored.fragments { fragment.differs_from(offset, piece) }
    }
}

fn contradicts(log: JobLog, pages: Pages, id: Str, offset: Size, piece: [u8]) -> Bool {
  claim result == differs_from_stored(log, pages, id, offset, piece)
  claim every output: List<u8> {
    if holds(log, pages, id, output) {
      result == any at in offset..offset + piece.size {
        is_kept(pages, id, at) and piece[at - offset] != output[at]
      }
    }
  }

  repeated_end = min(offset + piece.size, log.size)
  if repeated_end <= offset { return false }

  for number in log.page_at(offset)..log.page_at(repeated_end - 1) + 1 {
    if pages.get((id, number)) is some(stored) and stored.contradicts(offset, piece) { return true }
  }

  false
}

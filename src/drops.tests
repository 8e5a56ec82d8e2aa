// Trimming finds its lines by an index, of which a proof knows nothing. So this compares the sizes
// that it goes by with those in a plain walk over all of the log's pages.
import random
import ./appending
import ./model { Rules }
import ./placing
import ./state { State }
import ./trials { any_rules, new_log }

fn unpinned_lines(pages: Pages, id: Str) -> List<StoredLine> {
  var sizes = Map<Int, Int>()
  for stored in pages.all().under(id).values() {
    for fragment in stored.fragments {
      if not fragment.is_pinned { sizes.get_or_insert(fragment.line, 0) += fragment.bytes.size }
    }
  }

  sizes.map((number, size) => StoredLine { number, size })
}

fn total_size(lines: [StoredLine]) -> Int { lines.sum(line => line.size) }

// Stores the piece in a copy of the log, and returns the unpinned lines that aren't chosen to go.
fn check_sizes(take log: JobLog, take pages: Pages, id: Str, piece: [u8]) -> List<StoredLine> {
  growth = placing.add_bytes(edit log, edit pages, id, piece)
  stored = unpinned_lines(pages, id)
  for long in growth.long_lines {
    expect stored.has(StoredLine { number: long.number, size: long.size })
  }

  first = rest_of_dropped_line(log, growth.fragments)
  others = stored.filter(line => not first.has(line.number))
  for count in 1..=others.size {
    for bytes in [total_size(others[..count - 1]) + 1, total_size(others[..count])] {
      expect oldest_lines(pages, id, first, bytes) == others[..count]
    }
  }

  // The room that trimming counts on is the room that's really left.
  drops = choose_drops(log, pages, id, growth)
  left = stored.filter(line => not drops.has(line.number))
  room = log.policy.allowance - log.pinned_bytes() - total_size(left)
  expect room >= 0 and drops.fits_until == log.size + room
  left
}

// A log in which the lines of `any_piece` that have a "!" are errors.
fn any_log(edit rng: random.Rng) -> JobLog {
  rules = Rules { ..any_rules(edit rng), markers: ["!"], ignored: [] }
  new_log(rules, page_size: 1 + rng.below(24))
}

fn any_piece(edit rng: random.Rng) -> Text {
  var piece = ""
  for _ in 0..=rng.below(8) {
    piece.add("x".repeat(rng.below(if rng.below(4) == 0 { 60 } else { 4 })))
    piece.add(["\n", "\n", "\n", "\n", "!\n", "x", "x"][rng.below(7)])
  }

  piece
}

test "the sizes that trimming goes by are the stored ones, and it frees just those" (seed: u64) {
  var rng = random.new(seed), pages = State {}.pages
  var logs = [any_log(edit rng), any_log(edit rng)]
  for _ in 0..24 {
    at = rng.below(2)
    id = ["job", "job-"][at]
    piece = any_piece(edit rng)
    left = check_sizes(logs[at], copy pages, id, piece)
    appending.append(edit logs[at], edit pages, id, logs[at].size, piece)
    expect unpinned_lines(pages, id) == left
  }
}

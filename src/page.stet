// A log's bytes are stored in pages. Each page covers a fixed range of offsets, and holds whatever
// survives of that range, so an append rewrites a few pages however long the log or its lines are.
import ./output { has_bytes, line_at }

pub type LineNumber = Int where 1 <= it

// The part of one line that lies in one page. It carries its own offset and line number, so
// removing other fragments can't move it. A later fragment may bring an error marker or an ignore
// marker, so only a line's last one says whether it's an error.
pub data Fragment {
  offset: Size,
  line: LineNumber,
  bytes: List<u8>,
  errors_before: Size,  // How many earlier lines are errors, whether or not they survive.
  is_error: Bool,       // Whether the line is an error, going by its bytes so far.
  is_pinned: Bool = false,
}

// The offset after the fragment's last byte.
pub fn Fragment.end(self) -> Int { @offset + @bytes.size }

// Whether the fragment has the output's bytes at its offset, and they're all in the line it names.
pub spec fn Fragment.is_part_of(self, output: [u8]) -> Bool {
  @bytes.size > 0
    and has_bytes(output, @offset, @bytes)
    and line_at(output, @offset) == @line
    and line_at(output, @offset + @bytes.size - 1) == @line
}

// A point between two lines, given by how many bytes, lines and error lines come before it.
pub data Boundary { offset: Int = 0, lines: Int = 0, errors: Int = 0 }

// The boundary before a line's first fragment.
pub fn Fragment.before(self) -> Boundary {
  Boundary { offset: @offset, lines: @line - 1, errors: @errors_before }
}

// The boundary after a line's last fragment.
pub fn Fragment.after(self) -> Boundary {
  Boundary { offset: @end(), lines: @line, errors: @errors_before + if @is_error { 1 } else { 0 } }
}

// Pins the fragments that start at or after `offset`, given some that are in order.
pub fn pin_from(edit fragments: List<Fragment>, offset: Int) {
  claim fragments.size == (old fragments).size
  claim every at in 0..fragments.size {
    fragments[at] == Fragment { ..(old fragments)[at], is_pinned: fragments[at].is_pinned }
  }

  claim if is_in_order(old fragments) {
    every at, was in old fragments {
      fragments[at].is_pinned == (was.is_pinned or was.offset >= offset)
    }
  }

  for at in reverse 0..fragments.size {
    if fragments[at].offset < offset { break }
    fragments[at].is_pinned = true
  }
}

// The fragments are in the order of their offsets.
pub data Page { fragments: List<Fragment> = [] }

// The number of the page that covers `offset`.
pub spec fn page_of(offset: Int, page_size: Int) -> Int {
  opaque
  if page_size > 0 and offset >= 0 { offset / page_size } else { -1 }
}

pub proof fn pages_ascend(earlier: Int, later: Int, page_size: Int) {
  about page_of(earlier, page_size), page_of(later, page_size)
  claim if earlier <= later { page_of(earlier, page_size) <= page_of(later, page_size) }
  claim if later == earlier + 1 { page_of(later, page_size) <= page_of(earlier, page_size) + 1 }
}

// Which of a log's pages this is, and how long the log is.
pub spec data Place { number: Int, page_size: Int, log_size: Int }

// Whether each fragment is a true part of the output, lies in this page, and goes on until its
// line, the page or the log ends.
pub spec fn Page.is_part_of(self, output: [u8], place: Place) -> Bool {
  opaque
  is_in_order(@fragments) and every fragment in @fragments {
    end = fragment.offset + fragment.bytes.size
    fragment.is_part_of(output)
      and end <= place.log_size
      and page_of(fragment.offset, place.page_size) == place.number
      and page_of(end - 1, place.page_size) == place.number
      and (line_at(output, end) != fragment.line
        or page_of(end, place.page_size) != place.number
        or end == place.log_size)
  }
}

spec fn is_in_order(fragments: [Fragment]) -> Bool {
  every later in 0..fragments.size {
    every earlier in 0..later {
      fragments[earlier].offset + fragments[earlier].bytes.size <= fragments[later].offset
    }
  }
}

// Whether the fragments follow one another as far as the offset `end`, each within one page.
pub spec fn is_run(fragments: [Fragment], end: Int, page_size: Int) -> Bool {
  every at, fragment in fragments {
    after = offset_of(fragments, at + 1, end)
    fragment.offset + fragment.bytes.size == after
      and page_of(fragment.offset, page_size) == page_of(after - 1, page_size)
  }
}

// Where a run's fragment starts, or after the last one, where the run ends.
pub spec fn offset_of(fragments: [Fragment], at: Int, end: Int) -> Int {
  if 0 <= at < fragments.size { fragments[at].offset } else { end }
}

pub spec fn Page.has_offset(self, offset: Int) -> Bool {
  any fragment in @fragments {
    fragment.offset <= offset < fragment.offset + fragment.bytes.size
  }
}

// Whether the page has just the bytes that `earlier` did, and those from `start` to `end`.
pub spec fn Page.gains(self, earlier: Page, start: Int, end: Int) -> Bool {
  every at: Int {
    @has_offset(at) == (earlier.has_offset(at) or start <= at < end)
  }
}

pub fn Page.size(self) -> Int { @fragments.sum(fragment => fragment.bytes.size) }

pub fn Page.fragment_at(self, offset: Int) -> read Fragment? {
  found = try @fragments.get(@fragments.partition_point(fragment => fragment.offset < offset))
  if found.offset == offset { found } else { none }
}

// Adds the log's next fragment. A line that arrives in many pieces is stored as if it came in one.
pub fn Page.add(edit self, take fragment: Fragment) {
  claim @fragments.flat_map(it => it.bytes)
    == (old @fragments).flat_map(it => it.bytes) + fragment.bytes
  claim @fragments.last()?.line == fragment.line
  claim every at, was in old @fragments {
    at < @fragments.size and @fragments[at].offset == was.offset and @fragments[at].line == was.line
  }

  claim every output: List<u8>, place: Place {
    end = fragment.offset + fragment.bytes.size
    if (old self).is_part_of(output, place)
        and fragment.is_part_of(output)
        and fragment.offset == place.log_size
        and page_of(fragment.offset, place.page_size) == place.number
        and page_of(end - 1, place.page_size) == place.number {
      @is_part_of(output, Place { ..place, log_size: end })
        and @gains(old self, fragment.offset, end)
    }
  }

  if edit @fragments.last() is some(last) and last.line == fragment.line {
    last.bytes.extend(fragment.bytes)
    last.is_error = fragment.is_error
    last.is_pinned = fragment.is_pinned
  } else {
    @fragments.push(fragment)
  }
}

// Returns whether a piece that starts at `offset` differs from any byte that this page holds.
pub fn Page.contradicts(self, offset: Size, piece: [u8]) -> Bool {
  claim result == any fragment in @fragments { fragment.differs_from(offset, piece) }

  @fragments.any(fragment => fragment.contradicts(offset, piece))
}

// Whether the fragment and the piece have different bytes at some offset that they both cover.
pub spec fn Fragment.differs_from(self, offset: Int, piece: [u8]) -> Bool {
  any at in @offset..@offset + @bytes.size {
    offset <= at < offset + piece.size and @bytes[at - @offset] != piece[at - offset]
  }
}

fn Fragment.contradicts(self, offset: Size, piece: [u8]) -> Bool {
  claim result == @differs_from(offset, piece)

  from = max(@offset, offset)
  to = min(@end(), offset + piece.size)
  from < to and @bytes[from - @offset..to - @offset] != piece[from - offset..to - offset]
}

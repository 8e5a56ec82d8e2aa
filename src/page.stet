// A log's bytes are stored in pages. Each page covers a fixed range of offsets, and holds whatever
// survives of that range, so an append rewrites a few pages however long the log or its lines are.

pub type LineNumber = Int where 1 <= it

// The part of one line that lies in one page. It carries its own offset and line number, so
// removing other fragments can't move it.
pub data Fragment {
  offset: Size,
  line: LineNumber,
  bytes: List<u8>,
  errors_before: Size,  // How many earlier lines are errors, whether or not they survive.
  is_error: Bool,       // Whether the line has a marker by the end of this fragment.
  is_pinned: Bool = false,
}

// The offset after the fragment's last byte.
pub fn Fragment.end(self) -> Int { @offset + @bytes.size }

// A point between two lines, given by how many bytes, lines and error lines come before it.
pub data Boundary { offset: Int = 0, lines: Int = 0, errors: Int = 0 }

// The boundary before a line's first fragment.
pub fn Fragment.before(self) -> Boundary {
  Boundary { offset: @offset, lines: @line - 1, errors: @errors_before }
}

// The boundary after a line's last fragment.
pub fn Fragment.after(self) -> Boundary {
  Boundary { offset: @end(), lines: @line, errors: @errors_before + if @is_error { 1 } else { 0 } }
}

// Pins the fragments that start at or after `offset`, given some that are in order.
pub fn pin_from(edit fragments: List<Fragment>, offset: Int) {
  claim fragments.size == (old fragments).size
  claim every at in 0..fragments.size {
    fragments[at] == Fragment { ..(old fragments)[at], is_pinned: fragments[at].is_pinned }
  }

  for at in reverse 0..fragments.size {
    if fragments[at].offset < offset { break }
    fragments[at].is_pinned = true
  }
}

// The fragments are in the order of their offsets.
pub data Page { fragments: List<Fragment> = [] }

pub fn Page.size(self) -> Int { @fragments.sum(fragment => fragment.bytes.size) }

pub fn Page.fragment_at(self, offset: Int) -> read Fragment? {
  found = try @fragments.get(@fragments.partition_point(fragment => fragment.offset < offset))
  if found.offset == offset { found } else { none }
}

// Adds the log's next fragment. A line that arrives in many pieces is stored as if it came in one.
pub fn Page.add(edit self, take fragment: Fragment) {
  claim @fragments.flat_map(it => it.bytes)
    == (old @fragments).flat_map(it => it.bytes) + fragment.bytes
  claim @fragments.last()?.line == fragment.line
  claim every at, was in old @fragments {
    at < @fragments.size and @fragments[at].offset == was.offset and @fragments[at].line == was.line
  }

  if edit @fragments.last() is some(last) and last.line == fragment.line {
    last.bytes.extend(fragment.bytes)
    last.is_error = fragment.is_error
    last.is_pinned = fragment.is_pinned
  } else {
    @fragments.push(fragment)
  }
}

// Returns whether a piece that starts at `offset` differs from any byte that this page holds.
pub fn Page.contradicts(self, offset: Size, piece: [u8]) -> Bool {
  claim result == any fragment in @fragments { fragment.differs_from(offset, piece) }

  @fragments.any(fragment => fragment.contradicts(offset, piece))
}

// Whether the fragment and the piece have different bytes at some offset that they both cover.
pub spec fn Fragment.differs_from(self, offset: Int, piece: [u8]) -> Bool {
  any at in @offset..@offset + @bytes.size {
    offset <= at < offset + piece.size and @bytes[at - @offset] != piece[at - offset]
  }
}

fn Fragment.contradicts(self, offset: Size, piece: [u8]) -> Bool {
  claim result == @differs_from(offset, piece)

  from = max(@offset, offset)
  to = min(@end(), offset + piece.size)
  from < to and @bytes[from - @offset..to - @offset] != piece[from - offset..to - offset]
}

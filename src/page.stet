// A log's bytes are stored in pages. Each page covers a fixed range of offsets, and holds whatever
// survives of that range, so an append rewrites a few pages however long the log or its lines are.

pub type LineNumber = Int where 1 <= it

// The part of one line that lies in one page. It carries its own offset and line number, so
// removing other fragments can't move it.
pub data Fragment { offset: Size, line: LineNumber, bytes: List<u8> }

// The offset after the fragment's last byte.
pub fn Fragment.end(self) -> Int { @offset + @bytes.size }

// The fragments are in the order of their offsets.
pub data Page { fragments: List<Fragment> = [] }

// Adds the log's next fragment. A line that arrives in many pieces is stored as if it came in one.
pub fn Page.add(edit self, take fragment: Fragment) {
  if edit @fragments.last() is some(last) and last.line == fragment.line {
    last.bytes.extend(fragment.bytes)
  } else {
    @fragments.push(fragment)
  }
}

// Returns whether a piece that starts at `offset` differs from any byte that this page holds.
pub fn Page.contradicts(self, offset: Size, piece: [u8]) -> Bool {
  @fragments.any(fragment => fragment.contradicts(offset, piece))
}

fn Fragment.contradicts(self, offset: Size, piece: [u8]) -> Bool {
  from = max(@offset, offset)
  to = min(@end(), offset + piece.size)
  from < to and @bytes[from - @offset..to - @offset] != piece[from - offset..to - offset]
}

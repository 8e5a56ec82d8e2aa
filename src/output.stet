// Terms for claims about a job's output, which is all the bytes that it ever prints. The service
// never has that, so a claim is made for every output that agrees with what has been sent.

// The number of the line that the byte at `offset` is in.
pub spec fn line_at(output: [u8], offset: Int) -> Int {
  opaque

  claim result >= 1

  1 + output[..min(max(offset, 0), output.size)].count(byte => byte == '\n')
}

// How many lines have begun in the first `size` bytes.
pub spec fn lines_in(output: [u8], size: Int) -> Int {
  if size <= 0 { 0 } else { line_at(output, size - 1) }
}

pub spec fn starts_line(output: [u8], offset: Int) -> Bool {
  lines_in(output, offset) < line_at(output, offset)
}

// Whether `bytes` are the output's at `offset`.
pub spec fn has_bytes(output: [u8], offset: Int, bytes: [u8]) -> Bool {
  0 <= offset
    and offset + bytes.size <= output.size
    and bytes == output[offset..offset + bytes.size]
}

pub proof fn lines_ascend(output: [u8], earlier: Int, later: Int) {
  about line_at(output, earlier), line_at(output, later)
  claim if earlier <= later { line_at(output, earlier) <= line_at(output, later) }
  claim if later == earlier + 1 { line_at(output, later) <= line_at(output, earlier) + 1 }
}

pub proof fn first_line_is_1(output: [u8]) {
  about line_at(output, 0)
  claim line_at(output, 0) == 1
}

// So the terms above mean what they should: a line starts at 0 and after each newline.
pub proof fn newline_starts_line(output: [u8], offset: Int) {
  require 0 <= offset <= output.size
  claim starts_line(output, offset) == (offset == 0 or output[offset - 1] == '\n')
}

pub proof fn lines_of_part(output: [u8], offset: Int, bytes: [u8], size: Int) {
  require has_bytes(output, offset, bytes), 0 <= size <= bytes.size
  claim line_at(output, offset + size)
    == line_at(output, offset) + bytes[..size].count(byte => byte == '\n')
}

// Whether the bytes from `start` to `end` are all that the first `size` have of line `number`.
pub spec fn is_line(output: [u8], size: Int, number: Int, start: Int, end: Int) -> Bool {
  0 <= start < end <= size <= output.size
    and line_at(output, start) == number
    and line_at(output, end - 1) == number
    and starts_line(output, start)
    and (end == size or starts_line(output, end))
}

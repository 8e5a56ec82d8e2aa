// The policies and the output that scenes on several subjects send.
import codec
import random

// A line's worth of a progress bar, with no newline.
pub fn bar(size: Int) -> Text { "x".repeat(size) }

pub fn short_lines(first: Int, last: Int) -> Text {
  var output = ""
  for number in first..=last { output.add("{number.zero_pad(3)}\n") }
  output
}

pub fn gzipped_hello() -> List<u8> {
  codec.from_hex("1f8b0800000000000203cb48cdc9c9e7020020303a3606000000") else panic("it's hex")
}

pub const retry_policy = """
  \{"allowance":60,"opening_bytes":4,"ending_bytes":16,
  "context_lines":1,"context_after":3,"ignore_markers":["retry"]}
  """

// Forty lines, of which 10, 20 and 28 are errors.
pub fn retry_output() -> Text {
  "{short_lines(1, 4)}ERROR retry\n{short_lines(6, 9)}ERROR a\n{short_lines(11, 19)}ERROR b\n"
    + "{short_lines(21, 27)}ERROR c\n{short_lines(29, 38)}error\n040\n"
}

// Some of these make errors, ignored lines or lines that are too long for `retry_policy`.
pub fn any_output(edit rng: random.Rng) -> Text {
  parts: List<Text> = ["\n", "a\n", "bcd\n", "e", "ERROR", "retry", bar(30)]
  List.filled_by(rng.below(40), _ => parts[rng.below(parts.size)]).join("")
}

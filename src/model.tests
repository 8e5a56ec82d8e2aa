// A slow, plain version of trimming, written from README.md's words. It looks at a whole log at
// once, and shares no code with the service, which only ever sees the next piece.

pub data Rules {
  allowance: Int,
  opening: Int,
  ending: Int,
  context: Int,
  context_after: Int? = none,
  markers: List<Text>,
  ignored: List<Text> = [],
}

pub fn Rules.is_error(self, line: [u8]) -> Bool {
  @markers.any(marker => line.contains(marker))
    and not @ignored.any(marker => line.contains(marker))
}

pub fn split_lines(output: [u8]) -> List<List<u8>> {
  var lines = List<List<u8>>(), line = List<u8>()
  for byte in output {
    line.push(byte)
    if byte == '\n' { lines.push(replace(edit line, [])) }
  }

  if not line.is_empty() { lines.push(line) }
  lines
}

// Says of each line whether it survives.
pub fn survivors(lines: [List<u8>], rules: Rules) -> List<Bool> {
  var kept = List<Bool>()
  for at, line in lines {
    earlier = lines[..at]
    is_chosen = chosen(earlier, rules)
    room = rules.allowance - total_size(earlier, is_chosen)
    space = min(line.size, room - rules.ending / 2)
    for oldest in 0..at {
      if total_size(earlier, kept) + space > rules.allowance and not is_chosen[oldest] {
        kept[oldest] = false
      }
    }

    kept.push(total_size(earlier, kept) + line.size <= rules.allowance)
  }

  kept
}

fn total_size(lines: [List<u8>], counts: [Bool]) -> Int {
  var total = 0
  for at, line in lines {
    if counts[at] { total += line.size }
  }

  total
}

// Says of each line whether it's in the opening or a passage.
fn chosen(lines: [List<u8>], rules: Rules) -> List<Bool> {
  var kept = List.filled(lines.size, false)
  ended = lines.count(line => line.ends_with("\n"))
  for at in 0..ended {
    if not keep_within(edit kept, lines, at, rules.opening) { break }
  }

  room = rules.allowance - rules.ending
  for error in 0..ended {
    if not rules.is_error(lines[error]) { continue }
    if not keep_within(edit kept, lines, error, room) { continue }

    for at in reverse max(error - rules.context, 0)..error {
      if not keep_within(edit kept, lines, at, room) { break }
    }

    after = rules.context_after else rules.context
    for at in error + 1..min(error + 1 + after, ended) {
      if not keep_within(edit kept, lines, at, room) { break }
    }
  }

  kept
}

// Keeps a line, unless the kept lines would then take more than `limit` bytes.
fn keep_within(edit kept: List<Bool>, lines: [List<u8>], wanted: Int, limit: Int) -> Bool {
  var total = 0
  for at, line in lines {
    if kept[at] or at == wanted { total += line.size }
  }

  if total <= limit { kept[wanted] = true }
  kept[wanted]
}

// A slow, plain version of trimming, reading and searching, written from README.md's words. It
// looks at a whole log at once, where the service only ever sees the next piece. It takes the types
// of its questions and answers from the service, and none of the logic.
import ./reading { Entry, Gap, Line }
import ./searching { Finding, Query }

pub data Rules {
  allowance: Int,
  opening: Int,
  ending: Int,
  context: Int,
  context_after: Int? = none,
  markers: List<Text>,
  ignored: List<Text> = [],
}

pub fn Rules.is_error(self, line: [u8]) -> Bool {
  @markers.any(marker => line.contains(marker))
    and not @ignored.any(marker => line.contains(marker))
}

pub fn split_lines(output: [u8]) -> List<List<u8>> {
  var lines = List<List<u8>>(), line = List<u8>()
  for byte in output {
    line.push(byte)
    if byte == '\n' { lines.push(replace(edit line, [])) }
  }

  if not line.is_empty() { lines.push(line) }
  lines
}

// Says of each line whether it survives.
pub fn survivors(lines: [List<u8>], rules: Rules) -> List<Bool> {
  var kept = List<Bool>()
  for at, line in lines {
    earlier = lines[..at]
    is_chosen = chosen(earlier, rules)
    room = rules.allowance - total_size(earlier, is_chosen)
    space = min(line.size, room - rules.ending / 2)
    for oldest in 0..at {
      if total_size(earlier, kept) + space > rules.allowance and not is_chosen[oldest] {
        kept[oldest] = false
      }
    }

    kept.push(total_size(earlier, kept) + line.size <= rules.allowance)
  }

  kept
}

fn total_size(lines: [List<u8>], counts: [Bool]) -> Int {
  var total = 0
  for at, line in lines {
    if counts[at] { total += line.size }
  }

  total
}

// Says of each line whether it's in the opening or a passage.
fn chosen(lines: [List<u8>], rules: Rules) -> List<Bool> {
  var kept = List.filled(lines.size, false)
  ended = lines.count(line => line.ends_with("\n"))
  for at in 0..ended {
    if not keep_within(edit kept, lines, at, rules.opening) { break }
  }

  room = rules.allowance - rules.ending
  for error in 0..ended {
    if not rules.is_error(lines[error]) { continue }
    if not keep_within(edit kept, lines, error, room) { continue }

    for at in reverse max(error - rules.context, 0)..error {
      if not keep_within(edit kept, lines, at, room) { break }
    }

    after = rules.context_after else rules.context
    for at in error + 1..min(error + 1 + after, ended) {
      if not keep_within(edit kept, lines, at, room) { break }
    }
  }

  kept
}

// Keeps a line, unless the kept lines would then take more than `limit` bytes.
fn keep_within(edit kept: List<Bool>, lines: [List<u8>], wanted: Int, limit: Int) -> Bool {
  var total = 0
  for at, line in lines {
    if kept[at] or at == wanted { total += line.size }
  }

  if total <= limit { kept[wanted] = true }
  kept[wanted]
}

// What a job has done so far. The tests work out from this alone what its log should serve.
pub data Job { id: Text, rules: Rules, output: List<u8> = [], is_finished: Bool = false }

pub fn Job.line_count(self) -> Int { split_lines(@output).size }

pub fn Job.complete_lines(self) -> Int {
  if @is_finished { @line_count() } else { @output.count(byte => byte == '\n') }
}

// All the lines and gaps that the job's log should serve.
pub fn Job.expected(self) -> List<Entry> {
  lines = split_lines(@output)
  kept = survivors(lines, @rules)
  var entries = List<Entry>(), offset = 0
  for at, bytes in lines {
    is_error = @rules.is_error(bytes)
    if kept[at] {
      entries.push(:line(Line { number: at + 1, offset, bytes, is_error }))
    } else {
      if entries.last() is not some(:gap(_)) {
        entries.push(:gap(Gap {
          first_line: at + 1,
          last_line: at,
          offset,
          size: 0,
          error_lines: 0,
        }))
      }

      if edit entries.last() is some(:gap(gap)) {
        gap.last_line += 1
        gap.size += bytes.size
        if is_error { gap.error_lines += 1 }
      }
    }

    offset += bytes.size
  }

  entries
}

pub fn Job.meets(self, query: Query, line: [u8]) -> Bool {
  if query.only_errors and not @rules.is_error(line) { return false }

  text = query.text else return true
  for start in 0..line.size {
    part = line[start..].first_items(text.size)
    if part == text.bytes or (query.ignores_case and part.equals_no_case_ascii(text)) {
      return true
    }
  }

  false
}

// All that a search should give, from line 1 and with no limit.
pub fn Job.expected_findings(self, query: Query) -> List<Finding> {
  entries = @expected()
  var findings = List<Finding>(), near = Set<Int>()
  for entry in entries {
    if entry is :line(line) and @meets(query, line.bytes) {
      for number in line.number - query.context..=line.number + query.context { near.add(number) }
    }
  }

  for entry in entries {
    is_near = near.any(number => entry.first_line() <= number <= entry.last_line())
    is_match = entry is :line(line) and @meets(query, line.bytes)
    may_hide = entry is :gap(gap) and not (query.only_errors and gap.error_lines == 0)
    if is_match or is_near or may_hide { findings.push(Finding { entry, is_match }) }
  }

  findings
}

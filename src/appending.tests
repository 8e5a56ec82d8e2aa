// These tests send generated logs in generated pieces, and compare what's served with the model.
import random
import server/saved_state
import ./model { Rules }
import ./policy { Policy }
import ./reading { Entry, Gap, Limits, Line }
import ./state { State }

// One log in a store of its own, with everything that its job has printed so far.
type Trial { rules: Rules, log: JobLog, state: State, output: List<u8> = [] }

fn Trial.new(rules: Rules, page_size: Int) -> Trial {
  policy = Policy {
    allowance: rules.allowance,
    opening_bytes: rules.opening,
    ending_bytes: rules.ending,
    error_markers: [rules.marker],
    context_lines: rules.context,
  }

  Trial { rules, log: JobLog("ann", policy, page_size), state: State {} }
}

// Sends `fresh`, with the log's last `repeated` bytes in front of it.
fn Trial.send(edit self, fresh: [u8], repeated: Int = 0) {
  offset = @output.size - repeated
  @output.extend(fresh)
  before = copy @state
  append(edit @log, edit @state.pages, "job", offset, @output[offset..])
  @state.logs.put("job", @log)

  var tx = saved_state.fake_tx("ann", Moment.epoch())
  saved_state.run_rules(before, @state, edit tx)
  expect tx.broken_rule is none
}

fn Trial.expected(self) -> List<Entry> {
  lines = model.split_lines(@output)
  kept = model.survivors(lines, @rules)
  var entries = List<Entry>(), offset = 0
  for at, bytes in lines {
    is_error = bytes.contains(@rules.marker)
    if kept[at] {
      entries.push(:line(Line { number: at + 1, offset, bytes, is_error }))
    } else {
      if entries.last() is not some(:gap(_)) {
        entries.push(:gap(Gap {
          first_line: at + 1,
          last_line: at,
          offset,
          size: 0,
          error_lines: 0,
        }))
      }

      if edit entries.last() is some(:gap(gap)) {
        gap.last_line += 1
        gap.size += bytes.size
        if is_error { gap.error_lines += 1 }
      }
    }

    offset += bytes.size
  }

  entries
}

fn last_line(entry: Entry) -> Int {
  match entry {
    :line(line) => line.number
    :gap(gap) => gap.last_line
  }
}

// Reads from a line to the end, an excerpt at a time, as a client would.
fn Trial.served(self, from: Int = 1, limits: Limits = Limits { entries: 1000 }) -> List<Entry> {
  var entries = List<Entry>(), next = from
  loop {
    excerpt = reading.excerpt(@log, @state.pages, "job", next, limits)
    expect excerpt.entries.size <= limits.entries
    entries.extend(excerpt.entries)
    last = excerpt.entries.last() else return entries
    if last_line(last) == @log.line_count() { return entries }
    next = excerpt.next
  }
}

fn Trial.check(self) {
  expected = @expected()
  expect @served() == expected

  // The pages hold nothing but what's served.
  served_bytes = expected.sum(entry => if entry is :line(line) { line.bytes.size } else { 0 })
  stored_bytes = @state.pages.all().values().sum(stored => stored.size())
  expect stored_bytes == served_bytes and @log.kept_bytes == served_bytes
  expect stored_bytes <= @rules.allowance and @log.size == @output.size
}

fn any_rules(edit rng: random.Rng) -> Rules {
  allowance = 1 + rng.below(80)
  opening = rng.below(allowance / 2 + 1)
  ending = rng.below(allowance - opening + 1)
  Rules { allowance, opening, ending, context: rng.below(4), marker: "E!" }
}

// Mostly short lines, with some errors, some halves of a marker and some lines that are very long.
fn any_output(edit rng: random.Rng) -> List<u8> {
  var output = List<u8>()
  for _ in 0..rng.below(90) {
    match rng.below(30) {
      0 | 1 => output.extend("E!")
      2 => output.extend("E")
      3 => output.extend("!")
      4 => output.extend("long".repeat(rng.below(15)))
      5..=17 => output.push('\n')
      else => output.push(u8(rng.below(256)))
    }
  }

  output
}

// Sends a log in pieces of any size, which often overlap, and calls `after_each` after each one.
fn any_trial(edit rng: random.Rng, after_each: fn(Trial)) -> Trial {
  var trial = Trial(any_rules(edit rng), page_size: 1 + rng.below(24))
  output = any_output(edit rng)
  largest_piece = rng.choice([2, 10, 200]) else panic("there are choices")
  while trial.output.size < output.size {
    sent = trial.output.size
    repeated = if rng.below(3) == 0 { rng.below(sent + 1) } else { 0 }
    trial.send(output[sent..].first_items(rng.below(largest_piece + 1)), repeated)
    after_each(trial)
  }

  trial
}

test "after every piece, the lines and the gaps are the model's" (seed: u64) {
  var rng = random.new(seed)
  _ = any_trial(edit rng, trial => trial.check())
}

test "reading from any line, in excerpts of any size, skips and repeats nothing" (seed: u64) {
  var rng = random.new(seed)
  trial = any_trial(edit rng, _ => {})
  expected = trial.expected()
  for from in 1..trial.log.line_count() + 2 {
    limits = Limits { entries: 1 + rng.below(4), bytes: 1 + rng.below(12) }
    expect trial.served(from, limits) == expected.filter(entry => last_line(entry) >= from)
  }
}

test "a piece with one wrong byte is refused just if that byte survives" (seed: u64) {
  var rng = random.new(seed)
  var trial = any_trial(edit rng, _ => {})
  expected = trial.expected()
  for wrong in 0..trial.output.size {
    var altered = copy trial.output
    altered[wrong] ^= 1
    offset = rng.below(wrong + 1)
    piece = altered[offset..wrong + 1 + rng.below(altered.size - wrong)]
    survives =
      expected.any(entry => entry is :line(line) and 0 <= wrong - line.offset < line.bytes.size)
    if survives {
      expect append(
        edit trial.log,
        edit trial.state.pages,
        "job",
        offset,
        piece,
      ) fails :contradiction
    } else {
      append(edit trial.log, edit trial.state.pages, "job", offset, piece)
    }
  }

  trial.check()
}

// This doesn't use the model, in case its rules are wrong too.
test "the first error survives whatever comes around it, if its line fits at all" (seed: u64) {
  var rng = random.new(seed)
  trial = any_trial(edit rng, _ => {})
  lines = model.split_lines(trial.output)
  first = lines.find_where(line => line.contains("E!")) else return
  room = trial.rules.allowance - trial.rules.opening - trial.rules.ending
  if lines[first].size <= room {
    expect trial.served(first + 1)[0] is :line(line) and line.bytes == lines[first]
  }
}

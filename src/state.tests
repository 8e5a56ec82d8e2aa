// These tests break each rule in `State.rules` on purpose. The routes never do, so nothing else
// would notice if a rule were weakened or removed.
import random
import ./appending
import ./job_log { Status }
import ./model { Rules }
import ./placing
import ./policy { Wanted }
import ./trials

const first_page = ("job", 0)

// Makes an edit to Ann's log, and returns the name of the rule that it breaks, or "none". The log
// has an allowance of 12 bytes, and two lines of 3, of which the first is its opening, and then
// `more_lines`.
fn broken_by(
  user_id: Str = "ann",
  status: Status = :growing,
  more_lines: Str = "",
  make_edit: fn(edit JobLog, edit Pages),
) -> Text {
  var before = State {}, log = JobLog("ann", Wanted { allowance: 12 }.to_policy())
  appending.append(edit log, edit before.pages, "job", 0, "aa\nbb\n{more_lines}")
  if status is :finished { log.finish() }
  if status is :deleted { log.delete(0) }
  before.logs.put("job", log)

  var after = copy before
  make_edit(edit log, edit after.pages)
  after.logs.put("job", log)
  broken_between(before, after, user_id)
}

fn broken_between(before: State, after: State, user_id: Str = "ann") -> Text {
  var tx = saved_state.fake_tx(user_id, Moment.epoch())
  saved_state.run_rules(before, after, edit tx)
  if tx.broken_rule is some(rule) { "{rule}" } else { "none" }
}

fn append_line(edit log: JobLog, edit pages: Pages) {
  appending.append(edit log, edit pages, "job", 6, "cc\n") catch why { panic("{why}") }
}

fn edit_page(edit pages: Pages, change: fn(edit Page)) { expect pages.update(first_page, change) }

test "only its runner changes a log" {
  expect broken_by(make_edit: append_line) == "none"
  expect broken_by("bo", make_edit: (log, _) => log.finish()).contains("only its runner")
  expect broken_by("bo", make_edit: (_, pages) => pages.remove(first_page))
    .contains("only its runner")
}

test "a log never shrinks, and grows only until it's finished" {
  expect broken_by(make_edit: (log, _) => log = JobLog("ann", log.policy)).contains("never shrinks")
  expect broken_by(status: :finished, make_edit: (log, _) => { _ = log.extend("c") })
    .contains("never shrinks")
}

test "a log's row is never removed, so its id is never used again" {
  var before = State {}
  before.logs.put("job", JobLog("ann", Wanted {}.to_policy()))
  var after = copy before
  after.logs.remove("job")
  expect broken_between(before, after).contains("never shrinks")
}

// The same log again, as if it had been created in another way.
fn rebuilt(wanted: Wanted = Wanted { allowance: 12 }, page_size: Int = 8192) -> JobLog {
  var log = JobLog("ann", wanted.to_policy() catch e { panic("{e}") }, page_size)
  _ = log.extend("aa\nbb\n")
  log
}

test "a log's policy and page size never change" {
  expect broken_by(make_edit: (log, _) => log = rebuilt()) == "none"
  for other in [
    rebuilt(Wanted { allowance: 13 }),
    rebuilt(Wanted { allowance: 12, opening_bytes: 4 }),
    rebuilt(Wanted { allowance: 12, ending_bytes: 4 }),
    rebuilt(Wanted { allowance: 12, error_markers: [] }),
    rebuilt(Wanted { allowance: 12, context_lines: 0 }),
    rebuilt(Wanted { allowance: 12, ignore_markers: ["retry"] }),
    rebuilt(Wanted { allowance: 12, context_after: 0 }),
    rebuilt(page_size: 4096),
  ] {
    expect broken_by(make_edit: (log, _) => log = other).contains("policy")
  }
}

test "a finished log never reopens, and a deleted one never returns" {
  expect broken_by(make_edit: (log, _) => log.finish()) == "none"
  expect broken_by(status: each(Status.all), make_edit: (log, _) => log.delete(0)) == "none"
  expect broken_by(status: :finished, make_edit: (log, _) => log = rebuilt()).contains("reopens")
  expect broken_by(status: :deleted, make_edit: (log, _) => log = rebuilt()).contains("returns")
  expect broken_by(status: :deleted, make_edit: (log, _) => log.finish()).contains("returns")
}

test "a log keeps no more than its allowance, and counts what it keeps" {
  expect broken_by(make_edit: (log, _) => { _ = log.extend("1234567") }).contains("allowance")
  expect broken_by(make_edit: (log, _) => { _ = log.extend("123456") }).contains("kept_bytes")
}

test "stored bytes keep their values, offsets and line numbers" {
  damage = each(0..3)
  broken = broken_by(make_edit: (_, pages) => edit_page(edit pages, stored => match damage {
    0 => stored.fragments[1].bytes[0] = 'X'
    1 => stored.fragments[1].offset = 4
    else => stored.fragments[1].line = 3
  }))

  expect broken.contains("stored bytes")
}

test "what's pinned stays pinned" {
  broken = broken_by(make_edit: (_, pages) => {
    edit_page(edit pages, stored => stored.fragments[0].is_pinned = false)
  })

  expect broken.contains("the opening")
}

test "a log counts its own pages, and what's pinned in them" {
  pinned = broken_by(make_edit: (_, pages) => {
    edit_page(edit pages, stored => stored.fragments[1].is_pinned = true)
  })

  expect pinned.contains("the pins count")

  // The totals of all the logs still agree.
  var before = State {}
  for id in ["a", "b"] { before.logs.put(id, JobLog("ann", Wanted {}.to_policy())) }
  var after = copy before, log = before.log("a")
  appending.append(edit log, edit after.pages, "b", 0, "x")
  after.logs.put("a", log)
  expect broken_between(before, after).contains("kept_bytes")
}

// Takes what's stored of these lines out of the log, whether or not trimming would.
fn drop_lines(edit log: JobLog, edit pages: Pages, lines: [Int]) {
  edit_page(edit pages, stored => {
    for fragment in stored.fragments {
      if lines.has(fragment.line) { log.count_dropped(fragment) }
    }

    stored.fragments.retain(fragment => not lines.has(fragment.line))
  })
}

// Appends `piece`, and drops the given lines in place of those that trimming would.
fn append_dropping(edit log: JobLog, edit pages: Pages, lines: [Int], piece: [u8]) {
  _ = placing.add_bytes(edit log, edit pages, "job", piece)
  drop_lines(edit log, edit pages, lines)
}

fn broken_by_dropping(lines: [Int], piece: Str, more_lines: Str = "") -> Text {
  broken_by(
    more_lines: more_lines,
    make_edit: (log, pages) => append_dropping(edit log, edit pages, lines, piece),
  )
}

test "a log loses nothing until it outgrows its allowance" {
  expect broken_by_dropping([], "cc\ndd\n") == "none"
  expect broken_by_dropping([2], "").contains("until it outgrows")
  expect broken_by_dropping([each(2..5)], "cc\ndd\n").contains("until it outgrows")
}

test "a line is dropped only if there's no room for it" {
  expect broken_by_dropping([2], "ee\n", more_lines: "cc\ndd\n") == "none"
  expect broken_by_dropping([2, 3], "ee\n", more_lines: "cc\ndd\n").contains("no room")

  // This log was trimmed before, and is now exactly at its allowance.
  expect broken_by_dropping([3], "", more_lines: "cc\ndd\nee\n").contains("no room")

  // A new line may be dropped without ever being stored.
  expect broken_by_dropping([2, 3], "cc\ndd\nee\nff\n") == "none"
  expect broken_by_dropping([2, 3], "cc\ndd\nee\n").contains("no room")
}

test "lines that aren't too long are dropped oldest first" {
  expect broken_by_dropping([each(3..6)], "ee\n", more_lines: "cc\ndd\n").contains("oldest first")
  expect broken_by_dropping([each(3..6)], "cc\ndd\nee\n").contains("oldest first")
  expect broken_by_dropping([2, each(4..7)], "cc\ndd\nee\nff\n").contains("oldest first")
}

test "the ending doesn't begin in the middle of a line" {
  broken = broken_by(more_lines: "cccccc", make_edit: (log, pages) => {
    drop_lines(edit log, edit pages, [2, 3])
    edit_page(edit pages, stored => stored.fragments.extend(log.extend("cccc").fragments))
  })

  expect broken.contains("oldest first")
}

// The room is 9 bytes, and a line may make space for its first 8. So a blank line can outlast it.
test "only a line that's too long leaves a gap in the ending, and it pushes out no more than it may" {
  expect broken_by_dropping([2, 4], "\n12345678\n") == "none"
  expect broken_by_dropping([2, 4, 5], "\n12345678\n12345678\ndd\n") == "none"
  expect broken_by_dropping([2, 4], "\n1234567\n").contains("oldest first")
  expect broken_by_dropping([2, 4, 5], "\n12345678\ndd\nee\n").contains("oldest first")
  expect broken_by_dropping([2, 4], "12345678\n", more_lines: "\n") == "none"
  expect broken_by_dropping([2, 3, 4], "12345678\n", more_lines: "\n").contains("no room")
  expect broken_by_dropping([2, 3], "12345678\n", more_lines: "\n").contains("no room")

  // It fits once line 2 has gone, whether or not a line follows.
  expect broken_by_dropping([2], "12345678\n") == "none"
  expect broken_by_dropping([2, 3], "12345678\n").contains("no room")
  expect broken_by_dropping([3], "12345678\n").contains("no room")
}

test "a line that's too long isn't kept in part" {
  broken = broken_by(more_lines: "c", make_edit: (log, _) => {
    for fragment in log.extend("123456789").fragments { log.count_dropped(fragment) }
  })

  expect broken.contains("oldest first")
}

// The rules see every line's size if a piece is all in one line, so then they have no excuse.
test "of the ways to trim after a piece of one line, the rules allow just the model's" (seed: u64) {
  var rng = random.new(seed), output = List<u8>(), before = State {}
  ending = rng.below(21)
  rules = Rules { allowance: 24, opening: 4, ending, context: 1, markers: ["!"] }
  var log = trials.new_log(rules)
  appending.append(edit log, edit before.pages, "job", 0, "a\n")
  output.extend("a\n")
  for _ in 0..12 {
    before.logs.put("job", log)
    text = "x".repeat(1 + rng.below(if rng.below(3) == 0 { 24 } else { 4 }))
    piece = text + ["\n", "\n", "\n", "\n", "!\n", "", ""][rng.below(7)]
    output.extend(piece)
    kept = model.survivors(model.split_lines(output), rules)
    right = List.filled_by(kept.size, at => at + 1).filter(line => not kept[line - 1])

    // A wrong way differs in one or two lines, of those that are stored or new.
    stored = (before.pages.get(first_page) else Page {}).fragments.map(it => Int(it.line))
    choices = stored + if log.line_count() < kept.size { [kept.size] } else { [] }
    for at, first in choices {
      for second in choices[at..] {
        wrong = right.filter(line => line != first and line != second)
          + [first, second].filter(line => not right.has(line))
        expect broken_after(before, wrong, piece) != "none"
      }
    }

    expect broken_after(before, right, piece) == "none"
    appending.append(edit log, edit before.pages, "job", log.size, piece)
  }
}

fn broken_after(before: State, dropped: [Int], piece: [u8]) -> Text {
  var after = copy before, log = before.log("job")
  append_dropping(edit log, edit after.pages, dropped, piece)
  after.logs.put("job", log)
  broken_between(before, after)
}

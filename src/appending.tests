// These tests send generated logs in generated pieces, and compare what's served with the model.
import random
import ./job_log { Growth }
import ./model { Job, Rules }
import ./reading { Entry, Limits }
import ./replies
import ./searching { Finding, Query }
import ./trials { Trial, any_output, any_rules, any_trial, ids, line_bytes }

fn check(trial: Trial, job: Job) {
  expected = job.expected()
  expect trial.served(job) == expected

  // The pages hold nothing but what's served.
  served_bytes = line_bytes(expected)
  expect trial.state.pages.all().under(job.id).values().sum(stored => stored.size()) == served_bytes
  expect served_bytes <= job.rules.allowance

  summary = replies.summary(job.id, trial.log(job.id))
  expect summary.kept_bytes == served_bytes and summary.size == job.output.size
  expect summary.lines == job.line_count()
  expect summary.error_lines == model.split_lines(job.output).count(it => job.rules.is_error(it))
}

test "after every piece, the lines and the gaps are the model's" (seed: u64) {
  var rng = random.new(seed)
  trial = any_trial(edit rng, (so_far, job) => check(so_far, job))
  for job in trial.jobs { check(trial, job) }
}

test "reading from any line, in excerpts of any size, skips and repeats nothing" (seed: u64) {
  var rng = random.new(seed)
  trial = any_trial(edit rng, (_, _) => {})
  job = trial.jobs[rng.below(ids.size)]
  expected = job.expected()
  for from in 1..job.line_count() + 2 {
    limits = Limits { entries: 1 + rng.below(4), bytes: 1 + rng.below(12) }
    expect trial.served(job, from, limits) == expected.filter(entry => entry.last_line() >= from)
  }
}

// The offset after the last byte that the entry has or describes.
fn end_of(entry: Entry) -> Int {
  match entry {
    :line(line) => line.offset + line.bytes.size
    :gap(gap) => gap.offset + gap.size
  }
}

// Where a follower of one log has got to. `told` is how much of the output its replies covered.
data Follower { from: Int = 1, seen: Int = 0, told: Int = 0 }

test "a follower waits just if it has been told of all the output, and the job is still running" (
  seed: u64,
) {
  var rng = random.new(seed), pace = random.new(~seed), followers = Map<Text, Follower>()
  _ = any_trial(edit rng, (trial, job) => {
    log = trial.log(job.id)
    edit follower = followers.get_or_insert(job.id, Follower {})
    for _ in 0..pace.below(8) {
      has_news = log.has_news(follower.from, follower.seen)
      expect has_news == (follower.told < job.output.size or job.is_finished)

      limits = Limits { entries: 1 + pace.below(4), bytes: 1 + pace.below(12) }
      excerpt = reading.excerpt(log, trial.state.pages, job.id, follower.from, limits)
      reply = replies.lines(log, excerpt)
      follower.from = reply.next
      follower.seen = reply.seen
      if excerpt.entries.last() is some(last) { follower.told = end_of(last) }
    }
  })
}

test "a piece with one wrong byte is refused just if that byte survives" (seed: u64) {
  var rng = random.new(seed)
  var trial = any_trial(edit rng, (_, _) => {})
  job = trial.jobs[rng.below(ids.size)]
  expected = job.expected()
  for wrong in 0..job.output.size {
    var altered = copy job.output
    altered[wrong] ^= 1
    offset = rng.below(wrong + 1)
    piece = altered[offset..wrong + 1 + rng.below(altered.size - wrong)]
    survives =
      expected.any(entry => entry is :line(line) and 0 <= wrong - line.offset < line.bytes.size)
    if survives {
      expect trial.send(job.id, offset, piece) fails :contradiction
    } else {
      trial.send(job.id, offset, piece)
    }
  }

  for any_job in trial.jobs { check(trial, any_job) }
}

// This doesn't use the model's trimming, in case its rules are wrong too.
test "the first error survives whatever comes around it, if its line fits at all" (seed: u64) {
  var rng = random.new(seed)
  trial = any_trial(edit rng, (_, _) => {})
  for job in trial.jobs {
    lines = model.split_lines(job.output)
    first = lines.find_where(line => job.rules.is_error(line)) else continue
    if lines[first].size <= job.rules.allowance - job.rules.opening - job.rules.ending {
      expect trial.served(job, first + 1)[0] is :line(line) and line.bytes == lines[first]
    }
  }
}

// Nor does this. It sends a line at a time, to see what each one costs.
test "a line that's dropped leaves the kept lines before it that fit in half of ending_bytes" (
  seed: u64,
) {
  var rng = random.new(seed), trial = Trial {}
  trial.start("job", any_rules(edit rng), page_size: 1 + rng.below(24))
  var job = copy trial.jobs[0]
  for line in model.split_lines(any_output(edit rng)) {
    earlier = trial.served(job).filter(entry => entry is :line(_))
    for piece in line.chunks(1 + rng.below(line.size)) {
      trial.send(job.id, job.output.size, piece)
      job.output.extend(piece)
    }

    later = trial.served(job)
    if later.last() is not some(:gap(_)) { continue }
    for at, entry in earlier {
      if 2 * line_bytes(earlier[at..]) <= job.rules.ending { expect later.has(entry) }
    }
  }
}

// Nor does this. Each line that has the marker "E!" has an ignore marker too.
test "a log whose errors are all ignored is served like one that has no markers" (seed: u64) {
  var rng = random.new(seed), trial = Trial {}
  rules = any_rules(edit rng)
  ignored: List<Text> = [["E", "!", "E!"][rng.below(3)]]
  trial.start("noisy", Rules { ..rules, markers: ["E!"], ignored }, page_size: 1 + rng.below(24))
  trial.start("plain", Rules { ..rules, markers: [], ignored: [] }, page_size: 8)

  var output = List<u8>()
  for piece in any_output(edit rng).chunks(1 + rng.below(9)) {
    for id in ["noisy", "plain"] { trial.send(id, output.size, piece) }
    output.extend(piece)
    expect trial.log("noisy").error_count() == 0
    expect trial.served(Job { id: "noisy", rules, output })
      == trial.served(Job { id: "plain", rules, output })
  }
}

// Earlier versions stored the same rows, but let a line push out others for all of its bytes.
fn store_by_old_rule(edit trial: Trial, id: Str, output: [u8]) {
  var log = trial.log(id), ends = List<trimming.LooseEnd>()
  growth = Growth { ..log.extend(output), long_lines: [] }
  placing.add_fragments(log, edit trial.state.pages, id, growth.fragments)
  drops = trimming.choose_drops(log, trial.state.pages, id, growth)
  trimming.trim(edit log, edit trial.state.pages, id, drops, edit ends)
  trial.state.logs.put(id, log)
}

test "a long line that was stored by the old rule stays while it fits, and pushes out no more" {
  (stored, piece, kept) = each(
    (30, "x\n", "1 12 13"),
    (30, "xx\n", "1 12"),
    (35, "\n", "1 13"),
    (35, "x\n", "1"),
    (100, "\nok\n", "1 14"),
  )

  var trial = Trial {}
  rules = Rules { allowance: 40, opening: 4, ending: 20, context: 1, markers: [] }
  trial.start("job", rules, page_size: 16)
  output = "abc\n".repeat(12) + "x".repeat(stored)
  store_by_old_rule(edit trial, "job", output)
  trial.send("job", output.size, piece)

  served = trial.served(Job { id: "job", rules, output: concat([output, piece]) })
  expect served.filter(entry => entry is :line(_)).map(it => "{it.last_line()}").join(" ") == kept
}

// Some of these differ from the output only in case, and "g" is in many places of one line.
const phrases: List<Text> = ["E!", "e!", "!", "GLO", "g", "longlonglong"]

fn any_query(edit rng: random.Rng) -> Query {
  only_errors = rng.below(2) == 0
  Query {
    text: if only_errors and rng.below(2) == 0 { none } else { phrases[rng.below(phrases.size)] },
    ignores_case: rng.below(2) == 0,
    only_errors,
    context: [0, 0, 1, 2, 3, 7, 200][rng.below(7)],
  }
}

// Pages from a line to the end, with any limits, and checks where each reply stops.
fn found(trial: Trial, edit rng: random.Rng, job: Job, query: Query, from: Int) -> List<Finding> {
  log = trial.log(job.id)
  kept = trial.served(job).filter(entry => entry is :line(_)).map(entry => entry.first_line())
  var findings = List<Finding>(), next = from
  loop {
    limits = Limits { entries: 1 + rng.below(6), bytes: 1 + rng.below(30) }
    max_lines = 1 + rng.below(12)
    first_batch = 1 + rng.below(4)
    reply =
      searching.search(log, trial.state.pages, job.id, query, next, limits, max_lines, first_batch)
    entries = reply.findings.map(finding => finding.entry)
    expect entries.size <= limits.entries
    expect line_bytes(entries[..max(entries.size - 1, 0)]) < limits.bytes

    findings.extend(reply.findings)
    if not reply.has_more {
      expect reply.next == if from > job.line_count() { from } else { job.complete_lines() + 1 }
      return findings
    }

    expect next < reply.next <= job.line_count()
    if entries.size == limits.entries or line_bytes(entries) >= limits.bytes {
      expect entries.last()?.last_line() == reply.next - 1
    } else {
      expect kept.count(number => next <= number < reply.next) >= max_lines
    }

    next = reply.next
  }
}

test "a search from any line, in replies of any size, finds what the model does" (seed: u64) {
  var rng = random.new(seed)
  trial = any_trial(edit rng, (_, _) => {})
  for job in trial.jobs {
    query = any_query(edit rng)
    expected = job.expected_findings(query)
    for from in 1..job.line_count() + 3 {
      expect found(trial, edit rng, job, query, from)
        == expected.filter(finding => finding.entry.last_line() >= from)
    }
  }
}

// This goes by the job's output alone, and not by what the model keeps or finds.
test "each line that meets a search comes back once, as a match or in a gap, and no other matches" (
  seed: u64,
) {
  var rng = random.new(seed)
  trial = any_trial(edit rng, (_, _) => {})
  for job in trial.jobs {
    query = any_query(edit rng)
    findings = found(trial, edit rng, job, query, 1)
    for at, line in model.split_lines(job.output) {
      covering = findings.filter(it => it.entry.first_line() <= at + 1 <= it.entry.last_line())
      if job.meets(query, line) {
        expect covering is [finding] and (finding.is_match or finding.entry is :gap(_))
      } else {
        expect covering.all(finding => not finding.is_match)
      }
    }
  }
}

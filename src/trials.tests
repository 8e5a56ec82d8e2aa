// Generated logs, which are sent in generated pieces to a store in memory. The tests of appending,
// trimming, reading and searching start from these.
import random
import server/saved_state
import ./appending { append, finish }
import ./job_log { JobLog }
import ./model { Job, Rules }
import ./policy { Wanted }
import ./reading { Entry, Limits }
import ./replies
import ./state { Pages, State }

// An empty log of Ann's, whose policy has these rules.
pub fn new_log(rules: Rules, page_size: Int = 8192) -> JobLog {
  wanted = Wanted {
    allowance: rules.allowance,
    opening_bytes: rules.opening,
    ending_bytes: rules.ending,
    error_markers: rules.markers.map(marker => marker),
    ignore_markers: rules.ignored.map(marker => marker),
    context_lines: rules.context,
    context_after: rules.context_after.map(lines => lines),
  }

  JobLog("ann", wanted.to_policy() catch e { panic("{e}") }, page_size)
}

pub fn line_bytes(entries: [Entry]) -> Int {
  entries.sum(entry => if entry is :line(line) { line.bytes.size } else { 0 })
}

// Several logs in one store.
pub data Trial { jobs: List<Job> = [], state: State = State {} }

pub fn Trial.start(edit self, id: Str, rules: Rules, page_size: Int) {
  @state.logs.insert(id, new_log(rules, page_size))
  @jobs.push(Job { id, rules })
}

pub fn Trial.log(self, id: Str) -> JobLog { @state.logs.get(id) else panic("the log was started") }

// Changes a log as a route does, and expects that to break no rule.
fn Trial.change<E>(edit self, id: Str, make_change: fn(edit JobLog, edit Pages) fails E) {
  before = copy @state
  var log = @log(id)
  make_change(edit log, edit @state.pages)
  @state.logs.put(id, log)

  var tx = saved_state.fake_tx("ann", Moment.epoch())
  saved_state.run_rules(before, @state, edit tx)
  expect tx.broken_rule is none
}

pub fn Trial.send(edit self, id: Str, offset: Int, piece: [u8]) {
  @change(id, (log, pages) => append(edit log, edit pages, id, offset, piece))
}

// Reads from a line to the end, an excerpt at a time, as a client would.
pub fn Trial.served(
  self,
  job: Job,
  from: Int = 1,
  limits: Limits = Limits { entries: 1000 },
) -> List<Entry> {
  log = @log(job.id)
  var entries = List<Entry>(), next = from
  loop {
    excerpt = reading.excerpt(log, @state.pages, job.id, next, limits)
    expect excerpt.entries.size <= limits.entries
    expect line_bytes(excerpt.entries[..max(excerpt.entries.size - 1, 0)]) < limits.bytes
    for shown in replies.lines(log, excerpt).entries {
      if shown is :line(line) {
        expect line.is_complete == (line.number <= job.complete_lines())
      }
    }

    entries.extend(excerpt.entries)
    last = excerpt.entries.last() else return entries
    if last.last_line() == log.line_count() {
      expect excerpt.next == job.complete_lines() + 1
      return entries
    }

    next = excerpt.next
  }
}

// Markers may overlap, and "glo" is only in lines that are long.
const marker_sets: List<List<Text>> = [["E!"], ["E!", "!E"], ["glo", "E!", "EE"], ["!", "E"], []]

// These may come long before or after an error marker, overlap one, or be one.
const ignored_sets: List<List<Text>> = [[], [], ["glo"], ["!E", "ng"], ["E!"]]

pub fn any_rules(edit rng: random.Rng) -> Rules {
  allowance = 1 + rng.below(80)
  opening = rng.below(allowance / 2 + 1)
  ending = rng.below(allowance - opening + 1)
  markers = marker_sets[rng.below(marker_sets.size)]
  ignored = ignored_sets[rng.below(ignored_sets.size)]
  context_after = if rng.below(2) == 0 { none } else { some(rng.below(7)) }
  Rules { allowance, opening, ending, context: rng.below(4), context_after, markers, ignored }
}

// Mostly short lines, with some errors, some halves of a marker and some lines that are very long.
pub fn any_output(edit rng: random.Rng) -> List<u8> {
  var output = List<u8>()
  for _ in 0..rng.below(90) {
    match rng.below(30) {
      0 | 1 => output.extend("E!")
      2 => output.extend("E")
      3 => output.extend("!")
      4 => output.extend("long".repeat(rng.below(15)))
      5..=17 => output.push('\n')
      else => output.push(u8(rng.below(256)))
    }
  }

  output
}

// Each id begins with the one before, so their pages are next to each other in the store.
pub const ids: List<Text> = ["job", "job-", "job-2"]

// Sends the logs in turns, in pieces of any size, which often overlap, and finishes some of them.
// Calls `after_each` after each piece and each finish.
pub fn any_trial(edit rng: random.Rng, after_each: fn(Trial, Job)) -> Trial {
  var trial = Trial {}, outputs = List<List<u8>>()
  for id in ids {
    trial.start(id, any_rules(edit rng), page_size: 1 + rng.below(24))
    outputs.push(any_output(edit rng))
  }

  largest_piece = rng.choice([2, 10, 200]) else panic("there are choices")
  var running = List.filled_by(ids.size, at => at)
  while rng.choice(running) is some(at) {
    var job = copy trial.jobs[at]
    sent = job.output.size
    if sent < outputs[at].size {
      offset = if rng.below(3) == 0 { rng.below(sent + 1) } else { sent }
      job.output.extend(outputs[at][sent..].first_items(rng.below(largest_piece + 1)))
      trial.send(job.id, offset, job.output[offset..])
    } else {
      running.retain(other => other != at)
      job.is_finished = rng.below(2) == 0
      if job.is_finished { trial.change(job.id, (log, _) => finish(edit log, sent)) }
    }

    after_each(trial, job)
    trial.jobs[at] = job
  }

  trial
}

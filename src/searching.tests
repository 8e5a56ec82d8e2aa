// Searches generated logs, and compares what's found with the model and with the job's output.
import random
import ./model { Job }
import ./trials { Trial, any_trial, line_bytes }

// Some of these differ from the output only in case, and "g" is in many places of one line.
const phrases: List<Text> = ["E!", "e!", "!", "GLO", "g", "longlonglong"]

fn any_query(edit rng: random.Rng) -> Query {
  only_errors = rng.below(2) == 0
  Query {
    text: if only_errors and rng.below(2) == 0 { none } else { phrases[rng.below(phrases.size)] },
    ignores_case: rng.below(2) == 0,
    only_errors,
    context: [0, 0, 1, 2, 3, 7, 200][rng.below(7)],
  }
}

// Pages from a line to the end, with any limits, and checks where each reply stops.
fn found(trial: Trial, edit rng: random.Rng, job: Job, query: Query, from: Int) -> List<Finding> {
  log = trial.log(job.id)
  kept = trial.served(job).filter(entry => entry is :line(_)).map(entry => entry.first_line())
  var findings = List<Finding>(), next = from
  loop {
    limits = Limits { entries: 1 + rng.below(6), bytes: 1 + rng.below(30) }
    max_lines = 1 + rng.below(12)
    first_batch = 1 + rng.below(4)
    reply = search(log, trial.state.pages, job.id, query, next, limits, max_lines, first_batch)
    entries = reply.findings.map(finding => finding.entry)
    expect entries.size <= limits.entries
    expect line_bytes(entries[..max(entries.size - 1, 0)]) < limits.bytes

    findings.extend(reply.findings)
    if not reply.has_more {
      expect reply.next == if from > job.line_count() { from } else { job.complete_lines() + 1 }
      return findings
    }

    expect next < reply.next <= job.line_count()
    if entries.size == limits.entries or line_bytes(entries) >= limits.bytes {
      expect entries.last()?.last_line() == reply.next - 1
    } else {
      expect kept.count(number => next <= number < reply.next) >= max_lines
    }

    next = reply.next
  }
}

test "a search from any line, in replies of any size, finds what the model does" (seed: u64) {
  var rng = random.new(seed)
  trial = any_trial(edit rng, (_, _) => {})
  for job in trial.jobs {
    query = any_query(edit rng)
    expected = job.expected_findings(query)
    for from in 1..job.line_count() + 3 {
      expect found(trial, edit rng, job, query, from)
        == expected.filter(finding => finding.entry.last_line() >= from)
    }
  }
}

// This goes by the job's output alone, and not by what the model keeps or finds.
test "each line that meets a search comes back once, as a match or in a gap, and no other matches" (
  seed: u64,
) {
  var rng = random.new(seed)
  trial = any_trial(edit rng, (_, _) => {})
  for job in trial.jobs {
    query = any_query(edit rng)
    findings = found(trial, edit rng, job, query, 1)
    for at, line in model.split_lines(job.output) {
      covering = findings.filter(it => it.entry.first_line() <= at + 1 <= it.entry.last_line())
      if job.meets(query, line) {
        expect covering is [finding] and (finding.is_match or finding.entry is :gap(_))
      } else {
        expect covering.all(finding => not finding.is_match)
      }
    }
  }
}

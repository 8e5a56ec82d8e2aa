// Reads generated logs in excerpts, and compares those with the model.
import random
import ./trials { any_trial, ids }

test "reading from any line, in excerpts of any size, skips and repeats nothing" (seed: u64) {
  var rng = random.new(seed)
  trial = any_trial(edit rng, (_, _) => {})
  job = trial.jobs[rng.below(ids.size)]
  expected = job.expected()
  for from in 1..job.line_count() + 2 {
    limits = Limits { entries: 1 + rng.below(4), bytes: 1 + rng.below(12) }
    expect trial.served(job, from, limits) == expected.filter(entry => entry.last_line() >= from)
  }
}

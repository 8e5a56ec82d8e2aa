// These tests send generated logs in generated pieces, and compare what's served with the model.
import random
import ./model { Job }
import ./replies
import ./trials { Trial, any_trial, ids, line_bytes }

fn check(trial: Trial, job: Job) {
  expected = job.expected()
  expect trial.served(job) == expected

  // The pages hold nothing but what's served.
  served_bytes = line_bytes(expected)
  expect trial.state.pages.all().under(job.id).values().sum(stored => stored.size()) == served_bytes
  expect served_bytes <= job.rules.allowance

  summary = replies.summary(job.id, trial.log(job.id))
  expect summary.kept_bytes == served_bytes and summary.size == job.output.size
  expect summary.lines == job.line_count()
  expect summary.error_lines == model.split_lines(job.output).count(it => job.rules.is_error(it))
}

test "after every piece, the lines and the gaps are the model's" (seed: u64) {
  var rng = random.new(seed)
  trial = any_trial(edit rng, (so_far, job) => check(so_far, job))
  for job in trial.jobs { check(trial, job) }
}

test "a piece with one wrong byte is refused just if that byte survives" (seed: u64) {
  var rng = random.new(seed)
  var trial = any_trial(edit rng, (_, _) => {})
  job = trial.jobs[rng.below(ids.size)]
  expected = job.expected()
  for wrong in 0..job.output.size {
    var altered = copy job.output
    altered[wrong] ^= 1
    offset = rng.below(wrong + 1)
    piece = altered[offset..wrong + 1 + rng.below(altered.size - wrong)]
    survives =
      expected.any(entry => entry is :line(line) and 0 <= wrong - line.offset < line.bytes.size)
    if survives {
      expect trial.send(job.id, offset, piece) fails :contradiction
    } else {
      trial.send(job.id, offset, piece)
    }
  }

  for any_job in trial.jobs { check(trial, any_job) }
}

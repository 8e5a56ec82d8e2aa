// What trimming has to leave, whatever the model says. appending.tests compares the two.
import random
import ./drops { choose_drops }
import ./job_log { Growth }
import ./model { Job, Rules }
import ./placing
import ./trials { Trial, any_output, any_rules, any_trial, line_bytes }

// This doesn't use the model's trimming, in case its rules are wrong too.
test "the first error survives whatever comes around it, if its line fits at all" (seed: u64) {
  var rng = random.new(seed)
  trial = any_trial(edit rng, (_, _) => {})
  for job in trial.jobs {
    lines = model.split_lines(job.output)
    first = lines.find_where(line => job.rules.is_error(line)) else continue
    if lines[first].size <= job.rules.allowance - job.rules.opening - job.rules.ending {
      expect trial.served(job, first + 1)[0] is :line(line) and line.bytes == lines[first]
    }
  }
}

// Nor does this. It sends a line at a time, to see what each one costs.
test "a line that's dropped leaves the kept lines before it that fit in half of ending_bytes" (
  seed: u64,
) {
  var rng = random.new(seed), trial = Trial {}
  trial.start("job", any_rules(edit rng), page_size: 1 + rng.below(24))
  var job = copy trial.jobs[0]
  for line in model.split_lines(any_output(edit rng)) {
    earlier = trial.served(job).filter(entry => entry is :line(_))
    for piece in line.chunks(1 + rng.below(line.size)) {
      trial.send(job.id, job.output.size, piece)
      job.output.extend(piece)
    }

    later = trial.served(job)
    if later.last() is not some(:gap(_)) { continue }
    for at, entry in earlier {
      if 2 * line_bytes(earlier[at..]) <= job.rules.ending { expect later.has(entry) }
    }
  }
}

// Nor does this. Each line that has the marker "E!" has an ignore marker too.
test "a log whose errors are all ignored is served like one that has no markers" (seed: u64) {
  var rng = random.new(seed), trial = Trial {}
  rules = any_rules(edit rng)
  ignored: List<Text> = [["E", "!", "E!"][rng.below(3)]]
  trial.start("noisy", Rules { ..rules, markers: ["E!"], ignored }, page_size: 1 + rng.below(24))
  trial.start("plain", Rules { ..rules, markers: [], ignored: [] }, page_size: 8)

  var output = List<u8>()
  for piece in any_output(edit rng).chunks(1 + rng.below(9)) {
    for id in ["noisy", "plain"] { trial.send(id, output.size, piece) }
    output.extend(piece)
    expect trial.log("noisy").error_count() == 0
    expect trial.served(Job { id: "noisy", rules, output })
      == trial.served(Job { id: "plain", rules, output })
  }
}

// Earlier versions stored the same rows, but let a line push out others for all of its bytes.
fn store_by_old_rule(edit trial: Trial, id: Str, output: [u8]) {
  var log = trial.log(id), ends = List<LooseEnd>()
  growth = placing.add_bytes(edit log, edit trial.state.pages, id, output)
  drops = choose_drops(log, trial.state.pages, id, Growth { ..growth, long_lines: [] })
  trim_log(edit log, edit trial.state.pages, id, drops, edit ends)
  trial.state.logs.put(id, log)
}

test "a long line that was stored by the old rule stays while it fits, and pushes out no more" {
  (stored, piece, kept) = each(
    (30, "x\n", "1 12 13"),
    (30, "xx\n", "1 12"),
    (35, "\n", "1 13"),
    (35, "x\n", "1"),
    (100, "\nok\n", "1 14"),
  )

  var trial = Trial {}
  rules = Rules { allowance: 40, opening: 4, ending: 20, context: 1, markers: [] }
  trial.start("job", rules, page_size: 16)
  output = "abc\n".repeat(12) + "x".repeat(stored)
  store_by_old_rule(edit trial, "job", output)
  trial.send("job", output.size, piece)

  served = trial.served(Job { id: "job", rules, output: concat([output, piece]) })
  expect served.filter(entry => entry is :line(_)).map(it => "{it.last_line()}").join(" ") == kept
}

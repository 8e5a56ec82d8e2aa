// Follows generated logs as they grow, going by the `next` and the `seen` of each reply.
import random
import ./reading { Entry, Limits }
import ./replies
import ./trials { any_trial }

// The offset after the last byte that the entry has or describes.
fn end_of(entry: Entry) -> Int {
  match entry {
    :line(line) => line.offset + line.bytes.size
    :gap(gap) => gap.offset + gap.size
  }
}

// Where a follower of one log has got to. `told` is how much of the output its replies covered.
data Follower { from: Int = 1, seen: Int = 0, told: Int = 0 }

test "a follower waits just if it has been told of all the output, and the job is still running" (
  seed: u64,
) {
  var rng = random.new(seed), pace = random.new(~seed), followers = Map<Text, Follower>()
  _ = any_trial(edit rng, (trial, job) => {
    log = trial.log(job.id)
    edit follower = followers.get_or_insert(job.id, Follower {})
    for _ in 0..pace.below(8) {
      has_news = log.has_news(follower.from, follower.seen)
      expect has_news == (follower.told < job.output.size or job.is_finished)

      limits = Limits { entries: 1 + pace.below(4), bytes: 1 + pace.below(12) }
      excerpt = reading.excerpt(log, trial.state.pages, job.id, follower.from, limits)
      reply = replies.lines(log, excerpt)
      follower.from = reply.next
      follower.seen = reply.seen
      if excerpt.entries.last() is some(last) { follower.told = end_of(last) }
    }
  })
}

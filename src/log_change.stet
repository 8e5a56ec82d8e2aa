// What one change did to one log, for `State.rules` to judge. It's worked out from the rows before
// and after, and shares no code with trimming, so that a slip there isn't repeated here.
import server/store
import ./job_log { JobLog }
import ./page { Boundary, Fragment, Page }
import ./state { Pages, State }

pub type LogChange {
  before: JobLog,
  after: JobLog,
  ending: Fragment?,              // The first fragment that's still stored and isn't pinned.
  losses: List<Loss> = [],        // Latest first.
  kept_growth: Int = 0,           // How many more bytes the pages hold,
  pinned_growth: Int = 0,         // and how many more are pinned.
  new_bytes_kept: Int = 0,        // How many of the appended bytes they hold,
  last_line_growth: Int = 0,      // and how many of those are in the last line, if it isn't pinned.
  drops_open_line: Bool = false,  // Whether the line that was unfinished lost stored bytes.
  pushed_out: PushedOut? = none,  // The latest other line that did.
}

// A line that had ended before the change, and how many stored bytes it lost. Such a line can only
// go by being pushed out.
data PushedOut { line: Int, size: Int }

// A run of lines that the change appended to, and didn't keep. Their new bytes were never in a row,
// so only their total size is known, and the checks have to allow for any sizes that add up to it.
data Loss {
  first_line: Int,
  lines: Int,
  size: Int,
  kept_before: Int,  // How many bytes of earlier lines are still stored.
  room: Int,         // The allowance, less those of them that are pinned.
}

fn Loss.last_line(self) -> Int { @first_line + @lines - 1 }

// At least one of its lines is no longer than this.
fn Loss.average_line(self) -> Int { @size / @lines }

// The most that one of its lines can have, since each of the others has a byte.
fn Loss.longest_line(self) -> Int { @size - (@lines - 1) }

// Has an item for each log whose row or pages changed. A page with no log breaks another rule.
pub fn between(before: State, after: State) -> List<LogChange> {
  var changes = Map<Text, LogChange?>()
  for_each_change(before.logs, after.logs, (id, _, _) => changes[id] = start(before, after, id))
  for_each_change(before.pages, after.pages, ((id, _), earlier, later) => {
    if edit changes.get_or_insert_by(id, () => start(before, after, id)) is some(change) {
      change.add_page(earlier else Page {}, later else Page {})
    }
  })

  for id, edit change in changes {
    if edit change is some(it) and it.new_bytes_kept < it.after.size - it.before.size {
      it.losses = find_losses(it.before, it.after, after.pages, id)
    }
  }

  changes.filter_map((_, change) => change)
}

// A table shows its changed rows only to a test that's given to `all_changes`. If that test always
// passes, it's called just once for each of them.
inline fn for_each_change<K: store.SavedKey, V: Equal + Copy + Owned, In: store.Place<V>, By: store.Indexes<K, V>>(
  before: store.Table<K, V, In, By>,
  after: store.Table<K, V, In, By>,
  visit: fn(K, V?, V?),
) {
  _ = after.all_changes(before, (key, earlier, later) => {
    visit(key, earlier, later)
    true
  })
}

fn start(before: State, after: State, id: Str) -> LogChange? {
  log = try after.logs.get(id)
  LogChange {
    before: before.logs.get(id) else JobLog(log.runner, log.policy),
    after: log,
    ending: first_unpinned(after, id),
  }
}

fn first_unpinned(state: State, id: Str) -> Fragment? {
  pages = state.pages.all_with_key(it => it.trimmable, id).limit(1).values()
  (try pages.first()).fragments.first_where(fragment => not fragment.is_pinned)
}

// Goes back from the end of the log, as far as the size that it had.
fn find_losses(was: JobLog, log: JobLog, pages: Pages, id: Str) -> List<Loss> {
  var losses = List<Loss>(), reached = log.end(), kept: Int = log.kept_bytes
  var room = log.policy.allowance - log.pinned_bytes()
  for row in pages.all().under(id).from((id, log.page_at(was.size - 1))).reversed() {
    for fragment in reverse row.value().fragments {
      if fragment.end() < was.size { break }
      if fragment.end() < reached.offset {
        losses.push(loss_between(fragment.after(), reached, kept, room))
      }

      reached = fragment.before()
      kept -= fragment.bytes.size
      if fragment.is_pinned { room += fragment.bytes.size }
    }
  }

  if reached.offset > was.size {
    line_start = Boundary { offset: was.size - was.open_line_size, lines: was.complete_lines() }
    losses.push(loss_between(line_start, reached, kept, room))
  }

  losses
}

fn loss_between(from: Boundary, to: Boundary, kept_before: Int, room: Int) -> Loss {
  Loss {
    first_line: from.lines + 1,
    lines: to.lines - from.lines,
    size: to.offset - from.offset,
    kept_before,
    room,
  }
}

fn LogChange.add_page(edit self, earlier: Page, later: Page) {
  for fragment in earlier.fragments {
    @kept_growth -= fragment.bytes.size
    if fragment.is_pinned { @pinned_growth -= fragment.bytes.size }
    if later.fragment_at(fragment.offset) is not none { continue }

    if fragment.line == @open_line() { @drops_open_line = true } else { @note_pushed_out(fragment) }
  }

  for fragment in later.fragments {
    new_bytes = max(fragment.end() - max(fragment.offset, @before.size), 0)
    @kept_growth += fragment.bytes.size
    @new_bytes_kept += new_bytes
    if fragment.is_pinned {
      @pinned_growth += fragment.bytes.size
    } else if fragment.line == @after.line_count() {
      @last_line_growth += new_bytes
    }
  }
}

// A line may have fragments in several pages, and those may come in any order.
fn LogChange.note_pushed_out(edit self, fragment: Fragment) {
  if edit @pushed_out is some(latest) and latest.line >= fragment.line {
    if latest.line == fragment.line { latest.size += fragment.bytes.size }
  } else {
    @pushed_out = PushedOut { line: fragment.line, size: fragment.bytes.size }
  }
}

// The line that any appended bytes began in.
fn LogChange.open_line(self) -> Int { @before.complete_lines() + 1 }

// Whether the log's counts moved with its pages. A deleted log no longer counts what's pinned.
pub fn LogChange.is_counted(self) -> Bool {
  @kept_growth == @after.kept_bytes - @before.kept_bytes
    and (@after.status is :deleted
      or @pinned_growth == @after.pinned_bytes() - @before.pinned_bytes())
}

// Whether all that was dropped came before the oldest line that could have gone in its place, apart
// from appended lines that were too long to make space for.
pub fn LogChange.drops_oldest_first(self) -> Bool {
  @after.status is :deleted
    or ((@pushed_out is not some(latest) or @is_before_ending(latest.line))
      and (not @drops_open_line or @losses.last()?.first_line == @open_line())
      and @losses.all(loss => @is_before_ending(loss.first_line) or @may_be_too_long(loss)))
}

// Whether the last line that was pushed out had to go, and no line that was dropped after it would
// have fit. Lines go oldest first, so if that one had to go, so did those before it.
//
// A line's *demand* is the bytes of the earlier lines that are still stored, and as many of its own
// as it may make space for. A line had to go if it doesn't fit beside a later line's demand.
//
// Say that the allowance is 12, line 1 is pinned, and a line may make space for 8 bytes.
// - The log has four lines of 3 bytes, and a fifth comes. If line 2 goes, the fifth's demand is
//   9 + 3, and line 2 doesn't fit beside that. If line 3 goes as well, the demand is 6 + 3. Line 3
//   fits beside that, so the rule is broken.
// - The log has lines of 3, 3 and 1 bytes, and one of 9 comes. Line 2 goes, and line 4 is dropped
//   as too long. Its demand is 4 + 8, and line 2 doesn't fit beside that. If line 3 goes as well,
//   line 4 would fit whole, so the rule is broken.
pub fn LogChange.drops_only_for_room(self) -> Bool {
  if @after.status is :deleted { return true }

  // This goes back from the end of the log, through the lines that were dropped as too long, until
  // it comes to one that was pushed out. `demand` is the largest that may have pushed that one out.
  var demand = @demand_of_last_line(), one_would_fit = false
  for loss in @losses {
    if @may_be_pushed_out(loss, demand) { return true }

    // Otherwise each of its lines was too long, and had first made all the space that it may.
    if not @may_be_too_long(loss) or not @fits(@demand_of(loss)) { return false }

    // If one would fit now, what was in its way was pushed out afterward, by a later line.
    one_would_fit = one_would_fit or @fits(loss.kept_before + loss.average_line())
    if not one_would_fit { demand = max(demand, @demand_of(loss)) }
  }

  // If nothing was pushed out, nothing can have been in the way of a line that would fit now.
  latest = @pushed_out else return not one_would_fit
  not @fits(demand + latest.size)
}

fn LogChange.fits(self, bytes: Int) -> Bool { bytes <= @after.policy.allowance }

fn LogChange.is_before_ending(self, line: Int) -> Bool {
  @ending is not some(first) or line < first.line
}

// How many bytes a line may make space for, if the ending has this much room.
fn LogChange.most_space(self, room: Int) -> Int { room - @after.policy.ending_bytes / 2 }

// Whether each of the loss's lines may be longer than the space that it may make.
fn LogChange.may_be_too_long(self, loss: Loss) -> Bool {
  loss.lines > 0 and loss.average_line() > @most_space(loss.room)
}

// Whether one of the loss's lines may have been pushed out in its turn, by a line with this demand.
fn LogChange.may_be_pushed_out(self, loss: Loss, demand: Int) -> Bool {
  if not @is_before_ending(loss.first_line) { return false }

  // A line that's longer than the room was never kept, but may have pushed out another of these.
  if loss.longest_line() > loss.room { return loss.lines > 1 }
  not @fits(demand + loss.longest_line())
}

// The demand of a line in the loss, if it was too long.
fn LogChange.demand_of(self, loss: Loss) -> Int { loss.kept_before + @most_space(loss.room) }

// The demand of the log's last line, which is the largest of any kept line's. That's all the bytes
// that are kept, less those of its own that are past its space. In the log above, a last line of 9
// bytes beside just line 1 has a demand of 12 - 1. It's 0 if that line is in a loss.
fn LogChange.demand_of_last_line(self) -> Int {
  if @losses.first() is some(latest) and latest.last_line() >= @after.line_count() { return 0 }

  space = @most_space(@after.policy.allowance - @after.pinned_bytes())
  @after.kept_bytes - max(@last_line_size() - space, 0)
}

// The size of the log's last line, unless it's pinned. If all the new bytes went to that line, it
// also has those that the log's unfinished line had before.
fn LogChange.last_line_size(self) -> Int {
  has_all_new_bytes = @last_line_growth == @after.size - @before.size
  @last_line_growth + if has_all_new_bytes { @before.open_line_size } else { 0 }
}

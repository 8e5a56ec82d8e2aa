// What one change did to one log, for `State.rules` to judge. It's worked out from the rows before
// and after, and shares no code with trimming, so that a slip there isn't repeated here.
import ./job_log { JobLog }
import ./page { Boundary, Fragment, Page }
import ./state { Pages, State }

pub type LogChange {
  before: JobLog,
  after: JobLog,
  ending: Fragment?,              // The first fragment that's still stored and isn't pinned.
  losses: List<Loss> = [],        // Latest first.
  kept_growth: Int = 0,           // How many more bytes the pages hold,
  pinned_growth: Int = 0,         // and how many more are pinned.
  new_bytes_kept: Int = 0,        // How many of the appended bytes they hold,
  last_line_growth: Int = 0,      // and how many of those are in the last line, if it isn't pinned.
  drops_open_line: Bool = false,  // Whether the line that was unfinished lost stored bytes.
  last_dropped_line: Int = 0,     // The latest other line that did,
  last_dropped_size: Int = 0,     // and how many it lost.
}

// A run of lines that the change appended to, and didn't keep. Their new bytes were never in a row,
// so only their total size is known.
data Loss {
  first_line: Int,
  lines: Int,
  size: Int,
  kept_before: Int,  // How many bytes of earlier lines are still stored.
  room: Int,         // The allowance, less those of them that are pinned.
}

// Has an item for each log whose row or pages changed. A page with no log breaks another rule.
pub fn between(before: State, after: State) -> List<LogChange> {
  var changes = Map<Text, LogChange?>()
  _ = after.logs.all_changes(before.logs, (id, _, _) => {
    changes[id] = start(before, after, id)
    true
  })

  _ = after.pages.all_changes(before.pages, ((id, _), earlier, later) => {
    if edit changes.get_or_insert_by(id, () => start(before, after, id)) is some(change) {
      change.add_page(earlier else Page {}, later else Page {})
    }

    true
  })

  for id, edit change in changes {
    if edit change is some(it) and it.new_bytes_kept < it.after.size - it.before.size {
      it.losses = find_losses(it.before, it.after, after.pages, id)
    }
  }

  changes.filter_map((_, change) => change)
}

fn start(before: State, after: State, id: Str) -> LogChange? {
  log = try after.logs.get(id)
  LogChange {
    before: before.logs.get(id) else JobLog(log.runner, log.policy),
    after: log,
    ending: first_unpinned(after, id),
  }
}

fn first_unpinned(state: State, id: Str) -> Fragment? {
  pages = state.pages.all_with_key(it => it.trimmable, id).limit(1).values()
  (try pages.first()).fragments.first_where(fragment => not fragment.is_pinned)
}

// Goes back from the end of the log, as far as the size that it had.
fn find_losses(was: JobLog, log: JobLog, pages: Pages, id: Str) -> List<Loss> {
  var losses = List<Loss>(), reached = log.end(), kept: Int = log.kept_bytes
  var room = log.policy.allowance - log.pinned_bytes()
  for row in pages.all().under(id).from((id, log.page_at(was.size - 1))).reversed() {
    for fragment in reverse row.value().fragments {
      if fragment.end() < was.size { break }
      if fragment.end() < reached.offset {
        losses.push(loss_between(fragment.after(), reached, kept, room))
      }

      reached = fragment.before()
      kept -= fragment.bytes.size
      if fragment.is_pinned { room += fragment.bytes.size }
    }
  }

  if reached.offset > was.size {
    line_start = Boundary { offset: was.size - was.open_line_size, lines: was.complete_lines() }
    losses.push(loss_between(line_start, reached, kept, room))
  }

  losses
}

fn loss_between(from: Boundary, to: Boundary, kept_before: Int, room: Int) -> Loss {
  Loss {
    first_line: from.lines + 1,
    lines: to.lines - from.lines,
    size: to.offset - from.offset,
    kept_before,
    room,
  }
}

fn LogChange.add_page(edit self, earlier: Page, later: Page) {
  for fragment in earlier.fragments {
    @kept_growth -= fragment.bytes.size
    if fragment.is_pinned { @pinned_growth -= fragment.bytes.size }
    if later.fragment_at(fragment.offset) is not none { continue }

    if fragment.line == @open_line() {
      @drops_open_line = true
    } else if fragment.line >= @last_dropped_line {
      if fragment.line > @last_dropped_line { @last_dropped_size = 0 }
      @last_dropped_line = fragment.line
      @last_dropped_size += fragment.bytes.size
    }
  }

  for fragment in later.fragments {
    new_bytes = max(fragment.end() - max(fragment.offset, @before.size), 0)
    @kept_growth += fragment.bytes.size
    @new_bytes_kept += new_bytes
    if fragment.is_pinned {
      @pinned_growth += fragment.bytes.size
    } else if fragment.line == @after.line_count() {
      @last_line_growth += new_bytes
    }
  }
}

// The line that any appended bytes began in.
fn LogChange.open_line(self) -> Int { @before.complete_lines() + 1 }

// Whether the log's counts moved with its pages. A deleted log no longer counts what's pinned.
pub fn LogChange.is_counted(self) -> Bool {
  @kept_growth == @after.kept_bytes - @before.kept_bytes
    and (@after.status is :deleted
      or @pinned_growth == @after.pinned_bytes() - @before.pinned_bytes())
}

// Whether all that was dropped came before the oldest line that could have gone in its place, apart
// from appended lines that were too long to make space for.
pub fn LogChange.drops_oldest_first(self) -> Bool {
  @after.status is :deleted
    or (@is_before_ending(@last_dropped_line)
      and (not @drops_open_line or @losses.last()?.first_line == @open_line())
      and @losses.all(loss => @is_before_ending(loss.first_line) or @may_be_too_long(loss)))
}

// Whether the last line that was pushed out had to go, for the space that a later one may make, and
// no line that was dropped after it would have fit. Where a loss has several lines, this has to
// allow for any sizes that add up to its own.
pub fn LogChange.drops_only_for_room(self) -> Bool {
  if @after.status is :deleted { return true }

  allowance = @after.policy.allowance
  var needed = @needed_by_last_line(), would_fit = false
  for loss in @losses {
    // A line that's longer than the room was never kept, but may have pushed out another.
    longest = loss.size - (loss.lines - 1)
    may_be_pushed_out = if longest > loss.room {
      loss.lines > 1
    } else {
      needed + longest > allowance
    }

    if may_be_pushed_out and @is_before_ending(loss.first_line) { return true }

    // Otherwise each of its lines made all the space that it may, and still didn't fit.
    needed_by_loss = loss.kept_before + @most_space(loss.room)
    if not @may_be_too_long(loss) or needed_by_loss > allowance { return false }

    // If one would fit now, only a later line can have pushed out what was in its way.
    would_fit = would_fit or loss.kept_before + loss.size / loss.lines <= allowance
    if not would_fit { needed = max(needed, needed_by_loss) }
  }

  if @last_dropped_size == 0 { not would_fit } else { needed + @last_dropped_size > allowance }
}

fn LogChange.is_before_ending(self, line: Int) -> Bool {
  @ending is not some(first) or line < first.line
}

// How many bytes a line may make space for, if the ending has this much room.
fn LogChange.most_space(self, room: Int) -> Int { room - @after.policy.ending_bytes / 2 }

fn LogChange.may_be_too_long(self, loss: Loss) -> Bool {
  loss.lines > 0 and loss.size / loss.lines > @most_space(loss.room)
}

// The bytes that are kept, less any of the last line's that it may not make space for. It's 0 if
// that line was lost.
fn LogChange.needed_by_last_line(self) -> Int {
  if @losses.first() is some(loss) and loss.first_line + loss.lines > @after.line_count() {
    return 0
  }

  was_open = @last_line_growth == @after.size - @before.size
  size = @last_line_growth + if was_open { @before.open_line_size } else { 0 }
  room = @after.policy.allowance - @after.pinned_bytes()
  @after.kept_bytes - max(size - @most_space(room), 0)
}

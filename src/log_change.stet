// What one change did to one log, for `State.rules` to judge. It's worked out from the rows before
// and after, and shares no code with trimming, so that a slip there isn't repeated here.
import ./job_log { JobLog }
import ./page { Fragment, Page }
import ./state { State }

pub type LogChange {
  before: JobLog,
  after: JobLog,
  ending: Fragment?,             // The first fragment that's still stored and isn't pinned.
  kept_growth: Int = 0,          // How many more bytes the pages hold,
  pinned_growth: Int = 0,        // and how many more are pinned.
  new_bytes_kept: Int = 0,       // How many of the appended bytes they hold,
  new_bytes_in_ending: Int = 0,  // and how many of those lie at or after `ending`.
  last_dropped_line: Int = 0,    // The latest line that lost stored bytes,
  last_dropped_size: Int = 0,    // and how many it lost.
}

// Has an item for each log whose row or pages changed. A page with no log breaks another rule.
pub fn between(before: State, after: State) -> List<LogChange> {
  var changes = Map<Text, LogChange?>()
  _ = after.logs.all_changes(before.logs, (id, _, _) => {
    changes[id] = start(before, after, id)
    true
  })

  _ = after.pages.all_changes(before.pages, ((id, _), earlier, later) => {
    if edit changes.get_or_insert_by(id, () => start(before, after, id)) is some(change) {
      change.add_page(earlier else Page {}, later else Page {})
    }

    true
  })

  changes.filter_map((_, change) => change)
}

fn start(before: State, after: State, id: Str) -> LogChange? {
  log = try after.logs.get(id)
  LogChange {
    before: before.logs.get(id) else JobLog(log.runner, log.policy),
    after: log,
    ending: first_unpinned(after, id),
  }
}

fn first_unpinned(state: State, id: Str) -> Fragment? {
  pages = state.pages.all_with_key(it => it.trimmable, id).limit(1).values()
  (try pages.first()).fragments.first_where(fragment => not fragment.is_pinned)
}

fn LogChange.add_page(edit self, earlier: Page, later: Page) {
  for fragment in earlier.fragments {
    @kept_growth -= fragment.bytes.size
    if fragment.is_pinned { @pinned_growth -= fragment.bytes.size }
    if fragment.line >= @last_dropped_line and later.fragment_at(fragment.offset) is none {
      if fragment.line > @last_dropped_line { @last_dropped_size = 0 }
      @last_dropped_line = fragment.line
      @last_dropped_size += fragment.bytes.size
    }
  }

  new_ending = @new_ending()
  for fragment in later.fragments {
    @kept_growth += fragment.bytes.size
    if fragment.is_pinned { @pinned_growth += fragment.bytes.size }
    @new_bytes_kept += bytes_from(fragment, @before.size)
    @new_bytes_in_ending += bytes_from(fragment, new_ending)
  }
}

fn bytes_from(fragment: Fragment, offset: Int) -> Int {
  max(fragment.end() - max(fragment.offset, offset), 0)
}

// The offset of the first appended byte that lies in the ending.
fn LogChange.new_ending(self) -> Int { max(@ending?.offset else @after.size, @before.size) }

// Whether the log's counts moved with its pages. A deleted log no longer counts what's pinned.
pub fn LogChange.is_counted(self) -> Bool {
  @kept_growth == @after.kept_bytes - @before.kept_bytes
    and (@after.status is :deleted
      or @pinned_growth == @after.pinned_bytes() - @before.pinned_bytes())
}

// Whether the last line that was dropped, if any, was too long to keep as well. Appended bytes
// that were dropped at once were never in a row, so this has to allow that they were all one line,
// which began with the one that was open.
pub fn LogChange.drops_only_for_room(self) -> Bool {
  new_bytes_dropped = @after.size - @before.size - @new_bytes_kept
  line_size = if new_bytes_dropped > 0 {
    @before.open_line_bytes() + new_bytes_dropped
  } else {
    @last_dropped_size
  }

  @after.status is :deleted
    or line_size == 0
    or @after.kept_bytes + line_size > @after.policy.allowance
}

// Whether all that was dropped came before the oldest line that could have gone in its place.
pub fn LogChange.drops_oldest_first(self) -> Bool {
  ending = @ending else return true
  @after.status is :deleted
    or (@last_dropped_line < ending.line and @new_bytes_in_ending == @after.size - @new_ending())
}

// The stored data, and the rules that every change to it has to follow. Logs pile up for as long as
// jobs run, so the tables are on disk.
import error
import server/saved_state { Tx }
import server/store
import ./job_log { JobLog }
import ./log_change
import ./page { Page }
import ./validity

// A page's key is its log's id and its number.
pub type Pages = store.Table<(Text, Int), Page, store.OnDisk, PageIndexes>

// `last_line` finds a line's page. `trimmable` has each log's pages that aren't all pinned, so that
// trimming never has to read its way through the rest.
pub data PageIndexes { last_line: store.Index<(Text, Int)>, trimmable: store.Index<Text> }

pub PageIndexes is store.Indexes<(Text, Int), Page> {
  fn add_keys(edit self, key: (Text, Int), page: Page) {
    if page.fragments.last() is some(last) { @last_line.add((key.0, last.line)) }
    if page.fragments.any(fragment => not fragment.is_pinned) { @trimmable.add(key.0) }
  }
}

pub type State {
  pub logs: store.Table<Text, JobLog, store.OnDisk> = store.Table(),
  pub pages: Pages = store.Table(),
}

pub State is store.Tables

pub const database = saved_state.Database<State>.new()

pub fn State.log(self, id: Str) -> JobLog {
  log = error.found(@logs.get(id))
  if log.status is :deleted {
    fail error.new(410, "This log was deleted.", code: "deleted")
  }

  log
}

pub State is saved_state.Stored {
  // If a rule is broken, nothing is saved.
  fn rules(before: State, after: State, edit tx: Tx) {
    State { logs, pages } = after  // A new table won't compile until it's listed here.

    by_its_runner = logs.all_old_rows(before.logs, log => log.runner == tx.user_id)
      and logs.all_new_values(before.logs, log => log.runner, runner => runner == tx.user_id)
      and pages.all_changes(
        before.pages,
        ((id, _), _, _) => logs.get(id) is some(log) and log.runner == tx.user_id,
      )
    kept_by_its_runner = tx.keeps_rule("only its runner changes a log", by_its_runner)
    proved require kept_by_its_runner

    only_grows = logs.all_changes(before.logs, (_, earlier, later) => match (earlier, later) {
      (some(was), some(log)) =>
        log.size == was.size or (log.size > was.size and was.status is :growing)
      (_, log) => log is not none
    })

    kept_only_grows =
      tx.keeps_rule("a log never shrinks, and grows only until it's finished", only_grows)
    proved require kept_only_grows

    same_policy = logs.all_changes(before.logs, (_, earlier, later) => match (earlier, later) {
      (some(was), some(log)) => log.policy == was.policy and log.page_size == was.page_size
      else => true
    })

    kept_same_policy = tx.keeps_rule("a log's policy and page size never change", same_policy)
    proved require kept_same_policy

    never_reopens = logs.all_changes(before.logs, (_, earlier, later) => match earlier?.status {
      none | some(:growing) => true
      some(:finished) => later?.status != :growing
      some(:deleted) => later?.status == :deleted
    })

    kept_never_reopens =
      tx.keeps_rule("a finished log never reopens, and a deleted one never returns", never_reopens)
    proved require kept_never_reopens

    within_allowance = logs.all_changes(before.logs, (_, _, later) => {
      later is not some(log) or log.kept_bytes <= log.policy.allowance
    })

    tx.guard_rule("a log keeps no more than its allowance", within_allowance)

    is_faithful = pages.all_changes(before.pages, ((id, _), earlier, later) => {
      stored_size = before.logs.get(id)?.size else 0
      later is not some(stored) or agrees_with(stored, earlier else Page {}, stored_size)
    })

    tx.guard_rule("stored bytes keep their values, offsets and line numbers", is_faithful)

    pins_hold = pages.all_changes(before.pages, ((id, _), earlier, later) => {
      logs.get(id)?.status == :deleted or keeps_pins_of(later else Page {}, earlier else Page {})
    })

    tx.guard_rule("the opening and the passages stay until their log is deleted", pins_hold)

    changes = log_change.between(before, after)
    is_counted = changes.all(change => change.is_counted())
    tx.guard_rule("kept_bytes and the pins count what a log's pages hold", is_counted)

    keeps_all = logs.all_changes(before.logs, (_, _, later) => {
      later is not some(log)
        or log.status is :deleted
        or log.size > log.policy.allowance
        or log.kept_bytes == log.size
    })

    tx.guard_rule("a log loses nothing until it outgrows its allowance", keeps_all)

    is_in_order = changes.all(change => change.drops_oldest_first())
    tx.guard_rule("lines are dropped oldest first, unless they're too long", is_in_order)

    is_needed = changes.all(change => change.drops_only_for_room())
    tx.guard_rule("a line is dropped only if there's no room for it", is_needed)

    // This is only proved, and never runs. Just the tests that break a rule on purpose skip it.
    if not tx.skips_proof {
      proved require if validity.is_valid(before) { validity.is_valid(after) }
    }
  }
}

// Whether every fragment that starts before `stored_size` was in `earlier`, and has at most grown.
fn agrees_with(later: Page, earlier: Page, stored_size: Int) -> Bool {
  later.fragments.all(fragment => {
    fragment.offset >= stored_size
      or (earlier.fragment_at(fragment.offset) is some(was)
        and was.line == fragment.line
        and fragment.bytes.starts_with(was.bytes))
  })
}

fn keeps_pins_of(later: Page, earlier: Page) -> Bool {
  earlier.fragments.all(
    was => not was.is_pinned or later.fragment_at(was.offset)?.is_pinned == true
  )
}

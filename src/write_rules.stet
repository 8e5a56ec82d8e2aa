// The rules that `State.rules` checks on every write. One that ends in `proved require` is also
// proved of every route.
import server/saved_state { Tx }
import ./log_change { LogChange }
import ./page { Page }
import ./state { State }

pub inline fn check_runner(before: State, after: State, edit tx: Tx) {
  holds = after.logs.all_old_rows(before.logs, log => log.runner == tx.user_id)
    and after.logs.all_new_values(before.logs, log => log.runner, runner => runner == tx.user_id)
    and after.pages.all_changes(
      before.pages,
      ((id, _), _, _) => after.logs.get(id) is some(log) and log.runner == tx.user_id,
    )

  kept = tx.keeps_rule("only its runner changes a log", holds)
  proved require kept
}

// A log's row can't be removed either, so its id is never used again.
pub inline fn check_size(before: State, after: State, edit tx: Tx) {
  holds = after.logs.all_changes(before.logs, (_, earlier, later) => match (earlier, later) {
    (some(was), some(log)) =>
      log.size == was.size or (log.size > was.size and was.status is :growing)
    (_, log) => log is not none
  })

  kept = tx.keeps_rule("a log never shrinks, and grows only until it's finished", holds)
  proved require kept
}

pub inline fn check_policy(before: State, after: State, edit tx: Tx) {
  holds = after.logs.all_changes(before.logs, (_, earlier, later) => match (earlier, later) {
    (some(was), some(log)) => log.policy == was.policy and log.page_size == was.page_size
    else => true
  })

  kept = tx.keeps_rule("a log's policy and page size never change", holds)
  proved require kept
}

pub inline fn check_status(before: State, after: State, edit tx: Tx) {
  holds = after.logs.all_changes(before.logs, (_, earlier, later) => match earlier?.status {
    none | some(:growing) => true
    some(:finished) => later?.status != :growing
    some(:deleted) => later?.status == :deleted
  })

  kept = tx.keeps_rule("a finished log never reopens, and a deleted one never returns", holds)
  proved require kept
}

pub fn check_allowance(before: State, after: State, edit tx: Tx) {
  holds = after.logs.all_changes(before.logs, (_, _, later) => {
    later is not some(log) or log.kept_bytes <= log.policy.allowance
  })

  tx.guard_rule("a log keeps no more than its allowance", holds)
}

pub fn check_stored_bytes(before: State, after: State, edit tx: Tx) {
  holds = after.pages.all_changes(before.pages, ((id, _), earlier, later) => {
    stored_size = before.logs.get(id)?.size else 0
    later is not some(stored) or agrees_with(stored, earlier else Page {}, stored_size)
  })

  tx.guard_rule("stored bytes keep their values, offsets and line numbers", holds)
}

// Whether every fragment that starts before `stored_size` was in `earlier`, and has at most grown.
fn agrees_with(later: Page, earlier: Page, stored_size: Int) -> Bool {
  later.fragments.all(fragment => {
    fragment.offset >= stored_size
      or (earlier.fragment_at(fragment.offset) is some(was)
        and was.line == fragment.line
        and fragment.bytes.starts_with(was.bytes))
  })
}

pub fn check_pins(before: State, after: State, edit tx: Tx) {
  holds = after.pages.all_changes(before.pages, ((id, _), earlier, later) => {
    after.logs.get(id)?.status == :deleted
      or keeps_pins_of(later else Page {}, earlier else Page {})
  })

  tx.guard_rule("the opening and the passages stay until their log is deleted", holds)
}

fn keeps_pins_of(later: Page, earlier: Page) -> Bool {
  earlier.fragments.all(
    was => not was.is_pinned or later.fragment_at(was.offset)?.is_pinned == true
  )
}

pub fn check_counts(changes: [LogChange], edit tx: Tx) {
  holds = changes.all(change => change.is_counted())
  tx.guard_rule("kept_bytes and the pins count what a log's pages hold", holds)
}

pub fn check_no_early_loss(before: State, after: State, edit tx: Tx) {
  holds = after.logs.all_changes(before.logs, (_, _, later) => {
    later is not some(log)
      or log.status is :deleted
      or log.size > log.policy.allowance
      or log.kept_bytes == log.size
  })

  tx.guard_rule("a log loses nothing until it outgrows its allowance", holds)
}

pub fn check_drop_order(changes: [LogChange], edit tx: Tx) {
  holds = changes.all(change => change.drops_oldest_first())
  tx.guard_rule("lines are dropped oldest first, unless they're too long", holds)
}

pub fn check_need_for_room(changes: [LogChange], edit tx: Tx) {
  holds = changes.all(change => change.drops_only_for_room())
  tx.guard_rule("a line is dropped only if there's no room for it", holds)
}

// The stored data. Logs pile up for as long as jobs run, so the tables are on disk.
import error
import server/saved_state { Tx }
import server/store
import ./job_log { JobLog }
import ./log_change
import ./page { Page }
import ./validity
import ./write_rules

// A page's key is its log's id and its number.
pub type Pages = store.Table<(Text, Int), Page, store.OnDisk, PageIndexes>

// `last_line` finds a line's page. `trimmable` has each log's pages that aren't all pinned, so that
// trimming never has to read its way through the rest.
pub data PageIndexes { last_line: store.Index<(Text, Int)>, trimmable: store.Index<Text> }

pub PageIndexes is store.Indexes<(Text, Int), Page> {
  fn add_keys(edit self, key: (Text, Int), page: Page) {
    if page.fragments.last() is some(last) { @last_line.add((key.0, last.line)) }
    if page.fragments.any(fragment => not fragment.is_pinned) { @trimmable.add(key.0) }
  }
}

pub type State {
  pub logs: store.Table<Text, JobLog, store.OnDisk> = store.Table(),
  pub pages: Pages = store.Table(),
}

pub State is store.Tables

pub const database = saved_state.Database<State>.new()

pub fn State.log(self, id: Str) -> JobLog {
  log = error.found(@logs.get(id))
  if log.status is :deleted {
    fail error.new(410, "This log was deleted.", code: "deleted")
  }

  log
}

pub State is saved_state.Stored {
  // Runs after every change. If a rule is broken, nothing is saved.
  fn rules(before: State, after: State, edit tx: Tx) {
    State { logs: _, pages: _ } = after  // A new table won't compile until it's listed here.

    write_rules.check_runner(before, after, edit tx)
    write_rules.check_size(before, after, edit tx)
    write_rules.check_policy(before, after, edit tx)
    write_rules.check_status(before, after, edit tx)
    write_rules.check_allowance(before, after, edit tx)
    write_rules.check_stored_bytes(before, after, edit tx)
    write_rules.check_pins(before, after, edit tx)

    changes = log_change.between(before, after)
    write_rules.check_counts(changes, edit tx)
    write_rules.check_no_early_loss(before, after, edit tx)
    write_rules.check_drop_order(changes, edit tx)
    write_rules.check_need_for_room(changes, edit tx)

    // This is only proved, and never runs. Just the tests that break a rule on purpose skip it.
    if not tx.skips_proof {
      proved require if validity.is_valid(before) { validity.is_valid(after) }
    }
  }
}

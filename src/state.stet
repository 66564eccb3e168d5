// The stored data, and the rules that every change to it has to pass.
import time
import server/saved_state { Tx }
import server/store

// Lines are numbered from 1, in the order that they arrive.
pub type LineId = Int

pub data Line { at: time.Timestamp, text: Text }

pub type State {
  pub lines: store.Table<LineId, Line, store.OnDisk> = store.Table(),
  pub line_count: Int = 0,
}

pub State is store.Tables

pub const database = saved_state.Database<State>.new()

pub State is saved_state.Stored {
  fn rules(before: State, after: State, edit tx: Tx) {
    State { lines, line_count: _ } = after

    tx.guard_rule("a saved line never changes", lines.all_old_rows(before.lines, _ => false))
  }
}

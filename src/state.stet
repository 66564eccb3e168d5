// The stored data, and the rules that every change to it has to pass.
import time
import server/saved_state { Tx }
import server/store
import ./packing { Packed }
import ./pattern { Pattern }

// Lines and templates are each numbered from 1, in the order that they're made.
pub type LineId = Int
pub type TemplateId = Int

// The version goes up each time that the pattern widens.
pub data Template { pattern: Pattern, version: Int = 1 }

// A line names the version that it was packed under, so a change to its template doesn't touch it.
pub data Line { at: time.Timestamp, template: TemplateId, version: Int, packed: Packed }

// Tables that grow with the traffic are on disk.
pub type State {
  pub templates: store.Table<TemplateId, Template, store.InMemory, TemplateIndexes> = store.Table(),
  pub versions: store.Table<(TemplateId, Int), Pattern, store.OnDisk> = store.Table(),
  pub lines: store.Table<LineId, Line, store.OnDisk> = store.Table(),
  pub last_template_id: TemplateId = 0,
  pub line_count: Int = 0,
}

pub State is store.Tables

pub const database = saved_state.Database<State>.new()

pub data TemplateIndexes { length: store.Index<Int> }

TemplateIndexes is store.Indexes<TemplateId, Template> {
  fn add_keys(edit self, _id: TemplateId, template: Template) {
    @length.add(template.pattern.slots.size)
  }
}

// For an id that came from the stored data, and not from a caller.
pub fn State.template(self, id: TemplateId) -> Template {
  @templates.get(id) else panic("a stored id names a template")
}

pub State is saved_state.Stored {
  fn rules(before: State, after: State, edit tx: Tx) {
    State { templates, versions, lines, last_template_id: _, line_count: _ } = after

    history_is_fixed = lines.all_old_rows(before.lines, _ => false)
      and versions.all_old_rows(before.versions, _ => false)
    tx.guard_rule("a saved line and its pattern never change", history_is_fixed)

    is_versioned = templates.all_changes(before.templates, (id, _, now) => {
      template = now else return true
      versions.get((id, template.version)) == template.pattern
    })

    tx.guard_rule("a template's pattern is saved under its version", is_versioned)
  }
}

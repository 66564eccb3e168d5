// The stored data, and the rules that every change to it has to pass.
import time
import server/saved_state { Tx }
import server/store
import ./access
import ./bookkeeping
import ./homes
import ./packing { Packed }
import ./pattern { Pattern }
import ./periods { Minute, Step }
import ./tally { Tally }
import ./validity
import ./versions { Version, VersionId, Versions }

// Lines and templates are each numbered from 1, in the order that they're made.
pub type LineId = Int
pub type TemplateId = Int

pub data Template {
  pattern: Pattern,
  version: VersionId,  // It's replaced each time that the pattern widens.
  is_pinned: Bool = false,
  count: Int = 0,
  seen: Seen? = none,  // It's none only until the batch that made the template has been counted.
}

// The earliest and the latest timestamp of a template's lines.
pub data Seen { first: time.Timestamp, last: time.Timestamp }

pub fn Template.include(edit self, seen: Seen) {
  known = @seen else seen
  @seen = Seen { first: min(known.first, seen.first), last: max(known.last, seen.last) }
}

// A bucket's length and start in minutes, and the template that its lines were saved under.
pub type CountKey = (Int, Minute, TemplateId)

// A line names the version that it was packed under, so a change to its template doesn't touch it.
pub data Line { at: time.Timestamp, template: TemplateId, version: VersionId, packed: Packed }

// Tables that grow with the traffic are on disk.
pub type State {
  pub templates: store.Table<TemplateId, Template> = store.Table(),

  // Each id that has been merged away, and the current template that it now stands for.
  pub merged: store.Table<TemplateId, TemplateId, store.InMemory, MergedIndexes> = store.Table(),

  pub versions: Versions = store.Table(),
  pub lines: store.Table<LineId, Line, store.OnDisk, LineIndexes> = store.Table(),
  pub counts: store.Table<CountKey, Int, store.OnDisk, CountIndexes> = store.Table(),

  // A tally for each word of a template. Fixed words have one too, ready for when they become
  // blanks.
  pub tallies: store.Table<TemplateId, List<Tally>, store.OnDisk> = store.Table(),

  pub last_template_id: TemplateId = 0,
  pub line_count: Int = 0,
}

pub State is store.Tables

pub const database = saved_state.Database<State>.new()

pub data MergedIndexes { target: store.Index<TemplateId> }

MergedIndexes is store.Indexes<TemplateId, TemplateId> {
  fn add_keys(edit self, _id: TemplateId, target: TemplateId) { @target.add(target) }
}

pub data LineIndexes { template: store.Index<(TemplateId, time.Timestamp, LineId)> }

LineIndexes is store.Indexes<LineId, Line> {
  fn add_keys(edit self, id: LineId, line: Line) { @template.add((line.template, line.at, id)) }
}

pub data CountIndexes { template: store.Index<(TemplateId, Int, Minute)> }

CountIndexes is store.Indexes<CountKey, Int> {
  fn add_keys(edit self, key: CountKey, _count: Int) {
    (length, start, id) = key
    @template.add((id, length, start))
  }
}

// The id that a template goes by now, which is another's once it has been merged.
pub fn State.current_id(self, id: TemplateId) -> TemplateId { @merged.get(id) else id }

// The ids that have been merged into a current template, in order.
pub fn State.old_ids(self, id: TemplateId) -> List<TemplateId> {
  @merged.all_with_key(it => it.target, id).keys()
}

// Every id that a current template's lines and counts may be saved under.
pub fn State.ids_of(self, id: TemplateId) -> List<TemplateId> {
  claim every other: TemplateId {
    result.has(other) == (other == id or @merged.row(other) == id)
  }

  [id] + @old_ids(id)
}

// For an id that came from the stored data, and not from a caller.
pub fn State.template(self, id: TemplateId) -> Template {
  @templates.get(id) else panic("a stored id names a template")
}

pub fn State.pattern_of(self, id: VersionId) -> Pattern {
  @versions.get(id)?.pattern else panic("no version is removed")
}

pub fn State.tallies_of(self, id: TemplateId) -> List<Tally> {
  @tallies.get(id) else panic("a template has tallies")
}

pub fn State.add_version(edit self, id: TemplateId, pattern: Pattern) -> VersionId {
  version = @versions.size() + 1
  @versions.insert(version, Version { template: id, pattern, predates_wrapped_alarms: false })
  version
}

pub fn State.widen(edit self, id: TemplateId, wide: Pattern) {
  var template = @template(id)
  template.pattern = wide
  template.version = @add_version(id, wide)
  @templates.put(id, template)
}

// Every template that was pinned in `earlier` is still there, pinned, with the same pattern.
pub spec fn State.keeps_pins_of(self, earlier: State) -> Bool {
  every id: TemplateId {
    if earlier.templates.row(id) is some(was) and was.is_pinned {
      @templates.row(id) is some(now) and now.is_pinned and now.pattern == was.pattern
    }
  }
}

// Every line and every version that `earlier` had is still there, unchanged.
pub spec fn State.keeps_history_of(self, earlier: State) -> Bool {
  every id: LineId {
    if earlier.lines.row(id) is some(line) { @lines.row(id) == line }
  }
    and every id: VersionId {
      if earlier.versions.row(id) is some(version) { @versions.row(id) == version }
    }
}

// Every id that `earlier` had given out is still in use, and ids that stood for one template still
// do.
pub spec fn State.keeps_ids_of(self, earlier: State) -> Bool {
  @last_template_id >= earlier.last_template_id
    and every id: TemplateId { @current_id(id) == @current_id(earlier.current_id(id)) }
}

pub State is saved_state.Stored {
  fn rules(before: State, after: State, edit tx: Tx) {
    State {
      templates,
      merged,
      versions: _,
      lines,
      counts,
      tallies: _,
      last_template_id: _,
      line_count,
    } = after

    history_is_fixed = lines.all_old_rows(before.lines, _ => false)
      and after.versions.all_old_rows(before.versions, _ => false)
    kept_history = tx.keeps_rule("a saved line and its pattern never change", history_is_fixed)
    proved require kept_history

    is_versioned = templates.all_changes(before.templates, (id, _, now) => {
      template = now else return true
      after.versions.get(template.version) is some(version)
        and version.template == id
        and version.pattern == template.pattern
    })

    tx.guard_rule("a template's pattern is saved under its version", is_versioned)

    keeps_pins = templates.all_changes(before.templates, (_, was, now) => {
      earlier = was else return true
      not earlier.is_pinned or now?.pattern == earlier.pattern
    })

    kept_pins = tx.keeps_rule("a pinned template keeps its pattern", keeps_pins)
    proved require kept_pins

    keeps_ids = templates.all_changes(before.templates, (id, was, now) => {
      was is none
        or now is not none
        or (merged.has(id) and merged.count_by(it => it.target, id) == 0)
    })
      and merged.all_changes(before.merged, (id, _, now) => {
        now is some(target) and templates.has(target) and not templates.has(id)
      })

    tx.guard_rule("every id leads to a template", keeps_ids)

    ids_follow = merged.all_changes(before.merged, (_, was, now) => {
      earlier = was else return true
      now == after.current_id(earlier)
    })

    tx.guard_rule("an old id stays with the template that it was merged into", ids_follow)

    only_widens = templates.all_changes(before.templates, (id, was, _) => {
      earlier = was else return true
      templates.get(after.current_id(id)) is some(now) and now.pattern.covers(earlier.pattern)
    })

    tx.guard_rule("a template still covers its old lines", only_widens)

    added = i128(line_count) - i128(before.line_count)
    adds_up = lines.total_change(before.lines, _ => 1) == added
      and templates.total_change(before.templates, template => template.count) == added
      and counts.total_change(before.counts, count => count) == added * Step.all.size
    tx.guard_rule("the counts add up to the lines", adds_up)
    tx.guard_rule("a line is counted in its own buckets", bookkeeping.buckets_match(before, after))
    tx.guard_rule("a template's total is of its own lines", bookkeeping.totals_match(before, after))

    // A change with no caller has role 0 too.
    is_shipper = tx.user_id != "" and tx.role == access.shipper_role
    tx.guard_rule("only a shipper adds lines", is_shipper or line_count == before.line_count)

    maintains_nothing = merged.all_changes(before.merged, (_, _, _) => false)
      and templates.all_changes(before.templates, (_, was, now) => {
        (was?.is_pinned else false) == (now?.is_pinned else false)
      })

    is_maintainer = tx.role == access.maintainer_role
    tx.guard_rule("only a maintainer pins and merges", is_maintainer or maintains_nothing)

    // These are proved of every route, and never run.
    if not tx.skips_proof {
      proved require if validity.is_valid(before) { validity.is_valid(after) }
      proved require if validity.is_valid(before) { after.keeps_ids_of(before) }
      proved require after.keeps_history_of(before)
      proof homes.lines_stay_home(before, after)
      proved require if validity.is_valid(before) and homes.are_all_home(before) {
        homes.are_all_home(after)
      }
    }
  }
}

// Each test breaks a rule in `State.rules` on purpose. The routes never do, so nothing else would
// notice if a rule were weakened.
import ./fixtures { add_line }
import ./merging

// Returns the rule that the edit breaks. Before it, template 1 is pinned, 2 and 3 are not, and
// 4 has been merged into 3.
fn broken_by(
  make_edit: fn(edit State),
  role: Int = access.maintainer_role,
  user: Str = "ann",
) -> Text? {
  var before = State {}
  for text in ["user ann left", "disk 1 full", "link is up", "all is well"] {
    add_line(edit before, text)
  }

  merging.merge(edit before, 4, 3)
  _ = before.templates.update(1, template => { template.is_pinned = true })
  var after = copy before, tx = saved_state.fake_tx(user, Moment.epoch(), role)
  make_edit(edit after)
  saved_state.run_rules(before, after, edit tx)
  tx.broken_rule.map(rule => "{rule.text()}")
}

fn rewrite(edit state: State, id: TemplateId, slot: pattern.Slot) {
  var changed = state.template(id).pattern
  changed.slots[1] = slot
  state.widen(id, changed)
}

test "adding a line, and widening or merging an unpinned template, break no rule" {
  expect broken_by(state => merging.merge(edit state, 3, 2)) is none
  expect broken_by(state => add_line(edit state, "user bo left"), access.shipper_role) is none
  expect broken_by(state => rewrite(edit state, 2, :value)) is none
}

test "a saved line and its pattern never change" {
  rule = "a saved line and its pattern never change"
  expect broken_by(state => {
    _ = state.lines.update(2, line => line.packed.values.clear())
  }) == rule

  expect broken_by(state => state.versions.remove(1)) == rule
}

test "a template's pattern is saved under its version" {
  broken = broken_by(state => {
    _ = state.templates.update(2, it => { it.pattern.slots[1] = :value })
  })

  expect broken == "a template's pattern is saved under its version"
}

test "a pinned template keeps its pattern" {
  rule = "a pinned template keeps its pattern"
  expect broken_by(state => rewrite(edit state, 1, :value)) == rule
  expect broken_by(state => state.templates.remove(1)) == rule
}

test "the counts add up to the lines" {
  rule = "the counts add up to the lines"
  expect broken_by(state => {
    _ = state.templates.update(2, it => { it.count = 0 })
  }) == rule

  expect broken_by(state => state.counts.remove((60, 0, 2))) == rule
  expect broken_by(state => { state.line_count += 1 }) == rule
}

fn move_count(edit state: State, from: CountKey, to: CountKey) {
  state.counts.put(from, (state.counts.get(from) else 0) - 1)
  state.counts.put(to, (state.counts.get(to) else 0) + 1)
}

test "a line is counted in its own buckets" {
  rule = "a line is counted in its own buckets"
  (from, to): (CountKey, CountKey) = each(
    ((1, 0, 2), (1, 0, 1)),  // another template
    ((1, 0, 2), (1, 1, 2)),  // another minute
    ((60, 0, 2), (60, 60, 2)),
    ((1_440, 0, 2), (1_440, -1_440, 2)),
    ((60, 0, 2), (1, 0, 2)),  // another step
    ((1, 0, 2), (5, 0, 2)),
  )

  expect broken_by(state => move_count(edit state, from, to)) == rule
  expect broken_by(state => {
    add_line(edit state, "disk 2 full")
    move_count(edit state, from, to)
  }) == rule
}

test "a template's total is of its own lines" {
  broken = broken_by(state => {
    add_line(edit state, "disk 2 full")
    _ = state.templates.update(2, it => { it.count -= 1 })
    _ = state.templates.update(3, it => { it.count += 1 })
  })

  expect broken == "a template's total is of its own lines"
}

test "an old id stays with the template that it was merged into" {
  rule = "an old id stays with the template that it was merged into"
  expect broken_by(state => state.merged.put(4, 2)) == rule
  expect broken_by(state => {
    merging.merge(edit state, 3, 2)
    state.merged.put(4, 1)
  }) == rule
}

test "every id leads to a template" {
  rule = "every id leads to a template"
  expect broken_by(state => state.templates.remove(2)) == rule
  expect broken_by(state => state.merged.put(5, 9)) == rule
  expect broken_by(state => state.merged.put(2, 1)) == rule
}

test "a template still covers its old lines" {
  expect broken_by(state => rewrite(edit state, 2, :word("one")))
    == "a template still covers its old lines"
}

test "only a shipper adds lines" {
  (role, user) = each((access.engineer_role, "ann"), (access.maintainer_role, "ann"), (0, ""))
  expect broken_by(state => add_line(edit state, "user bo left"), role, user)
    == "only a shipper adds lines"
}

test "only a maintainer pins and merges" {
  rule = "only a maintainer pins and merges"
  role = each(access.shipper_role, access.engineer_role)
  expect broken_by(state => merging.merge(edit state, 3, 2), role) == rule
  for id in [1, 2] {
    broken = broken_by(state => {
      _ = state.templates.update(id, it => { it.is_pinned = not it.is_pinned })
    }, role)

    expect broken == rule
  }
}

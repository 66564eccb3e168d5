// What it means for a shelf to agree with the saved versions, for proofs.
part of shelves

// It has just the versions of this length, up to the newest that it has heard of.
pub spec fn Shelf.mirrors(self, all: Versions, length: Int) -> Bool {
  @columns.size == length and @is_in_order() and @is_true_to(all) and every id: VersionId {
    if @rows.last() is some(last) and id <= last.id { not @lacks(all, id) }
  }
}

spec fn Shelf.is_true_to(self, all: Versions) -> Bool {
  every column in @columns { column.size == @rows.size } and every at, row in @rows {
    all.row(row.id) is some(version) and @shows(at, version.pattern)
  }
}

pub spec fn Shelf.has_all(self, all: Versions) -> Bool {
  every id: VersionId { not @lacks(all, id) }
}

spec fn Shelf.lacks(self, all: Versions, id: VersionId) -> Bool {
  all.row(id) is some(version)
    and version.pattern.slots.size == @columns.size
    and every row in @rows { row.id != id }
}

spec fn Shelf.is_in_order(self) -> Bool {
  every later in 0..@rows.size {
    every earlier in 0..later { @rows[earlier].id < @rows[later].id }
  }
}

spec fn Shelf.shows(self, at: Int, shape: Pattern) -> Bool {
  @rows.get(at) is some(row)
    and row.inner_alarms == shape.inner_alarms
    and shape.slots.size == @columns.size
    and every position in 0..shape.slots.size {
      @columns[position].get(at) == version_code(shape.slots[position], position)
    }
}

proof fn catches_up(before: Shelf, after: Shelf, all: Versions, ids: [VersionId]) {
  require after.columns.size == before.columns.size, after.rows.size == before.rows.size + ids.size
  require every at, row in before.rows { after.rows[at].id == row.id }
  require every i, id in ids { after.rows[before.rows.size + i].id == id }
  require every later in 0..ids.size {
    every earlier in 0..later { ids[earlier] < ids[later] }
  }

  require every id in ids {
    before.rows.is_empty() or before.rows[before.rows.size - 1].id < id
  }

  require every id: VersionId {
    if before.lacks(all, id)
        and (before.rows.is_empty() or before.rows[before.rows.size - 1].id < id) {
      ids.has(id)
    }
  }

  claim if before.mirrors(all, before.columns.size) { after.is_in_order() and after.has_all(all) }
}

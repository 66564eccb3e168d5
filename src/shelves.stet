// Finds the versions that are like a line when the index is no help, because none of its words is
// rare. A shelf has a byte for each word of each version of one length, so a line is compared with
// dozens of versions in one instruction. It's only kept for one batch, so it's never out of step
// with a change that was refused.
part proofs/shelves

import xxh
import ./earlier_releases
import ./pattern { InnerAlarms, Pattern, Reading, Slot }
import ./state { TemplateId }
import ./versions { Version, VersionId, Versions }

// By the number of words.
pub type Shelves = Map<Int, Shelf>

pub type Shelf {
  rows: List<Row> = [],                   // oldest first
  columns: List<List<Code>>,              // For each position, there's a code for each row.
  latest: Map<TemplateId, Size> = Map(),  // each template's newest row

  // How many more versions may be tried one by one before it would pay to fill the shelf.
  patience: Int,
}

data Row { id: VersionId, inner_alarms: List<InnerAlarms>?, alarm_positions: List<Size> }

// Different words can have one code, so a shelf only rules versions out.
type Code = u8

const free_blank: Code = 0
const number: Code = 1

// The code for a word of a line. The position is in the hash so that "true" and "false" can't clash
// all along a line.
fn word_code(slot: Slot, position: Size) -> Code {
  word = slot.fixed_word() else return number
  u8(2 + xxh.xxh64(word, u64(position)) % 254)
}

// The code for a slot of a version, which unlike a line may have free blanks.
fn version_code(slot: Slot, position: Size) -> Code {
  if slot is :value | :anything { free_blank } else { word_code(slot, position) }
}

pub fn Shelf.new(all: Versions, length: Size) -> Shelf {
  claim result.mirrors(all, length)

  Shelf {
    columns: List.filled(length, List<Code>()),
    patience: all.count_by(it => it.length, length),
  }
}

// Once a shelf is filled, searching this many rows is as quick as asking the index about each word.
const quick_rows = 10_000

// How many of the index's entries it's worth reading for a line, before searching the shelf would
// be quicker. Returns none if it isn't worth asking the index at all.
pub fn Shelf.index_budget(self, all: Versions) -> Int? {
  if 0 < @rows.size <= quick_rows { return none }

  // Searching a shelf costs about as much as trying this many, but an empty one has to be filled.
  search_cost = 16 + all.count_by(it => it.length, @columns.size) / 64
  if @rows.is_empty() { max(search_cost, @patience) } else { search_cost }
}

// Notes that this many of the index's candidates are being tried one by one.
pub fn Shelf.spend(edit self, tried: Size) { @patience = max(@patience - tried, 0) }

// Adds the versions that it lacks, which at first is all of them.
pub fn Shelf.catch_up(edit self, all: Versions) {
  claim every length: Int {
    if (old self).mirrors(all, length) { @mirrors(all, length) and @has_all(all) }
  }

  ids = versions.newer_than(all, @columns.size, @rows.last()?.id)
  spec before = self
  for id in ids {
    invariant if (old self).is_true_to(all) { @is_true_to(all) }

    @push(id, all.get(id) else panic("the index has just the saved versions"))
  }

  proof catches_up(before, self, all, ids)
}

fn Shelf.push(edit self, id: VersionId, version: Version) {
  claim @columns.size == old @columns.size and @rows.size == old @rows.size + 1
  claim @rows[old @rows.size].id == id and every at, row in old @rows { @rows[at].id == row.id }
  claim every all: Versions {
    if (old self).is_true_to(all)
        and all.row(id) == version
        and version.pattern.slots.size == @columns.size {
      @is_true_to(all)
    }
  }

  shape = version.pattern
  for position, edit column in @columns {
    column.push(version_code(shape.slots[position], position))
  }

  @latest[version.template] = @rows.size
  @rows.push(Row { id, inner_alarms: shape.inner_alarms, alarm_positions: alarm_positions(shape) })
}

fn alarm_positions(shape: Pattern) -> List<Size> {
  var positions = List<Size>()
  for position, slot in shape.slots {
    if slot is :alarm(_) | :anything { positions.push(position) }
  }

  positions
}

// Includes every version that takes the line, oldest first.
pub fn Shelf.may_take(self, line: Reading) -> List<VersionId> {
  claim every all: Versions {
    if @mirrors(all, line.pattern.slots.size) and @has_all(all) {
      versions.are_candidates(all, result, line)
    }
  }

  var misses = List.filled(@rows.size, u8(0))
  for position, column in @columns {
    invariant every all: Versions {
      if @mirrors(all, line.pattern.slots.size) {
        every at, row in @rows { misses[at] == 0 or not versions.takes(all, row.id, line) }
      }
    }

    mark_misses(edit misses, column, word_code(line.pattern.slots[position], position))
  }

  var ids = List<VersionId>()
  for at, row in @rows {
    invariant if @is_in_order() {
      ids.is_sorted() and every id in ids {
        every later in at..@rows.size { id < @rows[later].id }
      }
    }

    invariant every earlier in 0..at {
      ids.has(@rows[earlier].id)
        or misses[earlier] != 0
        or not earlier_releases.any_kind_allows(@rows[earlier].inner_alarms, line)
    }

    if misses[at] == 0 and earlier_releases.any_kind_allows(row.inner_alarms, line) {
      ids.push(row.id)
    }
  }

  ids
}

simd fn mark_misses(edit misses: [u8], column: [Code], code: Code) {
  require misses.size == column.size
  claim every at in 0..column.size {
    if column[at] == code or column[at] == free_blank { misses[at] == (old misses)[at] }
  }

  for at in 0..column.size {
    misses[at] |= if column[at] == code or column[at] == free_blank { 0 } else { 1 }
  }
}

// A version, and the fewest free blanks that it could have if it were widened for a line.
pub data Prospect { id: VersionId, fewest_blanks: Int }

// Includes every template's newest version that could be widened for the line, closest first.
pub fn Shelf.may_widen(self, line: Pattern) -> List<Prospect> {
  var same_words = List.filled(@rows.size, u8(0)), same_numbers = List.filled(@rows.size, u8(0))
  for position, column in @columns {
    code = word_code(line.slots[position], position)
    edit same = if code == number { same_numbers } else { same_words }
    count_matches(edit same, column, code)
  }

  positions = alarm_positions(line)
  var prospects = List<Prospect>()
  for _, at in @latest {
    free_blanks = @columns.size - same_words[at] - same_numbers[at]
    if same_words[at] < 2 * free_blanks { continue }
    row = @rows[at]
    if row.alarm_positions == positions and row.inner_alarms == line.inner_alarms {
      prospects.push(Prospect { id: row.id, fewest_blanks: free_blanks })
    }
  }

  prospects.sort_by_int(prospect => prospect.fewest_blanks)
  prospects
}

simd fn count_matches(edit counts: [u8], column: [Code], code: Code) {
  require counts.size == column.size

  for at in 0..column.size {
    counts[at] += if column[at] == code { 1 } else { 0 }
  }
}

// Every pattern that any template has ever had, and a quick way to find those that are like a line.
import xxh
import server/store
import ./earlier_releases
import ./pattern { Pattern, Reading }
import ./state { TemplateId }

// Versions are numbered from 1 across all templates, so a lower one is older.
pub type VersionId = Int

pub data Version {
  template: TemplateId,
  pattern: Pattern,

  // It was saved by a release that didn't look for those (see earlier_releases.stet). Such a
  // release didn't save this field either, so its rows read as the default, which has to be true.
  predates_wrapped_alarms: Bool = true,
}

pub Version is store.Row { predates_wrapped_alarms as "is_older" }

pub fn Version.takes(self, line: Reading) -> Bool {
  claim if result { has_room_for(@pattern, line.pattern) }

  if @predates_wrapped_alarms {
    earlier_releases.takes(@pattern, line)
  } else {
    @pattern.covers(line.pattern)
  }
}

pub type Versions = store.Table<VersionId, Version, store.InMemory, VersionIndexes>

pub data VersionIndexes {
  length: store.Index<Int>,
  word: store.Index<WordKey>,

  // By length, the patterns that can take a line without sharing many words with it.
  loose: store.Index<Int>,
}

pub VersionIndexes is store.Indexes<VersionId, Version> {
  fn add_keys(edit self, _id: VersionId, version: Version) {
    claim every key: WordKey {
      @word.has(key) == ((old @word).has(key) or has_word(version.pattern, key))
    }

    claim every size: Int {
      @length.has(size) == ((old @length).has(size) or size == version.pattern.slots.size)
    }

    claim every size: Int {
      @loose.has(size)
        == ((old @loose).has(size)
          or (size == version.pattern.slots.size and is_loose(version.pattern)))
    }

    length = version.pattern.slots.size
    keys = word_keys(version.pattern)
    @length.add(length)
    if keys.is_empty() or not version.pattern.is_specific() { @loose.add(length) }
    spec all_keys = keys
    for done, key in take keys {
      invariant every each: WordKey {
        @word.has(each) == ((old @word).has(each) or all_keys[..done].has(each))
      }

      @word.add(key)
    }
  }
}

// A pattern's length, a position in it, and a hash of the word there, which may be too long for a
// key. Two words with one hash only cost time, since each candidate is then compared in full.
pub type WordKey = (Int, Int, u64)

fn word_keys(pattern: Pattern) -> List<WordKey> {
  claim every key: WordKey { result.has(key) == has_word(pattern, key) }
  claim result.size == pattern.slots.count(slot => not slot.is_blank())

  // A pattern that covers this one lacks its words only where it has a free blank.
  claim every wider: Pattern {
    if has_room_for(wider, pattern) and not wider.slots.has(:anything) {
      result.count(key => has_word(wider, key)) == wider.slots.count(slot => not slot.is_blank())
        and result.count(key => not has_word(wider, key))
          <= wider.slots.count(slot => slot is :value)
    }
  }

  var keys = List<WordKey>()
  for position, slot in pattern.slots {
    invariant every key: WordKey {
      keys.has(key) == (key.1 < position and has_word(pattern, key))
    }

    invariant every wider: Pattern {
      if has_room_for(wider, pattern) and not wider.slots.has(:anything) {
        keys.count(key => has_word(wider, key))
            == wider.slots[..position].count(each => not each.is_blank())
          and keys.count(key => not has_word(wider, key))
            <= wider.slots[..position].count(each => each is :value)
      }
    }

    if slot.fixed_word() is some(word) {
      keys.push((pattern.slots.size, position, xxh.xxh64(word)))
    }
  }

  keys
}

// Includes every version that takes the line or could be widened for it, oldest first. Returns
// none if that would mean reading over `most` entries of the index.
//
// A specific pattern has two fixed words for each free blank, so it can differ from the line in at
// most a third of the line's fixed words. It then has one of any selection that's larger than that,
// and the rarest words are the cheapest to look up.
pub fn candidates(versions: Versions, line: Reading, most: Int) -> List<VersionId>? {
  claim if result is some(ids) { are_candidates(versions, ids, line) }

  length = line.pattern.slots.size
  var keys = word_keys(line.pattern).map(key => (versions.count_by(it => it.word, key), key))
  keys.sort_by_int(((count, _)) => count)
  rarest = keys.first_items(keys.size / 3 + 1)
  by_length = versions.count_by(it => it.length, length)
  by_word = rarest.sum(((count, _)) => count) + versions.count_by(it => it.loose, length)
  if min(by_length, by_word) > most { return none }
  if by_length <= by_word { return versions.all_with_key(it => it.length, length).keys() }

  prove every wider: Pattern {
    if has_room_for(wider, line.pattern) and not is_loose(wider) {
      any (_, key) in rarest { has_word(wider, key) }
    }
  } by {
    prove keys.count(((_, key)) => has_word(wider, key))
      == wider.slots.count(slot => not slot.is_blank())
    prove keys.count(((_, key)) => not has_word(wider, key))
      <= wider.slots.count(slot => slot is :value)
    prove 3 * keys.count(((_, key)) => not has_word(wider, key)) <= keys.size and keys.size > 0
    count_join(rarest, keys[rarest.size..], ((_, key)) => not has_word(wider, key))
    prove rarest.count(((_, key)) => not has_word(wider, key)) < rarest.size
  }

  var ids = versions.all_with_key(it => it.loose, length).keys()
  for done, (count, key) in rarest {
    invariant every id: VersionId {
      if versions.row(id) is some(version) and version.takes(line) {
        if is_loose(version.pattern)
            or any (_, each) in rarest[..done] { has_word(version.pattern, each) } {
          ids.has(id)
        }
      }
    }

    if count > 0 { ids.append(versions.all_with_key(it => it.word, key).keys()) }
  }

  ids.sort()
  ids.dedup()
  ids
}

// The versions of one length that came after `last`, oldest first.
pub fn newer_than(versions: Versions, length: Int, last: VersionId?) -> List<VersionId> {
  claim every later in 0..result.size {
    every earlier in 0..later { result[earlier] < result[later] }
  }

  claim every id: VersionId {
    result.has(id)
      == (versions.row(id) is some(version)
        and version.pattern.slots.size == length
        and not (last is some(known) and id <= known))
  }

  rows = versions.all_with_key(it => it.length, length)
  newest = last else return rows.keys()
  seen: store.Prefix<VersionId> = newest
  prove every id: VersionId { (seen.follows(id) or seen.covers(id)) == (id <= newest) }

  rows.after(seen).keys()
}

// Whether these include every version that takes the line, oldest first.
pub spec fn are_candidates(versions: Versions, ids: [VersionId], line: Reading) -> Bool {
  ids.is_sorted() and every id: VersionId {
    if takes(versions, id, line) { ids.has(id) }
  }
}

pub spec fn takes(versions: Versions, id: VersionId, line: Reading) -> Bool {
  versions.row(id) is some(version) and version.takes(line)
}

// Whether the two have the same words and numbers, wherever `wider` has no free blank.
spec fn has_room_for(wider: Pattern, pattern: Pattern) -> Bool {
  wider.slots.size == pattern.slots.size and every i in 0..wider.slots.size {
    wider.slots[i] is :value | :anything
      or wider.slots[i].fixed_word() == pattern.slots[i].fixed_word()
  }
}

spec fn has_word(pattern: Pattern, key: WordKey) -> Bool {
  (length, position, hash) = key
  length == pattern.slots.size
    and 0 <= position < length
    and pattern.slots[position].fixed_word() is some(word)
    and xxh.xxh64(word) == hash
}

spec fn is_loose(pattern: Pattern) -> Bool {
  pattern.slots.count(slot => not slot.is_blank()) == 0 or not pattern.is_specific()
}

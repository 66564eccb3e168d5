// Every pattern that any template has ever had, and a quick way to find those that are like a line.
import server/store
import ./pattern { Pattern }
import ./state { TemplateId }

// Versions are numbered from 1 across all templates, so a lower one is older.
pub type VersionId = Int

pub data Version { template: TemplateId, pattern: Pattern }

pub type Versions = store.Table<VersionId, Version, store.InMemory, VersionIndexes>

pub data VersionIndexes {
  length: store.Index<Int>,
  word: store.Index<WordKey>,

  // By length, the patterns that can take a line without sharing many words with it.
  loose: store.Index<Int>,
}

pub VersionIndexes is store.Indexes<VersionId, Version> {
  fn add_keys(edit self, _id: VersionId, version: Version) {
    length = version.pattern.slots.size
    keys = word_keys(version.pattern)
    @length.add(length)
    if keys.is_empty() or not version.pattern.is_specific() { @loose.add(length) }
    for key in take keys { @word.add(key) }
  }
}

// A pattern's length, a position in it, and how the word there begins.
pub type WordKey = (Int, Int, Text)

fn word_keys(pattern: Pattern) -> List<WordKey> {
  var keys = List<WordKey>()
  for position, slot in pattern.slots {
    if slot.fixed_word() is some(word) {
      keys.push((pattern.slots.size, position, word.first_bytes(64)))
    }
  }

  keys
}

// Includes every version that covers the line or could be widened for it, oldest first.
//
// A specific pattern has two fixed words for each free blank, so it can differ from the line in at
// most a third of the line's fixed words. It then has one of any selection that's larger than that,
// and the rarest words are the cheapest to look up.
pub fn candidates(versions: Versions, line: Pattern) -> List<VersionId> {
  length = line.slots.size
  var keys = word_keys(line).map(key => (versions.count_by(it => it.word, key), key))
  keys.sort_by_int(((count, _)) => count)
  rarest = keys.first_items(keys.size / 3 + 1)
  if rarest.sum(((count, _)) => count) >= versions.count_by(it => it.length, length) {
    return versions.all_with_key(it => it.length, length).keys()
  }

  var ids = versions.all_with_key(it => it.loose, length).keys()
  for (count, key) in rarest {
    if count > 0 { ids.append(versions.all_with_key(it => it.word, key).keys()) }
  }

  ids.sort()
  ids.dedup()
  ids
}

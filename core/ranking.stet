// Ranks the records by one key, in whichever of two ways suits the keys.
import ./arrange { lookahead }
import ./groups { Grouped, group }
import ./extraction { UnorderedKey, checked_key }
import ./levels { Levels }
import ./samplesort { Entry, sort }

// The first 64th of the keys shows whether they repeat enough to be worth grouping.
const sample_shift = 6

// If the keys were grouped, each is stored once, and `starts` has the first rank of each. Otherwise
// `starts` is empty, and there's a key for each rank.
pub data Ranking<K: Owned> { sorted_keys: Levels<K>, starts: List<u32>, ranks: List<u32> }

// Calls `key_of` once for each record, in order.
pub fn Ranking.new<K: Owned, Record>(
  records: [Record],
  key_of: fn(Record) -> K,
  before: fn(K, K) -> Bool,
) -> Ranking<K> fails UnorderedKey {
  var entries = List<Entry<K>>()
  for index in 0..records.size >> sample_shift {
    entries.push(Entry { key: checked_key(index, records, key_of, before), id: u32(index) })
  }

  sort(edit entries, before)

  var repeats = 0
  for at in 1..entries.size {
    repeats += Int(not before(entries[at - 1].key, entries[at].key))
  }

  if repeats > entries.size / 4 {
    Ranking.of_groups(group(entries, records, key_of, before))
  } else {
    Ranking.by_sorting(entries, records, key_of, before)
  }
}

fn Ranking.by_sorting<K: Owned, Record>(
  take sample: List<Entry<K>>,
  records: [Record],
  key_of: fn(Record) -> K,
  before: fn(K, K) -> Bool,
) -> Ranking<K> fails UnorderedKey {
  size = records.size
  var entries = take sample
  entries.reserve_exact(size - entries.size)
  for index in entries.size..size {
    entries.push(Entry { key: checked_key(index, records, key_of, before), id: u32(index) })
  }

  sort(edit entries, before)

  var ranks = List.filled(size, u32(0))
  for rank, entry in entries {
    if entries.get(rank + lookahead) is some(later) { ranks.prefetch(later.id) }
    ranks[entry.id] = u32(rank)
  }

  var sorted_keys = Levels<K>.new(size)
  for entry in take entries { sorted_keys.push(entry.key) }
  Ranking { sorted_keys, starts: [], ranks }
}

fn Ranking.of_groups(take grouped: Grouped<K>) -> Ranking<K> {
  Grouped { keys, starts, ranks } = take grouped
  var sorted_keys = Levels<K>.new(keys.size)
  for key in take keys { sorted_keys.push(key) }
  Ranking { sorted_keys, starts, ranks }
}

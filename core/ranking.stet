// Ranks the records by one key, in whichever of two ways suits the keys.
part proofs/ranking

import ./extraction { UnorderedKey, checked_key, has_unordered_key }
import ./groups { Grouped, are_entries_of, group, has_each_id, sample_shift }
import ./levels { Levels }
import ./order { Held, is_order, keeps_repeats_once }
import ./prefetching { lookahead }
import ./samplesort { Entry, can_sort, is_sorted, sort }
import ./sorted_keys { Layout, SortedKeys }
import ./ties { Ties }

// With at least this many records for each distinct key, each is stored once, even after a sort.
const many_repeats = 4

// The keys in order, and which records have equal ones.
pub data Ranking<K: Owned> { sorted: SortedKeys<K>, ties: Ties }

// Calls `key_of` once for each record, in order.
pub fn Ranking.new<K: Owned, Record>(
  records: [Record],
  key_of: fn(Record) -> K,
  before: fn(K, K) -> Bool,
) -> Ranking<K> fails UnorderedKey {
  claim if succeeds and is_order(before) {
    result.sorted.is_for(result.ties, records, key_of, before)
      and keeps_repeats_once(result.sorted.size(), records, key_of, before)
  }

  claim if fails UnorderedKey { index } { has_unordered_key(index, records, key_of, before) }

  var entries = List<Entry<K>>()
  sort_up_to(edit entries, records.size >> sample_shift, records, key_of, before)

  var repeats = 0
  for at in 1..entries.size {
    repeats += Int(not before(entries[at - 1].key, entries[at].key))
  }

  // If the keys of the sample repeat a lot, it's quicker to group them all than to sort them.
  if repeats > entries.size / 4 {
    grouped = group(entries, records, key_of, before)
    spec given = grouped
    ranking = Ranking.of_groups(grouped)
    proof if is_order(before) { ranking.follows_groups(given, records, key_of, before) }
    return ranking
  }

  sort_up_to(edit entries, records.size, records, key_of, before)
  spec sorted = entries
  ranking = Ranking.of_sorted(entries, before)
  proof if is_order(before) { ranking.follows_entries(sorted, records, key_of, before) }
  ranking
}

// Adds an entry for each of the next records, until there are `size`, and sorts them all.
fn sort_up_to<K: Owned, Record>(
  edit entries: List<Entry<K>>,
  size: Size,
  records: [Record],
  key_of: fn(Record) -> K,
  before: fn(K, K) -> Bool,
) fails UnorderedKey {
  require entries.size <= size

  spec is_valid = are_entries_of(old entries, records, key_of, before)
  claim if succeeds { entries.size == size }
  claim if succeeds and is_valid {
    are_entries_of(entries, records, key_of, before) and is_sorted(entries, before)
  }

  claim if fails UnorderedKey { index } { has_unordered_key(index, records, key_of, before) }

  entries.reserve_exact(size - entries.size)
  for index in entries.size..size {
    invariant if is_valid { are_entries_of(entries, records, key_of, before) }

    entries.push(Entry { key: checked_key(index, records, key_of, before), id: u32(index) })
  }

  sort(edit entries, before)
}

fn Ranking.of_sorted(take entries: List<Entry<K>>, before: fn(K, K) -> Bool) -> Ranking<K> {
  claim result.has_entries(entries, before)

  ties = ties_of(entries, before)
  rank_count = entries.size
  (levels, layout) = if rank_count >= many_repeats * ties.starts.size {
    (keys_at(entries, ties.starts), Layout.each_value(copy ties.starts))
  } else {
    (all_keys(entries), Layout.each_rank)
  }

  Ranking { sorted: SortedKeys { levels, layout, rank_count }, ties }
}

fn all_keys<K: Owned>(take entries: List<Entry<K>>) -> Levels<K> {
  claim are_keys_of(result.keys, entries)

  var levels = Levels<K>.new(entries.size)
  for entry in take entries { levels.push(entry.key) }

  levels
}

// Keeps the keys at these ranks. It takes every entry in turn, since a key may not be copyable.
// list.
fn keys_at<K: Owned>(take entries: List<Entry<K>>, ranks: [u32]) -> Levels<K> {
  proved require are_rising_ranks(ranks, entries.size)
  claim are_keys_at(result.keys, entries, entries.size, ranks)

  var levels = Levels<K>.new(ranks.size)
  for rank, entry in take entries {
    // The keys so far are those for the ranks before this one, so `levels.size` finds the next.
    invariant are_keys_at(levels.keys, old entries, rank, ranks)

    if ranks.get(levels.size) == rank { levels.push(entry.key) }
  }

  levels
}

// The entries are sorted, so equal keys are neighbors.
fn ties_of<K>(entries: [Entry<K>], before: fn(K, K) -> Bool) -> Ties {
  claim result.ids.size == entries.size and are_rising_ranks(result.starts, entries.size)
  claim if has_each_id(entries) {
    are_numbered(entries, entries.size, result.ids, result.starts, before)
  }

  var ids = List.filled(entries.size, u32(0)), starts = List<u32>()
  starts.reserve_exact(entries.size)
  for rank, entry in entries {
    invariant are_rising_ranks(starts, rank)

    // An id is the number of times that the key has changed so far.
    invariant if has_each_id(entries) { are_numbered(entries, rank, ids, starts, before) }

    if entries.get(rank + lookahead) is some(later) { ids.prefetch(later.id) }
    if rank == 0 or before(entries[rank - 1].key, entry.key) { starts.push(u32(rank)) }
    ids[entry.id] = u32(starts.size - 1)
  }

  Ties { ids, starts }
}

fn Ranking.of_groups(take grouped: Grouped<K>) -> Ranking<K> {
  claim result.has_groups(grouped)

  Grouped { keys, ties } = take grouped
  var levels = Levels<K>.new(keys.size)
  for at, key in take keys {
    invariant levels.keys.size == at
      and every i, held in levels.keys { identical(held.key, (old grouped).keys[i]) }

    levels.push(key)
  }

  layout = Layout.each_value(copy ties.starts)
  Ranking { sorted: SortedKeys { levels, layout, rank_count: ties.ids.size }, ties }
}

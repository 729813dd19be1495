part of ranking

// How often the key has changed, up to the entry at this rank.
spec fn key_number<K>(entries: [Entry<K>], rank: Int, before: fn(K, K) -> Bool) -> Int {
  claim result >= 0

  if not (0 < rank < entries.size) { return 0 }
  key_number(entries, rank - 1, before) + Int(before(entries[rank - 1].key, entries[rank].key))
}

// The ids and starts are right for the first `count` entries.
spec fn are_numbered<K>(
  entries: [Entry<K>],
  count: Int,
  ids: [u32],
  starts: [u32],
  before: fn(K, K) -> Bool,
) -> Bool {
  count <= entries.size == ids.size
    and starts.size == (if count == 0 { 0 } else { key_number(entries, count - 1, before) + 1 })
    and (every rank in 0..count {
      ids.get(entries[rank].id) == key_number(entries, rank, before)
    })
    and every id, start in starts {
      start < count
        and key_number(entries, start, before) == id
        and (start == 0 or key_number(entries, start - 1, before) < id)
    }
}

proof fn numbers_follow_keys<K>(entries: [Entry<K>], a: Int, b: Int, before: fn(K, K) -> Bool) {
  require can_sort(entries, before), is_sorted(entries, before), 0 <= a <= b < entries.size
  claim key_number(entries, a, before) <= key_number(entries, b, before)
  claim (key_number(entries, a, before) < key_number(entries, b, before))
    == before(entries[a].key, entries[b].key)

  if a < b { numbers_follow_keys(entries, a, b - 1, before) }
}

spec fn are_rising_ranks(ranks: [u32], end: Int) -> Bool {
  every at, rank in ranks {
    rank < end and every earlier in 0..at { ranks[earlier] < rank }
  }
}

spec fn are_keys_of<K>(keys: [Held<K>], entries: [Entry<K>]) -> Bool {
  keys.size == entries.size and every at, held in keys { identical(held.key, entries[at].key) }
}

// Of the first `count` entries, these are the keys at `ranks`.
spec fn are_keys_at<K>(keys: [Held<K>], entries: [Entry<K>], count: Int, ranks: [u32]) -> Bool {
  count <= entries.size and keys.size <= ranks.size and every at, rank in ranks {
    (at < keys.size) == (rank < count)
      and (at >= keys.size or identical(keys[at].key, entries[rank].key))
  }
}

spec fn Ranking.has_entries(self, entries: [Entry<K>], before: fn(K, K) -> Bool) -> Bool {
  (keys, size) = (@sorted.levels.keys, entries.size)
  has_keys = match @sorted.layout {
    :each_rank => size < 4 * @ties.starts.size and are_keys_of(keys, entries)
    :each_value(starts) => starts == @ties.starts and are_keys_at(keys, entries, size, starts)
  }

  has_keys
    and @sorted.rank_count == @ties.ids.size == size
    and are_rising_ranks(@ties.starts, size)
    and (not has_each_id(entries) or are_numbered(entries, size, @ties.ids, @ties.starts, before))
}

spec fn Ranking.has_groups(self, grouped: Grouped<K>) -> Bool {
  keys = @sorted.levels.keys
  @ties == grouped.ties
    and (@sorted.layout is :each_value(starts) and starts == @ties.starts)
    and @sorted.rank_count == @ties.ids.size
    and keys.size == grouped.keys.size
    and every at, held in keys { identical(held.key, grouped.keys[at]) }
}

proof fn Ranking.follows_entries<K: Owned, Record>(
  self,
  entries: [Entry<K>],
  records: [Record],
  key_of: fn(Record) -> K,
  before: fn(K, K) -> Bool,
) {
  require @has_entries(entries, before), entries.size == records.size
  require are_entries_of(entries, records, key_of, before), is_sorted(entries, before)
  claim @sorted.is_for(@ties, records, key_of, before)
  claim keeps_repeats_once(@sorted.size(), records, key_of, before)

  indexes = entries.map(entry => Int(entry.id))
  numbers = range_list(0, entries.size).map(rank => key_number(entries, rank, before))
  prove every a, first in entries {
    every b, second in entries { (numbers[a] < numbers[b]) == before(first.key, second.key) }
  } by {
    numbers_follow_keys(entries, min(a, b), max(a, b), before)
  }

  @ties.follow_sorting(indexes, numbers)

  prove every a, first in records {
    every b, second in records {
      (@ties.ids[a] < @ties.ids[b]) == before(key_of(first), key_of(second))
    }
  } by {
    groups.has_entry(entries, a)
    groups.has_entry(entries, b)
    (i, j) = (groups.entry_with(entries, a), groups.entry_with(entries, b))
    order.ties_compare_alike(key_of(first), entries[i].key, key_of(second), entries[j].key, before)
  }

  @ties.starts_cover_ranks()
  @ties.has_a_start_for_each_value(records, key_of, before)
  prove every index, id in @ties.ids {
    every rank in @ties.below(id)..@ties.below(id + 1) {
      @sorted.has_key(rank, key_of(records[index]), before)
    }
  } by {
    groups.has_entry(entries, index)
    at = groups.entry_with(entries, index)
    prove 0 <= rank < entries.size and numbers[rank] == numbers[at]
  }
}

proof fn Ranking.follows_groups<K: Owned, Record>(
  self,
  grouped: Grouped<K>,
  records: [Record],
  key_of: fn(Record) -> K,
  before: fn(K, K) -> Bool,
) {
  require @has_groups(grouped), grouped.is_for(records, key_of, before), is_order(before)
  claim @sorted.is_for(@ties, records, key_of, before)
  claim keeps_repeats_once(@sorted.size(), records, key_of, before)

  @ties.starts_cover_ranks()
  @ties.has_a_start_for_each_value(records, key_of, before)
}

part of ranking

spec fn Ranking.has_entries(self, entries: [Entry<K>], before: fn(K, K) -> Bool) -> Bool {
  keys = @sorted_keys.keys
  @starts.is_empty()
    and @ties.ids.size == keys.size == entries.size
    and (every at, held in keys { identical(held.key, entries[at].key) })
    and (not has_each_id(entries) or every rank, entry in entries {
      id = @ties.ids[entry.id]
      @ties.has_rank(id, rank)
        and (rank == 0 or (@ties.starts[id] == rank) == before(entries[rank - 1].key, entry.key))
    })
}

spec fn Ranking.has_groups(self, grouped: Grouped<K>) -> Bool {
  keys = @sorted_keys.keys
  @ties == grouped.ties
    and @starts == @ties.starts
    and keys.size == grouped.keys.size
    and every at, held in keys { identical(held.key, grouped.keys[at]) }
}

proof fn Ranking.follows_entries<K: Owned, Record>(
  self,
  entries: [Entry<K>],
  records: [Record],
  key_of: fn(Record) -> K,
  before: fn(K, K) -> Bool,
) {
  require @has_entries(entries, before), entries.size == records.size
  require is_sample(entries, records, key_of, before), is_sorted(entries, before)
  claim @is_for(records, key_of, before)

  prove every index in 0..records.size {
    any entry in entries { entry.id == index }
  } by {
    groups.has_entry(entries, index)
  }
}

part of ranking

spec fn Ranking.has_entries(self, entries: [Entry<K>]) -> Bool {
  keys = @sorted_keys.keys
  @starts.is_empty()
    and @ranks.size == keys.size == entries.size
    and (every at, held in keys { identical(held.key, entries[at].key) })
    and (not has_each_id(entries) or every rank, entry in entries { @ranks[entry.id] == rank })
}

spec fn Ranking.has_groups(self, grouped: Grouped<K>) -> Bool {
  keys = @sorted_keys.keys
  @starts == grouped.starts
    and @ranks == grouped.ranks
    and keys.size == grouped.keys.size
    and every at, held in keys { identical(held.key, grouped.keys[at]) }
}

proof fn Ranking.follows_entries<K: Owned, Record>(
  self,
  entries: [Entry<K>],
  records: [Record],
  key_of: fn(Record) -> K,
  before: fn(K, K) -> Bool,
) {
  require @has_entries(entries), entries.size == records.size
  require is_sample(entries, records, key_of, before), is_sorted(entries, before)
  claim @is_for(records, key_of, before)

  prove every index, rank in @ranks { rank < entries.size and entries[rank].id == index } by {
    groups.has_entry(entries, index)
  }
}

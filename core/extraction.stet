// Extracts the records' keys, and refuses any that has no place in the order.
import ./prefetching { lookahead }

// The key of the record at this index comes before itself.
pub data UnorderedKey { index: Size }

// The record at this index has a key that comes before itself.
pub spec fn has_unordered_key<K: Owned, Record>(
  index: Size,
  records: [Record],
  key_of: fn(Record) -> K,
  before: fn(K, K) -> Bool,
) -> Bool {
  index < records.size and before(key_of(records[index]), key_of(records[index]))
}

pub inline fn checked_key<K: Owned, Record>(
  index: Size,
  records: [Record],
  key_of: fn(Record) -> K,
  before: fn(K, K) -> Bool,
) -> K fails UnorderedKey {
  claim if succeeds {
    index < records.size
      and identical(result, key_of(records[index]))
      and not before(result, result)
  }

  claim if fails UnorderedKey { index: at } { has_unordered_key(at, records, key_of, before) }

  records.prefetch(index + lookahead)
  key = key_of(records[index])
  if before(key, key) { fail UnorderedKey { index } }
  key
}

pub inline fn checked_keys<K: Owned, Record>(
  start: Size,
  count: Size,
  records: [Record],
  key_of: fn(Record) -> K,
  before: fn(K, K) -> Bool,
) -> List<K> fails UnorderedKey {
  require start + count <= records.size
  claim if succeeds { result.size == count }
  claim if succeeds {
    every at, key in result {
      identical(key, key_of(records[start + at])) and not before(key, key)
    }
  }

  claim if fails UnorderedKey { index } { has_unordered_key(index, records, key_of, before) }

  var keys = List<K>()
  keys.reserve_exact(count)
  for index in start..start + count { keys.push(checked_key(index, records, key_of, before)) }
  keys
}

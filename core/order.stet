// What the claims mean by an order, and by keys being ranked in one. None of this is ever run.

// A key in a proof's list. A bare Text there could be longer than code allows, and so couldn't be
// passed to the caller's order.
pub data Held<K> { key: K }

// `before` is a strict weak order, apart from keys that come before themselves, as a NaN does.
pub spec fn is_order<K>(before: fn(K, K) -> Bool) -> Bool {
  opaque

  every a: K {
    every b: K {
      every c: K {
        before(a, a)
          or before(b, b)
          or before(c, c)
          or (not (before(a, b) and before(b, a))
            and (not before(a, c) or before(a, b) or before(b, c)))
      }
    }
  }
}

// Both keys have a place in the order, and it's the same one.
pub spec fn is_tie<K>(a: K, b: K, before: fn(K, K) -> Bool) -> Bool {
  not (before(a, a) or before(b, b) or before(a, b) or before(b, a))
}

pub proof fn ties_compare_alike<K>(a: K, like_a: K, b: K, like_b: K, before: fn(K, K) -> Bool) {
  require is_order(before), is_tie(a, like_a, before), is_tie(b, like_b, before)
  claim before(a, b) == before(like_a, like_b)
}

// How many distinct values a key has. Each is counted at the first record that has it.
pub spec fn value_count<K: Owned, Record>(
  records: [Record],
  key_of: fn(Record) -> K,
  before: fn(K, K) -> Bool,
) -> Int {
  range_list(0, records.size).count(index => has_new_value(index, records, key_of, before))
}

pub spec fn has_new_value<K: Owned, Record>(
  index: Int,
  records: [Record],
  key_of: fn(Record) -> K,
  before: fn(K, K) -> Bool,
) -> Bool {
  0 <= index < records.size and every earlier in 0..index {
    before(key_of(records[earlier]), key_of(records[index]))
      or before(key_of(records[index]), key_of(records[earlier]))
  }
}

// If there are at least four records for each distinct value, just one key is kept for each.
pub spec fn keeps_repeats_once<K: Owned, Record>(
  kept: Int,
  records: [Record],
  key_of: fn(Record) -> K,
  before: fn(K, K) -> Bool,
) -> Bool {
  values = value_count(records, key_of, before)
  records.size < 4 * values or kept == values
}

// `f` holds for the items before `point`, and for no others.
pub spec fn splits_at<T: Exact>(items: [T], f: fn(T) -> Bool, point: Int) -> Bool {
  0 <= point <= items.size and every i, item in items { f(item) == (i < point) }
}

pub proof fn partition_splits<T: Exact>(items: [T], f: fn(T) -> Bool) {
  require items.is_partitioned(f)
  claim splits_at(items, f, items.count(f))

  if items.size > 0 { partition_splits(items[..items.size - 1], f) }
}

// `starts` has the first rank of each value, and between them they share out all of `size` ranks.
pub spec fn covers_ranks(starts: [u32], size: Int) -> Bool {
  (if starts.is_empty() { size == 0 } else { starts[0] == 0 }) and every at, start in starts {
    start <= size and every earlier in 0..at { starts[earlier] <= start }
  }
}

// The index of the last start that isn't after this rank.
pub spec fn last_start(starts: [u32], rank: Int) -> Int { starts.count(start => start <= rank) - 1 }

pub proof fn last_start_is_between(starts: [u32], size: Int, rank: Int) {
  require covers_ranks(starts, size), 0 <= rank < size
  claim 0 <= last_start(starts, rank) < starts.size
  claim every at, start in starts { (start <= rank) == (at <= last_start(starts, rank)) }
}

// One key's values in order, and the ranks that each of them stands for.
import ./levels { Levels }
import ./order { covers_ranks, is_tie, last_start }
import ./ties { Ties }

// Either there's a key for each rank, or each distinct value is kept once, with its first rank.
pub type Layout = each_rank | each_value(List<u32>)

// `rank_count` is the number of records, however many keys are kept.
pub data SortedKeys<K: Owned> { levels: Levels<K>, layout: Layout, rank_count: Size }

// The keys share out all the ranks, and none comes before an earlier one, or before itself.
pub spec fn SortedKeys.is_sorted(self, before: fn(K, K) -> Bool) -> Bool {
  keys = @levels.keys
  has_every_rank = match @layout {
    :each_rank => keys.size == @rank_count
    :each_value(starts) => keys.size == starts.size and covers_ranks(starts, @rank_count)
  }

  has_every_rank and every i in 0..keys.size {
    every j in 0..=i { not before(keys[i].key, keys[j].key) }
  }
}

// Which of the keys stands for this rank.
pub spec fn SortedKeys.key_index(self, rank: Int) -> Int {
  match @layout {
    :each_rank => rank
    :each_value(starts) => last_start(starts, rank)
  }
}

// The key that stands for this rank is equal to `key`.
pub spec fn SortedKeys.has_key(self, rank: Int, key: K, before: fn(K, K) -> Bool) -> Bool {
  (keys, at) = (@levels.keys, @key_index(rank))
  0 <= at < keys.size and is_tie(key, keys[at].key, before)
}

// The keys are sorted, and a record's key is at every rank that its ties allow it.
pub spec fn SortedKeys.is_for<K: Owned, Record>(
  self,
  ties: Ties,
  records: [Record],
  key_of: fn(Record) -> K,
  before: fn(K, K) -> Bool,
) -> Bool {
  @rank_count == records.size
    and @is_sorted(before)
    and ties.is_for(records, key_of, before)
    and every index, id in ties.ids {
      every rank in ties.below(id)..ties.below(id + 1) {
        @has_key(rank, key_of(records[index]), before)
      }
    }
}

// The number of keys that are kept.
pub inline fn SortedKeys.size(self) -> Size { @levels.size }

// Counts the records that have one of the first `key_count` keys.
pub inline fn SortedKeys.rank_after(self, key_count: Size) -> Size {
  match @layout {
    :each_rank => key_count
    :each_value(starts) => if key_count < starts.size { starts[key_count] } else { @rank_count }
  }
}

// Gives each record a rank of its own for each key, by breaking the ties among equal keys. It sorts
// by counting, so it takes linear time and compares no keys.
part proofs/ties

import ./arrange { gathered, scattered }
import ./counting { under }
import ./order { covers_ranks, has_new_value, last_start, value_count }
import ./prefetching { lookahead }
import ./shuffle { is_shuffle }

// Says which records have equal keys. The distinct keys are numbered in order. `ids` has each
// record's number, and `starts` has each key's first rank.
pub data Ties { ids: List<u32>, starts: List<u32> }

// How many records have a key that's numbered below this one.
pub spec fn Ties.below(self, id: Int) -> Int { under(@ids, @ids.size, id) }

// Each key has a record, and starts after those of the earlier keys.
pub spec fn Ties.is_counted(self) -> Bool {
  opaque

  claim if result {
    every id in @ids { id < @starts.size }
  }

  (every id in @ids { id < @starts.size })
    and every id, start in @starts { start == @below(id) < @below(id + 1) }
}

// Comparing two records' ids is the same as comparing their keys.
pub spec fn Ties.is_for<K: Owned, Record>(
  self,
  records: [Record],
  key_of: fn(Record) -> K,
  before: fn(K, K) -> Bool,
) -> Bool {
  @is_counted() and @ids.size == records.size and every a, first in records {
    every b, second in records { (@ids[a] < @ids[b]) == before(key_of(first), key_of(second)) }
  }
}

// This is one of the ranks that go to the records with this id.
pub spec fn Ties.has_rank(self, id: Int, rank: Int) -> Bool { @below(id) <= rank < @below(id + 1) }

// Each record has a rank of its own, among those for its key.
pub spec fn Ties.allows(self, ranks: [u32]) -> Bool {
  ranks.size == @ids.size
    and is_shuffle(ranks)
    and every index, rank in ranks { @has_rank(@ids[index], rank) }
}

// The ranks go by this key, then by the other, and then by the records' indexes.
pub spec fn Ties.is_broken_by(self, other: Ties, ranks: [u32]) -> Bool {
  opaque

  claim if result { @allows(ranks) and other.ids.size == ranks.size }

  @allows(ranks) and other.ids.size == ranks.size and every a in 0..ranks.size {
    every b in 0..ranks.size {
      (ranks[a] < ranks[b]) == ((@ids[a], other.ids[a], a) < (@ids[b], other.ids[b], b))
    }
  }
}

// Lists by record the numbers that are listed by the records' ranks.
spec fn by_record(numbers: [u32], ranks: [u32]) -> List<u32> {
  ranks.map(rank => numbers.get(rank) else 0)
}

// Each record as a point: the x rank of each record, and the y rank that goes with each x rank.
pub data Points { x_by_record: List<u32>, y_by_x: List<u32> }

pub spec fn Points.y_by_record(self) -> List<u32> { by_record(@y_by_x, @x_by_record) }

pub fn break_ties(take x: Ties, take y: Ties) -> Points {
  spec is_valid = (old x).is_counted()
    and (old y).is_counted()
    and (old x).ids.size == (old y).ids.size <= 1 << 32
  claim if is_valid {
    is_shuffle(result.y_by_x)
      and result.y_by_x.size == result.x_by_record.size
      and x.is_broken_by(y, result.x_by_record)
      and y.is_broken_by(x, result.y_by_record())
  }

  x_by_record = x.ranks_by(y)

  // Among records with equal y keys, the x ranks go by x and then by index, just as y's should.
  spec unordered = y
  reordered = y.in_order(x_by_record)
  spec given = reordered
  y_by_x = reordered.ranks()
  proof if is_valid { unordered.ranks_follow_order(given, x_by_record, y_by_x) }

  Points { x_by_record, y_by_x }
}

// Ranks the records by this key, then by the other, and then by their indexes.
fn Ties.ranks_by(take self, other: Ties) -> List<u32> {
  spec is_valid =
    (old self).is_counted() and other.is_counted() and old @ids.size == other.ids.size <= 1 << 32
  claim if is_valid { @is_broken_by(other, result) }

  if @has_none() {
    proof if is_valid { @ids_are_ranks() }
    return take @ids
  }

  other_ranks = (copy other).ranks()
  gathered(@in_order(other_ranks).ranks(), other_ranks)
}

// Then each record's id is its rank already.
fn Ties.has_none(self) -> Bool { @starts.size == @ids.size }

// The same ties, as if the records had come in the order of these ranks.
fn Ties.in_order(take self, ranks: [u32]) -> Ties {
  spec is_valid = (old self).is_counted() and is_shuffle(ranks) and ranks.size == old @ids.size
  claim if is_valid { result.is_counted() and result.is_reordering(self, ranks) }

  reordered = Ties { ids: scattered(@ids, ranks), starts: take @starts }
  proof if is_valid { reordered.reordering_keeps_counts(old self, ranks) }
  reordered
}

// Ranks the records by their keys, and those with equal keys by their indexes.
pub fn Ties.ranks(take self) -> List<u32> {
  spec is_valid = (old self).is_counted() and old @ids.size <= 1 << 32
  claim if is_valid { @is_ranked(result) }

  if @has_none() {
    proof if is_valid { @ids_are_ranks() }
    return take @ids
  }

  var next = take @starts, ranks = take @ids
  for at in 0..ranks.size {
    invariant if is_valid {
      every key, rank in next { rank == next_rank(old @ids, at, key) % (1 << 32) }
    }

    invariant every i, id in old @ids {
      if i < at { not is_valid or ranks[i] == next_rank(old @ids, i, id) } else { ranks[i] == id }
    }

    proof if is_valid { (old self).next_is_allowed(at) }
    if ranks.get(at + lookahead) is some(later) { next.prefetch(later) }
    id = ranks[at]
    ranks[at] = next[id]

    // This wraps only after the last of 2^32 ranks, and then it's never read.
    next[id] = next[id] +% 1
  }

  proof if is_valid { (old self).ranking_ends(ranks) }
  ranks
}
